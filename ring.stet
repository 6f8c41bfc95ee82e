// Remembers the last few times. Once it's full, each new one replaces the oldest.

pub type Ring {
  // A place that hasn't been used yet holds 0s.
  pub readonly places: List<Duration>,
  next: Size = 0,
  pub readonly is_full: Bool,
} where next < places.size

// The times that are remembered, in the order of their places.
pub spec fn Ring.times(self) -> [Duration] {
  if @is_full { @places } else { @places[..@next] }
}

// The same, with the oldest first.
pub spec fn Ring.recent(self) -> [Duration] {
  if @is_full { @places[@next..] + @places[..@next] } else { @places[..@next] }
}

pub fn Ring.empty(size: Size) -> Ring {
  proved require size >= 1

  Ring { places: List.filled(size, 0s), is_full: false }
}

pub fn Ring.of_zeros(size: Size) -> Ring {
  proved require size >= 1

  Ring { places: List.filled(size, 0s), is_full: true }
}

pub fn Ring.is_empty(self) -> Bool { @next == 0 and not @is_full }

// Returns what was in the place that this time takes.
pub fn Ring.push(edit self, time: Duration) -> Duration {
  claim @recent() == (old self).recent()[Int(old @is_full)..] + [time]

  replaced = replace(edit @places[@next], time)
  if @next + 1 < @places.size {
    @next += 1
  } else {
    @next = 0
    @is_full = true
  }

  replaced
}
