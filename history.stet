// Predicts how long a stage will take, from its most recent times.

pub type HistoryLength = Size where it >= 1

// Only the extremes are needed, so the samples are searched again only when one of those expires.
type Extremes { fastest: Duration, slowest: Duration, second_slowest: Duration = 0s }

fn Extremes.of(first: Duration) -> Extremes { Extremes { fastest: first, slowest: first } }

fn Extremes.add(edit self, time: Duration) {
  @fastest = min(@fastest, time)
  @second_slowest = max(@second_slowest, min(@slowest, time))
  @slowest = max(@slowest, time)
}

spec fn Extremes.describe(self, samples: [Duration]) -> Bool {
  samples.has(@fastest)
    and samples.has(@slowest)
    and (every sample in samples { @fastest <= sample <= @slowest })
    and is_second_slowest(@second_slowest, samples)
}

// A lone sample has no second, which counts as 0s.
spec fn is_second_slowest(time: Duration, samples: [Duration]) -> Bool {
  if samples.size == 1 { return time == 0s }
  samples.count(sample => sample > time) <= 1 and samples.count(sample => sample >= time) >= 2
}

// The greatest of the last few times, which all begin as 0s.
type Peak { ring: List<Duration>, next: Size = 0, greatest: Duration = 0s } where next < ring.size
  claim @ring.has(@greatest) and every time in @ring { time <= @greatest }

// The oldest is first.
spec fn Peak.recent(self) -> [Duration] { @ring[@next..] + @ring[..@next] }

fn Peak.record(edit self, time: Duration) {
  claim @recent() == (old self).recent()[1..] + [time]

  expired = replace(edit @ring[@next], time)
  if time >= @greatest {
    @greatest = time
  } else if expired == @greatest {
    @greatest = @ring.max() else panic("the ring isn't empty")
  }

  @next = if @next + 1 < @ring.size { @next + 1 } else { 0 }
}

pub type History {
  ring: List<Duration>,
  next: Size = 0,
  is_full: Bool = false,
  latest: Duration,
  extremes: Extremes,
  // How much of each recent time had been seen before. This outlasts the earlier sample.
  repeats: Peak,
} where next < ring.size and ring.size >= 2
  claim @latest >= 0s and every sample in @ring { sample >= 0s }
  // The extremes are never stale.
  claim if @samples().is_empty() {
    @extremes.fastest == @extremes.slowest == @latest
  } else {
    @extremes.describe(@samples()) and @latest <= @extremes.slowest
  }

// The times that are remembered, in the ring's order.
spec fn History.samples(self) -> [Duration] {
  if @is_full { @ring } else { @ring[..@next] }
}

// The same, with the oldest first.
spec fn History.recent(self) -> [Duration] {
  if @is_full { @ring[@next..] + @ring[..@next] } else { @ring[..@next] }
}

// `guess` is the prediction until there's a sample. At least two are kept, so that one stall can't
// become the fastest.
pub fn History.new(length: HistoryLength, guess: Duration) -> History {
  require guess >= 0s
  claim result.recent().is_empty() and result.ring.size == max(length, 2) and result.latest == guess
  claim result.repeats.recent().size == length and result.repeats.greatest == 0s

  History {
    ring: List.filled(max(length, 2), 0s),
    latest: guess,
    extremes: Extremes.of(guess),
    repeats: Peak { ring: List.filled(length, 0s) },
  }
}

// As much of `may_repeat` as has been seen lately counts as a repeat.
pub fn History.record(edit self, time: Duration, may_repeat: Duration) {
  require time >= 0s
  claim @latest == time and @ring.size == old @ring.size
  claim @recent() == (old self).recent()[Int(old @is_full)..] + [time]
  claim @repeats.recent()
    == (old @repeats).recent()[1..] + [min(may_repeat, (old self).slowest_seen())]

  @repeats.record(min(may_repeat, @slowest_seen()))
  expired = replace(edit @ring[@next], time)
  if @next == 0 and not @is_full {
    @extremes = Extremes.of(time)
  } else if not @is_full or @extremes.fastest < expired < @extremes.second_slowest {
    @extremes.add(time)
  } else if expired != time {
    var extremes = Extremes.of(@ring[0])
    for at, sample in @ring[1..] {
      invariant extremes.describe(@ring[..at + 1])

      extremes.add(sample)
    }

    @extremes = extremes
  }

  @latest = time
  @next = if @next + 1 < @ring.size { @next + 1 } else { 0 }
  if @next == 0 { @is_full = true }
}

// The least of the remembered times, or the guess if there are none.
pub fn History.fastest(self) -> Duration {
  claim if @samples().is_empty() {
    result == @latest
  } else {
    @samples().has(result) and every sample in @samples() { result <= sample }
  }

  @extremes.fastest
}

// The greatest of the remembered times and repeats.
pub fn History.slowest_seen(self) -> Duration {
  claim result == max(@samples().max() else @repeats.greatest, @repeats.greatest)

  is_empty = @next == 0 and not @is_full
  if is_empty { @repeats.greatest } else { max(@extremes.slowest, @repeats.greatest) }
}

// The time to allow for.
//
// A full history forgives its one slowest sample, so that a lone hitch doesn't add delay for as
// long as it's remembered. It isn't lone if it repeated one that has since been forgotten. The
// latest sample always counts, since it may be the start of heavier work.
pub fn History.safe(self) -> Duration {
  claim result >= @latest and every repeat in @repeats.ring { result >= repeat }
  claim @samples().count(sample => sample > result) <= Int(@is_full)
  claim result == @latest
    or @repeats.ring.has(result)
    or @samples().count(sample => sample >= result) > Int(@is_full)

  usual = if @is_full { max(@extremes.second_slowest, @latest) } else { @extremes.slowest }
  max(usual, @repeats.greatest)
}
