fn history_of(length: HistoryLength, times: [Duration], fits: Bool = true) -> History {
  var history = History(length, 16ms)
  for time in times {
    history.record(time, repeat_limit: if fits { time } else { none })
  }

  history
}

expect history_of(4, []).safe() == 16ms and history_of(4, []).fastest() == 16ms

test "a lone hitch counts only while it's the latest sample" {
  expect history_of(4, [5ms, 6ms, 5ms, 90ms]).safe() == 90ms
  expect history_of(4, [5ms, 6ms, 5ms, 90ms, 5ms]).safe() == 6ms
}

test "a hitch that repeats, and doesn't fit, is allowed for until one of them is forgotten" {
  expect history_of(4, [80ms, 5ms, 90ms, 5ms], fits: false).safe() == 80ms
  expect history_of(4, [80ms, 5ms, 90ms, 5ms, 5ms], fits: false).safe() == 5ms
}

test "a hitch that repeats, and fits, is allowed for until both are forgotten" {
  expect history_of(4, [8ms, 5ms, 5ms, 5ms, 9ms, 5ms, 5ms, 5ms]).safe() == 8ms
  expect history_of(4, [8ms, 5ms, 5ms, 5ms, 9ms, 5ms, 5ms, 5ms, 5ms]).safe() == 5ms
  expect history_of(4, [8ms, 5ms, 5ms, 5ms, 5ms, 9ms, 5ms]).safe() == 5ms
}

// With so few values, samples often tie.
type Millis = u8 where it < 8

test "it agrees with sorting the last few samples" (samples: List<(Millis, Bool)>) {
  length = each(1, 2, 3, 7)
  times = samples.map(((ms, _)) => Duration.from_ms(ms))
  var history = History(length, 16ms)
  for at, time in times {
    history.record(time, repeat_limit: if samples[at].1 { time } else { none })
    recent = times[..at + 1].last_items(length).sorted()
    forgiven = if recent.size == length { 1 } else { 0 }
    fastest = times[..at + 1].last_items(max(length, 2)).sorted()[0]
    expect history.fastest() == fastest
    var allowed = recent.first_items(recent.size - forgiven).list() + [time]
    for later in max(at + 1 - length, 0)..=at {
      if not samples[later].1 { continue }
      for earlier in times[..later].last_items(length) { allowed.push(min(earlier, times[later])) }
    }

    expect history.safe() == allowed.max()
  }
}
