// Predicts how long a stage will take, from its most recent times.

import ./ring { Ring }

pub type HistoryLength = Size where it >= 1

// Only the extremes are needed, so the samples are searched again only when one of those expires.
type Extremes { fastest: Duration, slowest: Duration, second_slowest: Duration = 0s }

fn Extremes.of(first: Duration) -> Extremes { Extremes { fastest: first, slowest: first } }

fn Extremes.add(edit self, time: Duration) {
  @fastest = min(@fastest, time)
  @second_slowest = max(@second_slowest, min(@slowest, time))
  @slowest = max(@slowest, time)
}

fn Extremes.among(samples: [Duration]) -> Extremes {
  proved require samples.size >= 1 and every sample in samples { sample >= 0s }
  claim result.describe(samples)

  var extremes = Extremes.of(samples[0])
  for at, sample in samples[1..] {
    invariant extremes.describe(samples[..at + 1])

    extremes.add(sample)
  }

  extremes
}

spec fn Extremes.describe(self, samples: [Duration]) -> Bool {
  samples.has(@fastest)
    and samples.has(@slowest)
    and (every sample in samples { @fastest <= sample <= @slowest })
    and is_second_slowest(@second_slowest, samples)
}

// A lone sample has no second, which counts as 0s.
spec fn is_second_slowest(time: Duration, samples: [Duration]) -> Bool {
  if samples.size == 1 { return time == 0s }
  samples.count(sample => sample > time) <= 1 and samples.count(sample => sample >= time) >= 2
}

// The greatest of the last few times, which all begin as 0s.
type Peak { ring: Ring, greatest: Duration = 0s }
  claim @ring.is_full and @ring.places.has(@greatest)
  claim every time in @ring.places { time <= @greatest }

fn Peak.record(edit self, time: Duration) {
  claim @ring.recent() == (old @ring).recent()[1..] + [time]

  expired = @ring.push(time)
  if time >= @greatest {
    @greatest = time
  } else if expired == @greatest {
    @greatest = @ring.places.max() else panic("the ring isn't empty")
  }
}

pub type History {
  ring: Ring,
  latest: Duration,
  extremes: Extremes,
  // How much of each recent time had been seen before. This outlasts the earlier sample.
  repeats: Peak,
} where ring.places.size >= 2
  claim @latest >= 0s and every sample in @ring.places { sample >= 0s }
  // The extremes are never stale.
  claim if @samples().is_empty() {
    @extremes.fastest == @extremes.slowest == @latest
  } else {
    @extremes.describe(@samples()) and @latest <= @extremes.slowest
  }

spec fn History.samples(self) -> [Duration] { @ring.times() }

// `guess` is the prediction until there's a sample. At least two are kept, so that one stall can't
// become the fastest.
pub fn History.new(length: HistoryLength, guess: Duration) -> History {
  require guess >= 0s
  claim result.ring.recent().is_empty() and result.ring.places.size == max(length, 2)
  claim result.latest == guess
  claim result.repeats.ring.recent().size == length and result.repeats.greatest == 0s

  History {
    ring: Ring.empty(max(length, 2)),
    latest: guess,
    extremes: Extremes.of(guess),
    repeats: Peak { ring: Ring.of_zeros(length) },
  }
}

// Remembers a stage's latest time, and forgets the oldest if the history is full.
//
// It also remembers how much of the work is a repeat, which `safe` never forgives. That's as much
// as has been seen lately, up to `repeat_limit`. With none, nothing of it counts as a repeat.
pub fn History.record(edit self, time: Duration, repeat_limit: Duration?) {
  require time >= 0s
  claim @latest == time and @ring.places.size == old @ring.places.size
  claim @ring.recent() == (old @ring).recent()[Int(old @ring.is_full)..] + [time]
  claim @repeats.ring.recent()
    == (old @repeats).ring.recent()[1..] + [min(repeat_limit else 0s, (old self).slowest_seen())]

  @repeats.record(min(repeat_limit else 0s, @slowest_seen()))
  (was_empty, was_full) = (@ring.is_empty(), @ring.is_full)
  expired = @ring.push(time)
  if was_empty {
    @extremes = Extremes.of(time)
  } else if not was_full or @extremes.fastest < expired < @extremes.second_slowest {
    @extremes.add(time)
  } else if expired != time {
    @extremes = Extremes.among(@ring.places)
  }

  @latest = time
}

// The least of the remembered times, or the guess if there are none.
pub fn History.fastest(self) -> Duration {
  claim if @samples().is_empty() {
    result == @latest
  } else {
    @samples().has(result) and every sample in @samples() { result <= sample }
  }

  @extremes.fastest
}

// The greatest of the remembered times and repeats.
pub fn History.slowest_seen(self) -> Duration {
  claim result == max(@samples().max() else @repeats.greatest, @repeats.greatest)

  if @ring.is_empty() { @repeats.greatest } else { max(@extremes.slowest, @repeats.greatest) }
}

// The time to allow for.
//
// A full history forgives its one slowest sample, so that a lone hitch doesn't add delay for as
// long as it's remembered. It isn't lone if it repeated one that has since been forgotten. The
// latest sample always counts, since it may be the start of heavier work.
pub fn History.safe(self) -> Duration {
  claim result >= @latest and every repeat in @repeats.ring.places { result >= repeat }
  claim @samples().count(sample => sample > result) <= Int(@ring.is_full)
  claim result == @latest
    or @repeats.ring.places.has(result)
    or @samples().count(sample => sample >= result) > Int(@ring.is_full)

  usual = if @ring.is_full { max(@extremes.second_slowest, @latest) } else { @extremes.slowest }
  max(usual, @repeats.greatest)
}
