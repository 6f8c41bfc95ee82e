// Predicts how long a stage will take, from its most recent times.

pub type HistoryLength = Size where it >= 1

// Only the extremes are needed, so the samples are searched again only when one of those expires.
type Extremes { fastest: Duration, slowest: Duration, second_slowest: Duration = 0s }

fn Extremes.of(first: Duration) -> Extremes { Extremes { fastest: first, slowest: first } }

fn Extremes.add(edit self, time: Duration) {
  @fastest = min(@fastest, time)
  @second_slowest = max(@second_slowest, min(@slowest, time))
  @slowest = max(@slowest, time)
}

pub type History {
  ring: List<Duration>,
  next: Size = 0,
  is_full: Bool = false,
  latest: Duration,
  extremes: Extremes,
} where next < ring.size
  claim @latest >= 0s and (@is_full or @extremes.slowest >= 0s)

// `guess` is the prediction until there's a sample.
pub fn History.new(length: HistoryLength, guess: Duration) -> History {
  require guess >= 0s

  History { ring: List.filled(length, 0s), latest: guess, extremes: Extremes.of(guess) }
}

pub fn History.record(edit self, time: Duration) {
  require time >= 0s

  expired = replace(edit @ring[@next], time)
  if @next == 0 and not @is_full {
    @extremes = Extremes.of(time)
  } else if not @is_full or @extremes.fastest < expired < @extremes.second_slowest {
    @extremes.add(time)
  } else if expired != time {
    var extremes = Extremes.of(@ring[0])
    for sample in @ring[1..] { extremes.add(sample) }
    @extremes = extremes
  }

  @latest = time
  @next = if @next + 1 < @ring.size { @next + 1 } else { 0 }
  if @next == 0 { @is_full = true }
}

// The least time that it's reasonable to hope for.
pub fn History.fastest(self) -> Duration { @extremes.fastest }

// The time to allow for.
//
// A full history forgives its one slowest sample, so that a lone hitch doesn't add delay for as
// long as it's remembered. The latest sample always counts, since it may be the start of heavier
// work.
pub fn History.safe(self) -> Duration {
  if @is_full { max(@extremes.second_slowest, @latest) } else { @extremes.slowest }
}
