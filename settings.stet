// What a caller chooses, and what work those choices leave time for.

import ./chain { BufferCount }
import ./history { HistoryLength }
import ./rate { Count, RateRules }
import ./schedule { MovePercent, end_of_time }

// Which frame to show when several are ready.
// - `queued` shows the oldest, so every frame is seen.
// - `newest_only` shows the newest, and discards those before it.
pub type Mode = queued | newest_only

// A picture's size in pixels.
pub data Extent { width: Count, height: Count }

pub data Settings {
  // The size of the frames, until `resize` is called.
  extent: Extent = Extent { width: 1920, height: 1080 },
  // The time between refreshes.
  period: Duration = 16667us,
  buffers: BufferCount = 3,
  mode: Mode = :newest_only,
  // How long before its refresh a frame is meant to be finished.
  margin: Duration = 1ms,
  // How many recent frames the predictions come from.
  history: HistoryLength = 60,
  rate: RateRules = RateRules {},
  // A frame has time to spare if, at the next faster rate, it would leave this much time unused.
  spare_percent: Int = 15,
  // The most that one pulse moves the refreshes, as a percentage of the period.
  max_move_percent: MovePercent = 3,
  // However light the work is, each picture stays for enough periods to last this long.
  min_frame_time: Duration = 0s,
}
  where period > 0s
    and margin >= 0s
    and 0 <= spare_percent < 100
    and 0s <= min_frame_time <= period * rate.max_interval

// The fewest refreshes that last the shortest frame time, and that wouldn't film as judder.
internal fn Settings.fastest_interval(self) -> Count {
  claim @is_fastest(result) and result <= @rate.max_interval
  claim if @min_frame_time <= @period { result == 1 }

  @rate.first_even_from(max(@min_frame_time.micros().ceil_div(@period.micros()), 1))
}

// How long a frame spends in each stage.
internal data Cost { simulation: Duration = 0s, drawing: Duration = 0s }

// Whether frames of this cost can follow one another at this spacing. The stages overlap, as far as
// there are buffers for them besides the one on the screen.
internal fn Settings.fits(self, cost: Cost, margin: Duration, spacing: Duration) -> Bool {
  max(cost.simulation, cost.drawing) <= spacing
    and cost.simulation + cost.drawing + margin <= spacing * (@buffers - 1)
}

// Whether a frame's times may count as repeats, going by the stages that it has finished. If it
// doesn't fit the rate, starting sooner wouldn't save it.
internal fn Settings.is_worth_allowing_for(self, cost: Cost, frame_time: Duration) -> Bool {
  @fits(cost, @margin, frame_time)
}

// The interval films evenly and lasts the shortest frame time, and no shorter one does both.
internal spec fn Settings.is_fastest(self, interval: Int) -> Bool {
  @permits(interval) and every shorter in 1..interval { not @permits(shorter) }
}

spec fn Settings.permits(self, interval: Int) -> Bool {
  @rate.films_evenly(interval) and @period.micros() * interval >= @min_frame_time.micros()
}

// The period is too short for a frame's budget to reach the end of time.
internal spec fn Settings.is_in_range(self) -> Bool {
  @period.micros() * @rate.max_interval * @buffers * 100 < end_of_time.micros()
}

// Each stage takes at most `budget`, and both with the margin take at most that for each buffer
// that isn't on the screen. The numbers are in microseconds.
internal spec fn Settings.allows(
  self,
  simulation: Duration,
  drawing: Duration,
  margin: Duration,
  budget: Int,
) -> Bool {
  simulation.micros() <= budget
    and drawing.micros() <= budget
    and simulation.micros() + drawing.micros() + margin.micros() <= budget * (@buffers - 1)
}
