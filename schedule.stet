// Knows when the display refreshes, and at which of those refreshes a new picture is due.
//
// Refreshes are numbered from 0, at time 0. The due ones that are still to come are also counted in
// turns, where the next is turn 0.

import ./rate { Count }

// A Duration stops growing here, after 36,000 years, so some claims only hold before it.
pub const end_of_time = 1us * (1 << 60)

pub type Schedule {
  pub readonly period: Duration,
  pub readonly camera_interval: Count,
  pub readonly next_due: Duration,
} where period > 0s
  claim @next_due >= @period

pub fn Schedule.new(period: Duration, camera_interval: Count) -> Schedule {
  proved require period > 0s

  Schedule { period, camera_interval, next_due: period }
}

// The time of the last refresh at or before `now`.
pub fn Schedule.latest_refresh(self, now: Duration) -> Duration { now.round_down(@period) }

// The time of a due refresh, if the interval stays as it is.
pub fn Schedule.due_at(self, turn: Int, interval: Count) -> Duration {
  if turn == 0 { return @next_due }
  @next_due + @wait_for_step(@next_due, interval) + @period * interval * turn
}

// The first turn at or after `time`, which is also how many come before it.
pub fn Schedule.turn_from(self, time: Duration, interval: Count) -> Int {
  if time <= @next_due { return 0 }
  span = time - @next_due - @wait_for_step(@next_due, interval)
  max(span.micros().ceil_div((@period * interval).micros()), 1)
}

// Moves on to the due refresh that follows the latest refresh.
pub fn Schedule.advance(edit self, now: Duration, interval: Count) {
  proved require now >= @next_due

  at = @latest_refresh(now)
  @next_due = at + @wait_for_step(at, interval) + @period * interval
}

// How much longer than the interval a picture stays, to bring the next one into step with the
// shutter. That's only needed after the rate has changed, or the display has overslept.
fn Schedule.wait_for_step(self, refresh: Duration, interval: Count) -> Duration {
  step = min(interval, @camera_interval)
  if step == 1 { return 0s }
  number = refresh / @period
  @period * (-number).floor_mod(step)
}

// The time of a refresh, in microseconds.
pub spec fn Schedule.time_of(self, number: Int) -> Int { number * @period.micros() }

// The number of the next due refresh.
pub spec fn Schedule.next_number(self) -> Int { @next_due.micros().ceil_div(@period.micros()) }

// The first refresh that's at least the interval later, and whose number is a multiple of the
// interval or of the camera's, whichever is smaller.
pub spec fn Schedule.due_after(self, number: Int, interval: Count) -> Int {
  step = min(interval, @camera_interval)
  (number + interval).ceil_div(step) * step
}

// The time of a due refresh, in microseconds.
pub spec fn Schedule.time_of_turn(self, turn: Int, interval: Count) -> Int {
  if turn == 0 { return @time_of(@next_number()) }
  @time_of(@due_after(@next_number(), interval) + (turn - 1) * interval)
}

pub spec fn Schedule.is_first_turn_from(self, turn: Int, time: Duration, interval: Count) -> Bool {
  turn >= 0
    and time.micros() <= @time_of_turn(turn, interval)
    and (turn == 0 or @time_of_turn(turn - 1, interval) < time.micros())
}
