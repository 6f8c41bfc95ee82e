// Knows when the display refreshes, and at which of those refreshes a new picture is due.
//
// Refreshes are numbered from 0, at time 0. The due ones that are still to come are also counted in
// turns, where the next is turn 0. A span is a time from the next due refresh that leaves out the
// waiting move, so the spans of refreshes are always a period apart.

import ./rate { Count }

// A Duration stops growing here, after 36,000 years, so some claims only hold before it.
pub const end_of_time = 1us * (1 << 60)

// With half a period at most, a move can't put refreshes out of order.
pub type MovePercent = Int where 1 <= it <= 50

// The refreshes that come after a promised one move by this much. A move of 0s isn't waiting.
data Move { after: Duration = 0s, by: Duration = 0s }

pub type Schedule {
  pub readonly period: Duration,
  pub readonly camera_interval: Count,
  pub readonly max_move: Duration,
  pub readonly next_due: Duration,
  // Where refresh 0 would be, counting back a period at a time from the next due one.
  origin: Duration = 0s,
  move: Move = Move {},
} where period > 0s and max_move >= 0s
  claim @next_due >= @period

pub fn Schedule.new(period: Duration, camera_interval: Count, percent: MovePercent) -> Schedule {
  proved require period > 0s

  max_move = 1us * Int(i128(period.micros()) * percent / 100)
  Schedule { period, camera_interval, max_move, next_due: period }
}

// The time of the last refresh at or before `now`.
pub fn Schedule.latest_refresh(self, now: Duration) -> Duration { @time_after(@latest_span(now)) }

// The time of a due refresh, if the interval stays as it is.
pub fn Schedule.due_at(self, turn: Int, interval: Count) -> Duration {
  if turn == 0 { return @next_due }
  @time_after(@wait_for_step(0s, interval) + @period * interval * turn)
}

// The first turn at or after `time`, which is also how many come before it.
pub fn Schedule.turn_from(self, time: Duration, interval: Count) -> Int {
  if time <= @next_due { return 0 }
  span = @span_to(time) - @wait_for_step(0s, interval)
  max(span.micros().ceil_div((@period * interval).micros()), 1)
}

// Moves on to the due refresh that follows the latest refresh.
pub fn Schedule.advance(edit self, now: Duration, interval: Count) {
  proved require now >= @next_due

  latest = @latest_span(now)
  @next_due = @time_after(latest + @wait_for_step(latest, interval) + @period * interval)
  if @next_due > @move.after {
    @origin += @move.by
    @move = Move {}
  }
}

// How long after the nearest shutter refresh a pulse is. Exactly halfway, that's the earlier one.
pub fn Schedule.error_of(self, pulse: Duration) -> Duration {
  camera_time = i128(@period.micros()) * @camera_interval
  after = i128(pulse.micros() - @origin.micros()).floor_mod(camera_time)
  1us * Int(if after <= camera_time - after { after } else { after - camera_time })
}

// Moves the refreshes that come after `promised` toward a pulse, unless a move is already waiting.
pub fn Schedule.correct(edit self, error: Duration, promised: Duration) {
  if @move.by == 0s and promised < end_of_time {
    @move = Move { after: promised, by: error.clamp(-@max_move, @max_move) }
  }
}

// A time in the gap that the move changes gets a span in that gap.
fn Schedule.span_to(self, time: Duration) -> Duration {
  if time <= @move.after { return time - @next_due }
  max(time - @next_due - @move.by, @move.after - @next_due + 1us)
}

fn Schedule.time_after(self, span: Duration) -> Duration {
  if span > @move.after - @next_due { @next_due + @move.by + span } else { @next_due + span }
}

fn Schedule.latest_span(self, now: Duration) -> Duration {
  span = @span_to(now)
  span - 1us * @micros_from_origin(span).floor_mod(@period.micros())
}

fn Schedule.micros_from_origin(self, span: Duration) -> Int {
  @next_due.micros() - @origin.micros() + span.micros()
}

// How much longer than the interval a picture stays, to bring the next one into step with the
// shutter. That's only needed after the rate has changed, or the display has overslept.
fn Schedule.wait_for_step(self, span: Duration, interval: Count) -> Duration {
  step = min(interval, @camera_interval)
  if step == 1 { return 0s }
  number = @micros_from_origin(span) / @period.micros()
  @period * (-number).floor_mod(step)
}

// The time of a refresh, in microseconds.
pub spec fn Schedule.time_of(self, number: Int) -> Int {
  unmoved = @origin.micros() + number * @period.micros()
  if unmoved > @move.after.micros() { unmoved + @move.by.micros() } else { unmoved }
}

// The number of the last refresh at or before `time`.
pub spec fn Schedule.number_at(self, time: Duration) -> Int {
  unmoved = if time <= @move.after {
    time.micros()
  } else {
    max(time.micros() - @move.by.micros(), @move.after.micros())
  }

  (unmoved - @origin.micros()).floor_div(@period.micros())
}

// The number of the next due refresh.
pub spec fn Schedule.next_number(self) -> Int {
  (@next_due.micros() - @origin.micros()).ceil_div(@period.micros())
}

// The first refresh that's at least the interval later, and whose number is a multiple of the
// interval or of the camera's, whichever is smaller.
pub spec fn Schedule.due_after(self, number: Int, interval: Count) -> Int {
  step = min(interval, @camera_interval)
  (number + interval).ceil_div(step) * step
}

// The time of a due refresh, in microseconds.
pub spec fn Schedule.time_of_turn(self, turn: Int, interval: Count) -> Int {
  if turn == 0 { return @time_of(@next_number()) }
  @time_of(@due_after(@next_number(), interval) + (turn - 1) * interval)
}

pub spec fn Schedule.is_first_turn_from(self, turn: Int, time: Duration, interval: Count) -> Bool {
  turn >= 0
    and time.micros() <= @time_of_turn(turn, interval)
    and (turn == 0 or @time_of_turn(turn - 1, interval) < time.micros())
}
