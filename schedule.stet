// Knows when the display refreshes, and at which of those refreshes a new picture is due.
//
// Refreshes are numbered from 0, at time 0. The due ones that are still to come are also counted in
// turns, where the next is turn 0. A span is a time from the next due refresh that leaves out the
// waiting move, so the spans of refreshes are always a period apart.

part proofs/schedule

import ./rate { Count }

// A Duration stops growing here, after 36,000 years, so some claims only hold before it.
pub const end_of_time = 1us * (1 << 60)

// With half a period at most, a move can't put refreshes out of order.
pub type MovePercent = Int where 1 <= it <= 50

// The refreshes that come after a promised one move by this much. A move of 0s isn't waiting.
data Move { after: Duration = 0s, by: Duration = 0s }

pub type Schedule {
  pub readonly period: Duration,
  pub readonly camera_interval: Count,
  pub readonly max_move: Duration,
  pub readonly next_due: Duration,
  // Where refresh 0 would be, counting back a period at a time from the next due one.
  origin: Duration = 0s,
  move: Move = Move {},
} where period > 0s and max_move >= 0s
  claim @next_due >= @period and @origin.abs() <= @next_due
  claim @next_due == end_of_time or @is_whole_periods_from_origin(@next_due)
  claim @move.after >= 0s and @move.by.abs() <= @max_move <= @period / 2
  // A move waits until the next due refresh is one that has moved.
  claim if @is_moving() {
    @next_due <= @move.after < end_of_time and @is_whole_periods_from_origin(@move.after)
  }

// `first_due` is the number of the first refresh at which a picture is due.
pub fn Schedule.new(
  period: Duration,
  camera_interval: Count,
  percent: MovePercent,
  first_due: Count,
) -> Schedule {
  proved require period > 0s
  claim result.max_move.micros() == period.micros() * percent / 100
  claim every number: Int { result.time_of(number) == number * period.micros() }

  max_move = 1us * Int(i128(period.micros()) * percent / 100)
  Schedule { period, camera_interval, max_move, next_due: period * first_due }
}

// The time of the last refresh at or before `now`.
pub fn Schedule.latest_refresh(self, now: Duration) -> Duration {
  claim if now >= @next_due { result.micros() == @time_of(@number_at(now)) }
  claim if now >= @next_due {
    result <= now and now.micros() < @time_of(@number_at(now) + 1)
  }

  @time_after(@latest_span(now))
}

// The time of a due refresh, if the interval stays as it is.
pub fn Schedule.due_at(self, turn: Int, interval: Count) -> Duration {
  proved require turn >= 0 and @is_whole_steps(interval)
  claim result.micros() == min(@time_of_turn(turn, interval), end_of_time.micros())
  claim result >= @next_due and @keeps(result) and @is_due_in_step(result, interval)

  if turn == 0 { return @next_due }
  span = @wait_for_step(0s, interval) + @period * interval * turn
  proof span_of_turn(self, turn, interval)
  proof turn_is_in_step(self, turn, interval)
  @time_after(span)
}

// The first turn at or after `time`, which is also how many come before it.
pub fn Schedule.turn_from(self, time: Duration, interval: Count) -> Int {
  proved require @is_whole_steps(interval)
  claim @is_first_turn_from(result, time, interval) and result <= end_of_time.micros()

  if time <= @next_due { return 0 }
  span = @span_to(time) - @wait_for_step(0s, interval)
  turn = max(span.micros().ceil_div((@period * interval).micros()), 1)
  proof turn_is_reached(self, turn, time, interval)
  proof turn_is_reached(self, turn - 1, time, interval)
  turn
}

// Moves on to the due refresh that follows the latest refresh.
pub fn Schedule.advance(edit self, now: Duration, interval: Count) {
  proved require now >= @next_due and @is_whole_steps(interval)
  spec due = (old self).due_after((old self).number_at(now), interval)

  claim @next_due.micros() == min((old self).time_of(due), end_of_time.micros())
  claim if @next_due < end_of_time { @next_number() == due and @agrees_with(old self) }
  claim every time: Duration {
    if (old self).keeps(time) { @keeps(time) }
  }

  latest = @latest_span(now)
  span = latest + @wait_for_step(latest, interval) + @period * interval
  proof span_of_due_after(self, latest, @number_at(now), interval)
  proof time_of_span(self, span, due)
  @next_due = @time_after(span)
  if @next_due > @move.after {
    @origin += @move.by
    @move = Move {}
  }
}

// How long after the nearest shutter refresh a pulse is. Exactly halfway, that's the earlier one.
pub fn Schedule.error_of(self, pulse: Duration) -> Duration {
  spec frame = @period.micros() * @camera_interval

  claim -frame < 2 * result.micros() <= frame
  claim result.abs() == end_of_time
    or (pulse.micros() - result.micros() - @origin.micros()) % frame == 0

  camera_time = i128(@period.micros()) * @camera_interval
  after = i128(pulse.micros() - @origin.micros()).floor_mod(camera_time)
  1us * Int(if after <= camera_time - after { after } else { after - camera_time })
}

// Moves the refreshes that come after `promised` toward a pulse, unless a move is already waiting.
pub fn Schedule.correct(edit self, error: Duration, promised: Duration) {
  proved require promised >= @next_due and @keeps(promised)
  claim @is_corrected(old self, error, promised)
  claim every time: Duration {
    if time <= promised and (old self).keeps(time) { @keeps(time) }
  }

  if not @is_moving() and promised < end_of_time {
    @move = Move { after: promised, by: error.clamp(-@max_move, @max_move) }
  }
}

pub fn Schedule.is_moving(self) -> Bool { @move.by != 0s }

// A time in the gap that the move changes gets a span in that gap.
fn Schedule.span_to(self, time: Duration) -> Duration {
  if time <= @move.after { return time - @next_due }
  max(time - @next_due - @move.by, @move.after - @next_due + 1us)
}

// The move is added before the span, so that it can't pull a time back from the end of time.
fn Schedule.time_after(self, span: Duration) -> Duration {
  if span > @move.after - @next_due { @next_due + @move.by + span } else { @next_due + span }
}

fn Schedule.latest_span(self, now: Duration) -> Duration {
  claim if now >= @next_due { result.micros() == @span_of(@number_at(now)) }

  span = @span_to(now)
  span - 1us * @micros_from_origin(span).floor_mod(@period.micros())
}

fn Schedule.micros_from_origin(self, span: Duration) -> Int {
  @next_due.micros() - @origin.micros() + span.micros()
}

// How much longer than the interval a picture stays, to bring the next one into step with the
// shutter. That's only needed after the rate has changed, or the display has overslept.
fn Schedule.wait_for_step(self, span: Duration, interval: Count) -> Duration {
  step = min(interval, @camera_interval)
  if step == 1 { return 0s }
  number = @micros_from_origin(span) / @period.micros()
  @period * (-number).floor_mod(step)
}

// The time of a refresh, in microseconds.
pub spec fn Schedule.time_of(self, number: Int) -> Int {
  unmoved = @origin.micros() + number * @period.micros()
  if unmoved > @move.after.micros() { unmoved + @move.by.micros() } else { unmoved }
}

spec fn Schedule.span_of(self, number: Int) -> Int {
  @origin.micros() + number * @period.micros() - @next_due.micros()
}

spec fn Schedule.is_whole_periods_from_origin(self, time: Duration) -> Bool {
  (time.micros() - @origin.micros()) % @period.micros() == 0
}

// Unless this time is before the next due refresh, there's a refresh exactly at it.
pub spec fn Schedule.keeps(self, time: Duration) -> Bool {
  time < @next_due or time == end_of_time or @time_of(@number_at(time)) == time.micros()
}

// The next due refresh may have been chosen by an earlier rate.
pub spec fn Schedule.is_due_in_step(self, time: Duration, interval: Count) -> Bool {
  time == @next_due
    or time == end_of_time
    or @number_at(time) % min(interval, @camera_interval) == 0
}

// From the next due refresh on, each is when it was in `before`.
pub spec fn Schedule.agrees_with(self, before: Schedule) -> Bool {
  every number: Int {
    if number >= @next_number() { @time_of(number) == before.time_of(number) }
  }
}

// The refreshes after `promised` have moved by the error, or by the largest move if that's less,
// unless a move was waiting. No others have.
pub spec fn Schedule.is_corrected(
  self,
  before: Schedule,
  error: Duration,
  promised: Duration,
) -> Bool {
  if before.is_moving() or promised == end_of_time { return self == before }
  move = max(min(error.micros(), @max_move.micros()), -@max_move.micros())
  @is_moving() == (move != 0) and every number: Int {
    was = before.time_of(number)
    @time_of(number) == if was > promised.micros() { was + move } else { was }
  }
}

// The number of the last refresh at or before `time`.
pub spec fn Schedule.number_at(self, time: Duration) -> Int {
  unmoved = if time <= @move.after {
    time.micros()
  } else {
    max(time.micros() - @move.by.micros(), @move.after.micros())
  }

  (unmoved - @origin.micros()).floor_div(@period.micros())
}

// The number of the next due refresh.
pub spec fn Schedule.next_number(self) -> Int {
  (@next_due.micros() - @origin.micros()).ceil_div(@period.micros())
}

// This is true of every interval that films evenly.
pub spec fn Schedule.is_whole_steps(self, interval: Count) -> Bool {
  interval % min(interval, @camera_interval) == 0
}

// The first refresh that's at least the interval later, and whose number is a multiple of the
// interval or of the camera's, whichever is smaller.
pub spec fn Schedule.due_after(self, number: Int, interval: Count) -> Int {
  step = min(interval, @camera_interval)
  (number + interval).ceil_div(step) * step
}

// The time of a due refresh, in microseconds.
pub spec fn Schedule.time_of_turn(self, turn: Int, interval: Count) -> Int {
  if turn == 0 { return @time_of(@next_number()) }
  @time_of(@due_after(@next_number(), interval) + (turn - 1) * interval)
}

pub spec fn Schedule.is_first_turn_from(self, turn: Int, time: Duration, interval: Count) -> Bool {
  turn >= 0
    and time.micros() <= @time_of_turn(turn, interval)
    and (turn == 0 or @time_of_turn(turn - 1, interval) < time.micros())
}

// Whatever the pulses have been, no gap differs from the period by more than the largest move.
pub proof fn gaps_stay_near_the_period(schedule: Schedule, number: Int) {
  spec gap = schedule.time_of(number + 1) - schedule.time_of(number)

  claim -schedule.max_move.micros() <= gap - schedule.period.micros() <= schedule.max_move.micros()
}
