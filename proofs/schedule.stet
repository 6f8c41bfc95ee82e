// Lemmas that tie the schedule's spans, which stop at the end of time, to refresh numbers.

part of schedule

spec fn capped(micros: Int) -> Int { min(micros, end_of_time.micros()) }

// The refreshes by which a gap is longer than the interval.
spec fn Schedule.padding(self, number: Int, interval: Count) -> Int {
  (-number).floor_mod(min(interval, @camera_interval))
}

proof fn due_after_is_padded(schedule: Schedule, number: Int, interval: Count) {
  require schedule.is_whole_steps(interval)

  spec step = min(interval, schedule.camera_interval)
  spec padding = schedule.padding(number, interval)

  claim 0 <= padding < interval
  claim schedule.due_after(number, interval) == number + interval + padding

  spec steps = interval / step - (-number).floor_div(step)
  prove number + interval + padding == steps * step
}

proof fn wait_is_padding(schedule: Schedule, span: Duration, number: Int, interval: Count) {
  require span.micros() == schedule.span_of(number)
  claim schedule.wait_for_step(span, interval).micros()
    == capped(schedule.period.micros() * schedule.padding(number, interval))
}

proof fn time_of_span(schedule: Schedule, span: Duration, number: Int) {
  require schedule.next_due < end_of_time and span.micros() == capped(schedule.span_of(number))
    or schedule.next_due == end_of_time and span >= 0s and schedule.span_of(number) >= 0
  require span >= 0s
  claim schedule.time_after(span).micros() == capped(schedule.time_of(number))
}

proof fn span_of_turn(schedule: Schedule, turn: Int, interval: Count) {
  require turn >= 1 and schedule.is_whole_steps(interval)

  spec period = schedule.period.micros()
  spec next = schedule.next_number()
  spec padding = schedule.padding(next, interval)
  spec span = schedule.span_of(schedule.due_after(next, interval) + (turn - 1) * interval)

  claim span == schedule.span_of(next) + period * padding + period * interval * turn
  claim period * padding >= 0 and period * interval * turn > 0 and schedule.span_of(next) >= 0
  claim if schedule.next_due < end_of_time {
    schedule.span_of(next) == 0
      and schedule.wait_for_step(0s, interval).micros() == capped(period * padding)
  }

  due_after_is_padded(schedule, next, interval)
  if schedule.next_due < end_of_time { wait_is_padding(schedule, 0s, next, interval) }
}

proof fn turn_is_reached(schedule: Schedule, turn: Int, time: Duration, interval: Count) {
  require turn >= 0 and schedule.is_whole_steps(interval) and time > schedule.next_due

  spec span = schedule.span_to(time) - schedule.wait_for_step(0s, interval)

  claim (time.micros() <= schedule.time_of_turn(turn, interval))
    == (turn >= 1 and span.micros() <= (schedule.period * interval).micros() * turn)

  if turn >= 1 { span_of_turn(schedule, turn, interval) }
}

proof fn span_of_due_after(schedule: Schedule, span: Duration, number: Int, interval: Count) {
  require schedule.is_whole_steps(interval) and span.micros() == schedule.span_of(number)
  require span > -schedule.period

  spec next = span + schedule.wait_for_step(span, interval) + schedule.period * interval
  spec exact = schedule.span_of(schedule.due_after(number, interval))

  claim next > 0s and exact >= span.micros() + schedule.period.micros()
  claim if span >= 0s { next.micros() == capped(exact) }

  due_after_is_padded(schedule, number, interval)
  wait_is_padding(schedule, span, number, interval)
}

pub proof fn turns_are_in_order(schedule: Schedule, first: Int, second: Int, interval: Count) {
  require first >= 0
  claim if first < second {
    schedule.time_of_turn(first, interval) < schedule.time_of_turn(second, interval)
  }
}

proof fn turn_is_in_step(schedule: Schedule, turn: Int, interval: Count) {
  require turn >= 1 and schedule.is_whole_steps(interval)

  spec step = min(interval, schedule.camera_interval)
  spec number = schedule.due_after(schedule.next_number(), interval) + (turn - 1) * interval

  claim number % step == 0
  claim every time: Duration {
    if time.micros() == schedule.time_of(number) { schedule.number_at(time) == number }
  }

  prove number
    == ((schedule.next_number() + interval).ceil_div(step) + (turn - 1) * (interval / step)) * step
}
