// Chooses the refresh that the next frame is meant for, and how long before it to start.

part of framepace

// The refresh to aim the next frame at. This hopes for the best and `lead` fears the worst, so a
// few slow frames make work start sooner, but a frame only gives up a refresh that it might meet to
// one that's ahead of it.
fn Pacer.first_reachable_refresh(self, start: Duration) -> Duration {
  claim result >= @now and (result > @last_show_at or result == end_of_time)
  claim @schedule.keeps(result) and @schedule.is_due_in_step(result, @rate.interval)

  simulated_at = start + @hoped_for(@simulation_times, timed: @chain.simulated)
  drawing = @hoped_for(@drawing_times.history, timed: @chain.drawn)
  earliest = max(max(simulated_at, @drawing_free_at(start, drawing)) + drawing, @now)
  var turn = @schedule.turn_from(earliest, @rate.interval)
  if @last_show_at >= @next_refresh {
    turn = max(turn, @schedule.turn_from(@last_show_at, @rate.interval) + 1)
  }

  turn = max(turn, @turns_left_to_others(start))
  proof schedule.turns_are_in_order(
    @schedule,
    @schedule.turn_from(earliest, @rate.interval),
    turn,
    @rate.interval,
  )
  proof schedule.turns_are_in_order(
    @schedule,
    @schedule.turn_from(@last_show_at, @rate.interval),
    turn,
    @rate.interval,
  )
  @schedule.due_at(turn, @rate.interval)
}

// How long before its refresh a frame starts.
//
// The rate can't recover with two frames in flight. A margin of over a period may always keep that
// many there, so it's cut short while the rate is about to. That's when one more frame with time to
// spare would do it, and the next is predicted to be one.
fn Pacer.lead(self) -> Duration {
  predicted = @predicted_cost()
  is_recovering = @rate.is_nearly_recovered() and @is_spare(predicted)
  margin = if is_recovering { min(@settings.margin, @settings.period) } else { @settings.margin }
  predicted.simulation + predicted.drawing + margin
}

// How many of the coming turns are left to the frames in flight, even if those are late.
fn Pacer.turns_left_to_others(self, start: Duration) -> Int {
  // Each queued frame takes a turn. Aiming past them keeps a hitch from leaving a backlog that
  // never drains.
  if @settings.mode == :queued { return @chain.started - @chain.shown }

  ready_at = @last_frame_ready_at(start) else return 0
  @schedule.turn_from(ready_at, @rate.interval) + 1
}

// When newest-only display should expect the last frame in flight, or none if the next may overtake
// it.
//
// A frame that's overtaken is discarded, and leaves none on its way to the following refresh. Work
// that needs more than a frame's time then misses that one, and can be overtaken in turn, for good.
fn Pacer.last_frame_ready_at(self, start: Duration) -> Duration? {
  if @chain.shown == @chain.simulated or @is_drawing_too_slow(start) { return none }
  if @chain.drawn < @chain.simulated { return @drawing_free_at(start, @expected_drawing()) }
  needs_head_start = @chain.drawn > @chain.buffers and @lead() > @frame_time()
  if needs_head_start { @drawing_times.last_drawn_at } else { none }
}

// Whether the last drawing took more than a frame's time, or the current one has already.
fn Pacer.is_drawing_too_slow(self, now: Duration) -> Bool {
  (@chain.drawn >= 1 and @slot(@chain.drawn).cost.drawing > @frame_time())
    or (@chain.drawn < @chain.simulated and now - @drawing_since(@chain.drawn + 1) > @frame_time())
}

// How long to expect of each drawing that's ahead of the next frame. Expecting too much leaves a
// refresh empty, so this hopes for the best unless that has lately failed.
fn Pacer.expected_drawing(self) -> Duration {
  @drawing_times.wary_estimate(@chain.drawn, @settings, @frame_time())
    else @hoped_for(@drawing_times.history, timed: @chain.drawn)
}

// The least time that it's reasonable to hope for, from a stage that has been timed so many times.
//
// A frame is never shown before the refresh that it's aimed at, so if this is too long, the picture
// freezes. The first frame in each buffer has to allocate it, and so those times rule out nothing.
fn Pacer.hoped_for(self, times: History, timed: Size) -> Duration {
  if 1 <= timed <= @chain.buffers { 0s } else { times.fastest() }
}

// When drawing would finish the frames that are already simulated, if each takes `time`.
fn Pacer.drawing_free_at(self, now: Duration, time: Duration) -> Duration {
  waiting = @chain.simulated - @chain.drawn
  if waiting == 0 { return now }
  max(now, @drawing_since(@chain.drawn + 1) + time) + time * (waiting - 1)
}

// When the oldest unfinished drawing could have begun.
fn Pacer.drawing_since(self, number: Size) -> Duration {
  proved require number >= 1

  @drawing_times.could_begin_at(@slot(number).simulated_at)
}

// Until a stage has been timed more often than there are buffers, a frame is aimed at the same
// refresh whatever those times were.
internal proof fn first_times_rule_out_nothing(pacer: Pacer, other: History, start: Duration) {
  spec aim = pacer.first_reachable_refresh(start)

  claim if 1 <= pacer.fences().simulated <= pacer.settings.buffers {
    Pacer { ..pacer, simulation_times: other }.first_reachable_refresh(start) == aim
  }

  claim if 1 <= pacer.fences().drawn <= pacer.settings.buffers {
    drawing_times = pacer.drawing_times.with_history(other)
    Pacer { ..pacer, drawing_times }.first_reachable_refresh(start) == aim
  }
}
