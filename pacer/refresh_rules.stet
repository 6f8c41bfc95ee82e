// The rules that `Pacer.refresh` is proved to keep, with one function for each. In them, `self` is
// the pacer after the call.

part of framepace

// The misses that the call reports, including those that were slept through.
spec fn Pacer.misses_since(self, before: Pacer) -> Int { @report.missed - before.report.missed }

// The answer is `not_due` until the next due refresh has come. A due one with no new picture is
// blank before the first, and missed after it.
spec fn Pacer.gives_the_right_kind_of_answer(self, before: Pacer, answer: Refresh) -> Bool {
  (answer == :not_due) == (@now < before.next_refresh)
    and if answer is :blank | :missed { (answer == :blank) == (@displayed() == 0) }
}

// Frames go forward, and none is shown before its drawing fence or the refresh that it's meant for,
// or in a buffer that another has. Any other answer leaves the screen as it was.
spec fn Pacer.shows_the_right_frame(self, before: Pacer, answer: Refresh) -> Bool {
  :shown(shown) = answer else return @displayed() == before.displayed()
  frame = shown.frame
  before.displayed() < frame.number <= @fences().drawn
    and @displayed() == frame.number
    and frame == @frame(frame.number)
    and frame.show_at <= shown.at == before.latest_refresh(@now)
    and @has_to_itself(frame)
    and @is_right_to_show(frame.number, before.displayed(), shown.at)
}

// Queued display takes the oldest frame, and newest-only the last of those that are ready in a row.
spec fn Pacer.is_right_to_show(self, number: Int, previous: Int, at: Duration) -> Bool {
  number > previous and @is_ready(number, at) and match @settings.mode {
    :queued => number == previous + 1
    :newest_only => not @is_ready(number + 1, at)
  }
}

// The frame was finished by this refresh, and isn't meant for a later one.
spec fn Pacer.is_ready(self, number: Int, at: Duration) -> Bool {
  slot = @slot_of(number)
  number <= @chain.drawn and max(slot.drawn_at, slot.show_at) <= at
}

// A due refresh goes without a new picture only if the next frame isn't ready.
spec fn Pacer.holds_back_no_ready_frame(self, before: Pacer, answer: Refresh) -> Bool {
  if answer is :blank | :missed { not @is_ready(@displayed() + 1, before.latest_refresh(@now)) }
}

// The next due refresh is the first that's at least the interval after this one, and is in step
// with the shutter. A change of rate only begins after it.
spec fn Pacer.keeps_step(self, before: Pacer, answer: Refresh) -> Bool {
  if answer == :not_due { return @next_refresh == before.next_refresh }
  due = @schedule.due_after(before.schedule.number_at(@now), before.interval())
  step = min(before.interval(), @settings.rate.camera_interval)
  @next_refresh.micros() == min(before.schedule.time_of(due), end_of_time.micros())
    and (@next_refresh == end_of_time or @schedule.next_number() % step == 0)
}

// Only a pulse moves a refresh.
spec fn Pacer.moves_no_refresh(self, before: Pacer) -> Bool {
  @next_refresh == end_of_time or @schedule.agrees_with(before.schedule)
}

// Two pictures are never fewer refreshes apart than the fastest interval.
spec fn Pacer.keeps_pictures_apart(self, before: Pacer, answer: Refresh) -> Bool {
  :shown(shown) = answer else return @last_picture == before.last_picture
  gap = @last_picture - before.last_picture
  shown.at.micros() == before.schedule.time_of(@last_picture)
    and (@now == end_of_time or gap >= @rate.fastest_interval)
}

// From the first picture on, each due refresh that was slept through is a miss. So is the one that
// the display wakes for, if that gets no picture.
spec fn Pacer.reports_each_miss_once(self, before: Pacer, answer: Refresh) -> Bool {
  if before.displayed() == 0 or answer == :not_due { return @misses_since(before) == 0 }
  slept_through = @misses_since(before) - Int(answer == :missed)
  slept_through >= 0
    and (@next_refresh == end_of_time
      or before.has_due_before(before.latest_refresh(@now), slept_through))
}

// Exactly this many due refreshes come before `at`, beginning with the next one.
spec fn Pacer.has_due_before(self, at: Duration, count: Int) -> Bool {
  @schedule.is_first_turn_from(count, at, @interval())
}

// The report gains the frame that's shown, and no other.
spec fn Pacer.reports_its_frame(self, before: Pacer, answer: Refresh) -> Bool {
  :shown(shown) = answer else return @report.has_same_frames(before.report)
  @report.adds_frame(
    before.report,
    delay: shown.at - shown.frame.started_at,
    is_late: shown.at != shown.frame.show_at,
    discarded: shown.frame.number - before.displayed() - 1,
  )
}

// A call with no picture and no miss leaves the rate, its runs and the report as they were.
spec fn Pacer.changes_nothing_if_idle(self, before: Pacer, answer: Refresh) -> Bool {
  if answer is :not_due | :blank { identical(@rate, before.rate) and @report == before.report }
}

// Every miss that's reported adds to the run of misses, and nothing else does. The run ends when
// it's complete, or once enough frames that fit the rate have been shown since the latest miss. A
// frame comes after any misses that were slept through.
spec fn Pacer.keeps_the_run_of_misses(self, before: Pacer, answer: Refresh) -> Bool {
  // Whether a frame fits isn't proved for settings that are out of range.
  if answer is :shown(_) and not @settings.is_in_range() {
    return @rate.miss_run <= @miss_run_since(before)
  }

  fits = answer is :shown(shown) and before.fits_rate(shown.frame.number, shown.at)
  good_frames = (if @misses_since(before) > 0 { 0 } else { before.rate.good_frames }) + Int(fits)
  ends_run = @completes_miss_run(before) or good_frames == @settings.rate.good_frames_to_end_run
  @rate.miss_run == (if ends_run { 0 } else { @miss_run_since(before) })
    and @rate.good_frames == (if @rate.miss_run == 0 { 0 } else { good_frames })
}

// The run of misses that the call began with, plus those that it reports.
spec fn Pacer.miss_run_since(self, before: Pacer) -> Int {
  before.rate.miss_run + @misses_since(before)
}

spec fn Pacer.completes_miss_run(self, before: Pacer) -> Bool {
  @miss_run_since(before) >= @settings.rate.misses_to_drop
}

// A frame that's shown within the time that its buffer has needs no room for the margin.
spec fn Pacer.fits_rate(self, number: Int, shown_at: Duration) -> Bool {
  slot = @slot_of(number)
  budget = @settings.period.micros() * @interval()
  kept_up = (shown_at - slot.started_at).micros() <= budget * (@settings.buffers - 1)
  margin = if kept_up { 0s } else { @settings.margin }
  @settings.allows(slot.cost.simulation, slot.cost.drawing, margin, budget)
}

// The rate drops one step just when a run of misses is complete, even if they were slept through
// and a frame is then shown.
spec fn Pacer.drops_just_after_a_run_of_misses(self, before: Pacer) -> Bool {
  if @completes_miss_run(before) {
    @interval() == before.rate.slower_interval()
  } else {
    @interval() <= before.interval()
  }
}

// Each frame with time to spare adds to the run toward recovery, and any other frame or any miss
// ends it. A whole run raises the rate one step, once at most one frame is in flight.
spec fn Pacer.recovers_just_after_a_spare_run(self, before: Pacer, answer: Refresh) -> Bool {
  (run, earlier_run) = (@rate.spare_run, before.rate.spare_run)
  has_risen = @interval() < before.interval()
  if @misses_since(before) > 0 { return run == 0 and not has_risen }
  :shown(shown) = answer else return run == earlier_run and not has_risen
  is_last = earlier_run + 1 == @settings.rate.spare_frames_to_recover

  // Whether a frame has time to spare isn't proved for settings that are out of range.
  if not @settings.is_in_range() { return run <= earlier_run + 1 and (is_last or not has_risen) }

  if not before.has_time_to_spare(shown.frame.number) { return run == 0 and not has_risen }
  if is_last and @chain.started <= shown.frame.number + 1 {
    run == 0 and @interval() == before.rate.faster_interval()
  } else {
    run == earlier_run + Int(not is_last) and not has_risen
  }
}

// The next faster rate, less the spare share, allows the frame's times and the predicted ones.
spec fn Pacer.has_time_to_spare(self, number: Int) -> Bool {
  cost = @slot_of(number).cost
  @interval() > @rate.fastest_interval
    and @settings.allows(
      max(cost.simulation, @simulation_times.safe()),
      max(cost.drawing, @drawing_times.history.safe()),
      @settings.margin,
      @settings.period.micros() * @rate.faster_interval() * (100 - @settings.spare_percent) / 100,
    )
}
