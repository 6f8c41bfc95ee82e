// A swap chain and frame pacer, which starts each frame as late as seems safe.
//
// A Pacer only decides. It names buffers by index, never waits and reads no clock. Each call takes
// `now`, the time since the pacer was made, and the simulated display refreshes at every multiple
// of the period, until a camera's pulses move it. A `now` that's earlier than the last one counts
// as the last one, since threads may read their clocks in one order and call in another.

pub module

// A panic under the lock in `threads` would end the whole program.
must only panic explicitly

part pacer/aiming, pacer/effort, pacer/refresh_rules

import ./chain { Chain }
import ./drawing_times { Drawing, DrawingTimes }
import ./history { History }
import ./rate { Effort, Rate }
import ./report
import ./schedule { Schedule, end_of_time }
import ./settings { Cost }

pub type BufferCount = chain.BufferCount
pub type Count = rate.Count
pub type Extent = settings.Extent
pub type Fences = chain.Fences
pub type HistoryLength = history.HistoryLength
pub type Mode = settings.Mode
pub type MovePercent = schedule.MovePercent
pub type RateRules = rate.RateRules
pub type Report = report.Report
pub type Settings = settings.Settings
pub type WrongFrame = chain.WrongFrame

pub data Frame {
  number: Size,
  buffer: Size,
  extent: Extent,
  // The buffer is unused or has another size, so the simulation has to allocate it first.
  needs_allocation: Bool,
  started_at: Duration,
  // The refresh that the frame is meant for, and so the time to simulate. It's never shown sooner.
  show_at: Duration,
}

// The answer to `try_start`.
// - `go`: simulate this frame now.
// - `wait_until`: ask again at that time, or sooner if a fence moves, which may change the plan.
// - `wait_for_fence`: no buffer is free, or the last frame is still being simulated.
pub type Start = go(Frame) | wait_until(Duration) | wait_for_fence

// A frame, and the refresh at which it reached the screen.
pub data Displayed { frame: Frame, at: Duration }

// How far the picture trails the input that its simulation read.
pub fn Displayed.delay(self) -> Duration { @at - @frame.started_at }

// The answer to `refresh`.
// - `not_due`: it isn't time for a new picture.
// - `blank`: the first frame hasn't arrived, which doesn't count as a miss.
// - `missed`: no new frame was ready, so the old picture stays.
// - `shown`: this frame replaces the old picture, whose buffer is released.
pub type Refresh = not_due | blank | missed | shown(Displayed)

// When the simulation has been told to start a frame, and the refresh that it's waiting for.
internal data Plan { start: Duration, show_at: Duration }

// What's known about the latest frame to use a buffer.
type Slot {
  extent: Extent,
  needs_allocation: Bool = true,
  started_at: Duration = 0s,
  show_at: Duration = 0s,
  simulated_at: Duration = 0s,
  // It was handed to drawing before the frame ahead of it had been drawn.
  may_overlap: Bool = false,
  drawn_at: Duration = 0s,
  cost: Cost = Cost {},
}

pub type Pacer {
  pub readonly settings: Settings,
  // When to call `refresh` next.
  pub readonly next_refresh: Duration,
  // The size of the next frame to start.
  pub readonly extent: Extent,
  pub readonly report: Report,
  chain: Chain,
  internal readonly rate: Rate,
  schedule: Schedule,
  slots: List<Slot>,
  simulation_times: History,
  drawing_times: DrawingTimes,
  now: Duration = 0s,
  // What `try_start` last told its caller to wait for, until that frame starts.
  internal readonly plan: Plan? = none,
  // A stage is timed from when it could have begun, so that the predictions include the time that
  // its thread takes to wake.
  simulating_since: Duration = 0s,
  last_show_at: Duration = 0s,
  // The last refresh that was promised because a sleeping display's misses were counted up to it.
  counted_up_to: Duration = 0s,
  // The number of the refresh that showed the latest picture.
  last_picture: ProofOnly<Int> = proof_only(0),
}
  claim @slots.size == @chain.buffers == @settings.buffers and @rate.rules == @settings.rate
  claim @schedule.period == @settings.period
    and @schedule.camera_interval == @settings.rate.camera_interval
  claim @schedule.max_move.micros() == @settings.period.micros() * @settings.max_move_percent / 100
  claim @now >= 0s and @next_refresh == @schedule.next_due
  claim @settings.is_fastest(@rate.fastest_interval)
  claim @next_refresh == end_of_time
    or @schedule.next_number() >= @last_picture + @rate.fastest_interval
  // Nothing is recorded in the future, so no stage takes less than no time.
  claim max(@simulating_since, @drawing_times.last_drawn_at) <= @now
  claim every slot in @slots { slot.simulated_at <= @now }
  claim @report.shown + @report.discarded <= @chain.shown
  // A refresh that has been promised is still there, at the time that was given for it.
  claim every slot in @slots {
    slot.show_at <= @last_show_at and @schedule.keeps(slot.show_at)
  }
  claim @schedule.keeps(@last_show_at) and @schedule.keeps(@plan?.show_at else 0s)
  claim @schedule.keeps(@counted_up_to)
  // Each fence, the screen and the rate are changed by one method alone.
  claim every pub method except [signal_simulated] {
    @fences().simulated == (old self).fences().simulated
  }
  claim every pub method except [signal_drawn] { @fences().drawn == (old self).fences().drawn }
  claim every pub method except [refresh] {
    @displayed() == (old self).displayed()
      and @last_picture == old @last_picture
      and identical(@rate, old @rate)
      and @next_refresh == old @next_refresh
  }

  claim every pub method except [refresh, pulse, take_report] { @report == old @report }
  claim every pub method except [refresh, pulse] { @schedule == old @schedule }
  claim every pub method except [resize] { @extent == old @extent }
  claim every pub method except [try_start] {
    @plan == old @plan and @last_show_at == old @last_show_at
  }

  // Time moves only when a caller says so, and the settings never change.
  claim every pub method except [try_start, signal_simulated, signal_drawn, refresh] {
    @now == old @now
  }
  claim every pub method { @settings == old @settings }
  // A frame stays as it was started, and keeps the times of its fences, until it's released.
  claim every pub method {
    every number in max(@chain.shown, 1)..old @chain.started + 1 { @keeps_frame(old self, number) }
  }

pub fn Pacer.new(settings: Settings) -> Pacer {
  claim result.settings == settings and result.next_refresh == settings.period * result.interval()
  claim every number: Int {
    result.schedule.time_of(number) == number * settings.period.micros()
  }

  claim result.displayed() == 0 and result.report.is_blank()
  claim result.interval() == result.rate.fastest_interval
  claim result.rate.miss_run == 0 and result.rate.spare_run == 0

  fastest = settings.fastest_interval()
  frame_time = settings.period * fastest
  Pacer {
    settings,
    next_refresh: frame_time,
    extent: settings.extent,
    report: Report.new(),
    chain: Chain(settings.buffers),
    rate: Rate(settings.rate, fastest),
    schedule: Schedule(
      settings.period,
      settings.rate.camera_interval,
      settings.max_move_percent,
      first_due: fastest,
    ),
    slots: List.filled(settings.buffers, Slot { extent: settings.extent }),
    simulation_times: History(settings.history, guess: frame_time),
    drawing_times: DrawingTimes(History(settings.history, guess: frame_time)),
  }
}

// A caller with its own GPU fences may reuse the buffer of any frame up to `released`.
pub fn Pacer.fences(self) -> Fences {
  claim result.simulated == @chain.simulated and result.drawn == @chain.drawn
  claim result.released == max(@displayed() - 1, 0)

  // Nothing is released while it's on the screen, or on its way there.
  claim every number in 1..result.released + 1 { number < @displayed() and number <= result.drawn }

  @chain.fences()
}

// The number of the frame on the screen, or 0 before the first.
pub fn Pacer.displayed(self) -> Size { @chain.shown }

// How many refreshes each picture is meant to stay for: 1 at the full rate, 2 at half, and so on.
pub fn Pacer.interval(self) -> Count { @rate.interval }

// Sets the size of the frames that start from now on. Those in flight are shown at their old size,
// so nothing stalls, and each buffer is replaced when it next comes free.
pub fn Pacer.resize(edit self, extent: Extent) {
  claim identical(self, Pacer { ..old self, extent })

  @extent = extent
}

// Returns the report and begins a new one, for a caller that logs each second or each take.
pub fn Pacer.take_report(edit self) -> Report {
  claim result == old @report and @report.is_blank()

  replace(edit @report, Report.new())
}

// Moves the refreshes toward `time`, at which the camera's shutter opens. That may be in the past
// or the future, and doesn't advance the pacer's clock. Nothing that a caller is waiting for moves.
pub fn Pacer.pulse(edit self, time: Duration) {
  spec before = old @schedule

  claim @report.adds_pulse(old @report, before.error_of(time))
  claim @schedule.is_corrected(before, before.error_of(time), @last_promised())

  // No promised refresh moves.
  claim every number: Int {
    if @has_promised(before.time_of(number)) { @schedule.time_of(number) == before.time_of(number) }
  }

  claim never allocates

  error = @schedule.error_of(time)
  @report.record_pulse(error)
  @schedule.correct(error, promised: @last_promised())
}

// The last refresh whose time a caller has been given, or has counted misses up to.
fn Pacer.last_promised(self) -> Duration {
  max(max(@next_refresh, @last_show_at), max(@plan?.show_at else 0s, @counted_up_to))
}

// The due refreshes that have been slept through by `now`, which the next `refresh` will report as
// missed. The latest refresh isn't one of them, since that call could still show a picture there.
internal fn Pacer.overdue_misses(self, now: Duration) -> Int {
  claim if @displayed() > 0 and max(@now, now) >= @next_refresh {
    @has_due_before(@latest_refresh(now), count: result)
  } else {
    result == 0
  }

  claim never allocates

  latest = @refresh_awaiting_display(now) else return 0
  @schedule.turn_from(latest, @rate.interval)
}

// Keeps pulses from moving the refreshes that have come while the display sleeps. If one moved back
// into the future, it would take back an overdue miss that a caller has already been told of.
internal fn Pacer.promise_past_refreshes(edit self, now: Duration) {
  claim if @displayed() > 0 and max(@now, now) >= @next_refresh {
    @last_promised() >= (old self).latest_refresh(now)
  }

  claim never allocates

  if @refresh_awaiting_display(now) is some(latest) { @counted_up_to = latest }
}

// The latest refresh, if there's been a first picture, and a call of `refresh` is due.
fn Pacer.refresh_awaiting_display(self, now: Duration) -> Duration? {
  time = max(@now, now)
  if @chain.shown == 0 or time < @next_refresh { none } else { @schedule.latest_refresh(time) }
}

// Starts the next frame if a buffer is free and it's no longer safe to wait.
pub fn Pacer.try_start(edit self, now: Duration) -> Start {
  claim if result is :go(frame) {
    frame.number == old @chain.started + 1 and @has_to_itself(frame)
  }

  // It waits for a fence just when the last frame is being simulated, or the last to use the next
  // buffer hasn't been released.
  claim (result == :wait_for_fence)
    == (@fences().simulated < old @chain.started
      or @fences().released < old @chain.started + 1 - @settings.buffers)

  // A frame has the latest size, and asks for a new buffer just when the old one won't do.
  claim if result is :go(frame) {
    frame == @frame(frame.number)
      and frame.extent == @extent
      and frame.needs_allocation
        == (frame.number <= @settings.buffers or (old @slots)[frame.buffer].extent != @extent)
  }

  // It's meant for a refresh that's still to come, and that no earlier frame is meant for.
  claim if result is :go(frame) {
    frame.started_at == @now <= frame.show_at
      and @last_show_at == frame.show_at
      and (frame.show_at > old @last_show_at or frame.show_at == end_of_time)
  }

  // That refresh is the next due one, or a later one that's in step with the shutter.
  claim if result is :go(frame) { @schedule.is_due_in_step(frame.show_at, @interval()) }

  // It starts no sooner than the predictions and the margin ask, unless its caller has waited as
  // it was told to. That caller always gets its frame.
  claim if result is :go(frame) and not (old self).has_reached_plan(@now) {
    frame.show_at - @now
      <= @simulation_times.safe() + @drawing_times.history.safe() + @settings.margin
  }

  claim if result is :wait_until(time) {
    time > @now and @plan?.start == time and not (old self).has_reached_plan(@now)
  }

  claim if result is not :go(_) { @last_show_at == old @last_show_at }

  claim @now == max(old @now, now)
  claim never allocates

  @now = max(@now, now)
  if not @chain.can_start() { return :wait_for_fence }

  // A caller that has waited as it was told always gets its frame. If it were sent on to the next
  // refresh for waking late, one that always wakes late would never start.
  reached_plan = if @plan is some(plan) and plan.start <= @now { plan.start } else { none }
  since = reached_plan else @now
  show_at = @first_reachable_refresh(since)
  latest_safe_start = show_at - @lead()
  if reached_plan is none and latest_safe_start > @now {
    @plan = Plan { start: latest_safe_start, show_at }
    return :wait_until(latest_safe_start)
  }

  @plan = none
  @simulating_since = since
  @last_show_at = show_at
  number = @chain.start()
  edit slot = @slots[@chain.buffer_of(number)]
  needs_allocation = number <= @chain.buffers or slot.extent != @extent
  slot = Slot { extent: @extent, needs_allocation, started_at: @now, show_at }
  :go(@frame(number))
}

// Completes a frame's simulation fence, so that it may be drawn.
pub fn Pacer.signal_simulated(edit self, frame: Int, now: Duration) fails WrongFrame {
  claim succeeds == (old @chain.simulated < frame == old @chain.started)
  claim @fences().simulated == if succeeds { frame } else { (old self).fences().simulated }
  claim if fails { identical(self, old self) }
  claim if succeeds { @now == max(old @now, now) == @slot_of(frame).simulated_at }
  claim never allocates

  @chain.signal_simulated(frame)
  @now = max(@now, now)
  edit slot = @slots[@chain.buffer_of(frame)]
  slot.simulated_at = @now
  slot.cost.simulation = @now - @simulating_since
  cost = slot.cost
  may_repeat = @settings.is_worth_allowing_for(cost, @frame_time())
  @simulation_times.record(
    cost.simulation,
    repeat_limit: if may_repeat { cost.simulation } else { none },
  )
}

// Returns the next frame to draw, if its simulation has finished. Several may be out at once.
pub fn Pacer.begin_drawing(edit self) -> Frame? {
  claim (result is not none) == (old @chain.handed_to_draw < @fences().simulated)
  claim if result is some(frame) {
    @fences().drawn < frame.number <= @fences().simulated and @has_to_itself(frame)
  }

  claim if result is some(frame) {
    frame.number == old @chain.handed_to_draw + 1 == @chain.handed_to_draw
      and frame == @frame(frame.number)
  }

  claim never allocates

  number = try @chain.begin_drawing()
  @slots[@chain.buffer_of(number)].may_overlap = number > @chain.drawn + 1
  @frame(number)
}

// Completes a frame's drawing fence, so that it may be shown. Frames have to finish in order.
pub fn Pacer.signal_drawn(edit self, frame: Int, now: Duration) fails WrongFrame {
  claim succeeds == (old @chain.drawn + 1 == frame <= old @chain.handed_to_draw)
  claim @fences().drawn == if succeeds { frame } else { (old self).fences().drawn }
  claim if fails { identical(self, old self) }
  claim if succeeds { @now == max(old @now, now) == @slot_of(frame).drawn_at }
  claim never allocates

  @chain.signal_drawn(frame)
  @now = max(@now, now)
  frame_time = @frame_time()
  edit slot = @slots[@chain.buffer_of(frame)]
  drawing = Drawing {
    number: frame,
    may_overlap: slot.may_overlap,
    simulation_time: slot.cost.simulation,
    started_at: slot.started_at,
    simulated_at: slot.simulated_at,
    drawn_at: @now,
    show_at: slot.show_at,
  }

  slot.drawn_at = @now
  slot.cost.drawing = @drawing_times.record(drawing, @settings, frame_time)
}

// Decides what the latest refresh shows. A frame that finished after that refresh waits for the
// next one, however late this call is. Any due refreshes that passed without a call were missed.
pub fn Pacer.refresh(edit self, now: Duration) -> Refresh {
  // Each of these rules is spelled out in pacer/refresh_rules.stet.
  claim @gives_the_right_kind_of_answer(old self, result)
  claim @shows_the_right_frame(old self, result)
  claim @holds_back_no_ready_frame(old self, result)
  claim @keeps_step(old self, result)
  claim @moves_no_refresh(old self)
  claim @keeps_pictures_apart(old self, result)
  claim @reports_each_miss_once(old self, result)
  claim @reports_its_frame(old self, result)
  claim @changes_nothing_if_idle(old self, result)
  claim @keeps_the_run_of_misses(old self, result)
  claim @drops_just_after_a_run_of_misses(old self)
  claim @recovers_just_after_a_spare_run(old self, result)
  claim @now == max(old @now, now)
  claim never allocates

  @now = max(@now, now)
  if @now < @next_refresh { return :not_due }
  at = @schedule.latest_refresh(@now)
  spec at_number = @schedule.number_at(@now)
  slept_through = @schedule.turn_from(at, @rate.interval)

  // A change of rate doesn't move this, since a frame may already be on its way to it.
  @schedule.advance(@now, @rate.interval)
  @next_refresh = @schedule.next_due

  number = @frame_to_show(at) else {
    if @chain.shown == 0 { return :blank }
    @record_misses(slept_through + 1)
    return :missed
  }

  has_missed = @chain.shown > 0 and slept_through > 0
  if has_missed { @record_misses(slept_through) }

  // If this frame counted toward recovery, it could undo the drop before anyone had seen it.
  effort = @effort(number, at)
  @rate.record_frame(
    if has_missed and effort == :spare { :kept } else { effort },
    // A faster rate begins after the next frame, so none past that may be aimed by the slower one.
    may_recover: @chain.started <= number + 1,
  )

  displayed = Displayed { frame: @frame(number), at }
  @report.record_frame(
    displayed.delay(),
    is_late: at > displayed.frame.show_at,
    discarded: number - @chain.shown - 1,
  )

  @chain.show(number)
  @last_picture = proof_only(at_number)
  :shown(displayed)
}

fn Pacer.record_misses(edit self, count: Count) {
  @rate.record_misses(count)
  @report.record_misses(count)
}

spec fn Pacer.slot_of(self, number: Int) -> Slot { @slots[(number - 1) % @slots.size] }

spec fn Pacer.keeps_frame(self, before: Pacer, number: Int) -> Bool {
  (slot, was) = (@slot_of(number), before.slot_of(number))
  if number <= before.chain.drawn { return identical(slot, was) }
  slot.extent == was.extent
    and slot.needs_allocation == was.needs_allocation
    and slot.started_at == was.started_at
    and slot.show_at == was.show_at
    and (number > before.chain.simulated
      or slot.simulated_at == was.simulated_at and slot.cost.simulation == was.cost.simulation)
}

// The next due refresh, one that a frame is meant for or the one that the simulation is waiting for
// is at this time, in microseconds.
spec fn Pacer.has_promised(self, time: Int) -> Bool {
  time == @next_refresh.micros()
    or (any slot in @slots { slot.show_at.micros() == time })
    or (@plan is some(plan) and plan.show_at.micros() == time)
}

spec fn Pacer.has_reached_plan(self, now: Duration) -> Bool {
  @plan is some(plan) and plan.start <= now
}

spec fn Pacer.latest_refresh(self, now: Duration) -> Duration {
  @schedule.latest_refresh(max(@now, now))
}

// The frame has the buffer that the rotation gives it, and no other frame that's on the screen or
// in flight has that one.
spec fn Pacer.has_to_itself(self, frame: Frame) -> Bool {
  frame.buffer == (frame.number - 1) % @settings.buffers
    and every other in max(@chain.shown, 1)..@chain.started + 1 {
      other == frame.number or (other - 1) % @settings.buffers != frame.buffer
    }
}

fn Pacer.frame_to_show(self, at: Duration) -> Size? {
  claim (result is not none) == @is_ready(@chain.shown + 1, at)
  claim if result is some(number) { @is_right_to_show(number, @chain.shown, at) }

  last = if @settings.mode == :queued { min(@chain.shown + 1, @chain.drawn) } else { @chain.drawn }
  var chosen = @chain.shown
  while chosen < last {
    next = @slot(chosen + 1)
    if next.drawn_at > at or next.show_at > at { break }
    chosen += 1
  }

  if chosen > @chain.shown { chosen } else { none }
}

fn Pacer.frame_time(self) -> Duration { @settings.period * @rate.interval }

fn Pacer.slot(self, number: Size) -> read Slot {
  proved require number >= 1

  @slots[@chain.buffer_of(number)]
}

fn Pacer.frame(self, number: Size) -> Frame {
  proved require number >= 1
  claim result.number == number and result.buffer == (number - 1) % @settings.buffers
  claim result.started_at == @slot_of(number).started_at
    and result.show_at == @slot_of(number).show_at
  claim result.extent == @slot_of(number).extent
  claim result.needs_allocation == @slot_of(number).needs_allocation

  slot = @slot(number)
  Frame {
    number,
    buffer: @chain.buffer_of(number),
    extent: slot.extent,
    needs_allocation: slot.needs_allocation,
    started_at: slot.started_at,
    show_at: slot.show_at,
  }
}
