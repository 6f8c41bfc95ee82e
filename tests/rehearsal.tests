// Plays the three stages against a Pacer in made-up time, and checks the rules about buffers and
// fences at every step, from its own records.

import ../framepace { Displayed, Extent, Fences, Frame, Pacer, Settings }
import ./refreshes { Refreshes, fastest_interval }

pub data Work { simulate: Duration, draw: Duration }

pub fn work(simulate: Duration, draw: Duration) -> Work { Work { simulate, draw } }

// How drawing takes its work. All three finish frames in order.
// - `one_at_a_time` asks for a frame only when it's idle.
// - `queueing` takes each frame at once, and begins it when those before it are done.
// - `overlapping` begins each frame at once.
pub type Gpu = one_at_a_time | queueing | overlapping

// A pulse says that the shutter opens at `time`.
pub data Pulse { time: Duration, given_at: Duration }

data Job { frame: Frame, work: Work, ends: Duration }
data Finished { frame: Frame, at: Duration }

pub type Rehearsal {
  pub pacer: Pacer,
  // How late the simulation wakes from each timed wait.
  pub oversleep: Duration = 0s,
  // The display thread makes no calls before this time.
  pub display_wakes_at: Duration = 0s,
  pub gpu: Gpu = :one_at_a_time,
  // The pulses that are still to be given, in order.
  pub pulses: Deque<Pulse> = Deque(),
  pub readonly most_drawings_out: Size = 0,
  pub readonly now: Duration = 0s,
  pub readonly shown: List<Displayed> = [],
  pub readonly missed_at: List<Duration> = [],
  // Each interval that the pacer has had, in order.
  pub readonly intervals: List<Int>,
  pub readonly refreshes: Refreshes,
  pub readonly pulse_errors: List<Duration> = [],
  last_show_at: Duration = 0s,
  // The number of the refresh that showed the latest picture.
  last_picture: Int = 0,
  alarm: Duration? = none,
  simulating: Job? = none,
  simulated: Deque<Job> = Deque(),
  drawing: Deque<Job> = Deque(),
  drawn: List<Finished> = [],
  buffers_in_use: Set<Size> = Set(),
  allocated: Map<Size, Extent> = Map(),
  fences: Fences = Fences { simulated: 0, drawn: 0, released: 0 },
}

pub fn Rehearsal.new(settings: Settings) -> Rehearsal {
  pacer = Pacer(settings)
  expect pacer.interval() == fastest_interval(settings)
  Rehearsal { intervals: [pacer.interval()], pacer, refreshes: Refreshes(settings) }
}

// Has a pulse given at its own time.
pub fn Rehearsal.pulse_at(edit self, time: Duration) {
  @pulses.push_back(Pulse { time, given_at: time })
}

// Runs for `time`, asking `load` how long each new frame takes.
pub fn Rehearsal.run(edit self, time: Duration, load: fn(Frame) -> Work) {
  end = @now + time
  while @now < end {
    @finish_jobs()
    @draw()

    // Work that takes no time beats a refresh that it ties.
    if @drawing.first()?.ends == @now { continue }
    if @now >= @display_wakes_at { @refresh() }
    @simulate(load)
    @give_pulses()
    expect @pacer.fences() == @fences
    var next = min(end, max(@pacer.next_refresh, @display_wakes_at))
    if @alarm is some(alarm) { next = min(next, alarm + @oversleep) }
    if @simulating is some(job) { next = min(next, job.ends) }
    if @drawing.first() is some(job) { next = min(next, job.ends) }
    if @pulses.first() is some(pulse) { next = min(next, pulse.given_at) }
    @now = next
  }

  @check_report()
}

fn Rehearsal.check_report(self) {
  report = @pacer.report
  delays = @shown.map(shown => (shown.at - shown.frame.started_at).micros())
  expect report.shown == @shown.size and report.missed == @missed_at.size
  expect report.late == @shown.count(shown => shown.at != shown.frame.show_at)
  expect report.discarded == (@shown.last()?.frame.number else 0) - @shown.size
  expect report.last_delay.micros() == (delays.last() else 0)
  expect report.worst_delay.micros() == (delays.max() else 0)
  expect report.mean_delay().micros() == delays.sum() / max(delays.size, 1)
  expect report.pulses == @pulse_errors.size
  expect report.worst_pulse_error == (@pulse_errors.map(error => error.abs()).max() else 0s)
}

pub fn Rehearsal.shown_since(self, time: Duration) -> List<Displayed> {
  @shown.filter(displayed => displayed.at >= time)
}

// A wait doesn't say which refresh it's for, so that comes from the pacer. planning.tests checks
// it.
fn Rehearsal.give_pulses(edit self) {
  while @pulses.first() is some(pulse) and pulse.given_at <= @now {
    promised = [@last_show_at, @pacer.plan?.show_at else 0s]
    @pulse_errors.push(@refreshes.pulse(pulse.time, promised))
    @pacer.pulse(pulse.time)
    _ = @pulses.pop_front()
  }
}

fn Rehearsal.finish_jobs(edit self) {
  if @simulating is some(job) and job.ends <= @now {
    @pacer.signal_simulated(job.frame.number, @now)
    @fences.simulated += 1
    @simulated.push_back(job)
    @simulating = none
  }

  while @drawing.first() is some(job) and job.ends <= @now {
    @pacer.signal_drawn(job.frame.number, @now)
    @fences.drawn += 1
    @drawn.push(Finished { frame: job.frame, at: @now })
    _ = @drawing.pop_front()
  }
}

fn Rehearsal.simulate(edit self, load: fn(Frame) -> Work) {
  if @simulating is not none { return }
  if @alarm is some(alarm) and alarm <= @now < alarm + @oversleep { return }
  @alarm = none
  match @pacer.try_start(@now) {
    :go(frame) => {
      expect not @buffers_in_use.has(frame.buffer) and frame.buffer < @pacer.settings.buffers
      expect frame.started_at == @now <= frame.show_at
      @buffers_in_use.add(frame.buffer)
      expect frame.extent == @pacer.extent
      expect frame.needs_allocation == (@allocated.get(frame.buffer) != frame.extent)
      @allocated[frame.buffer] = frame.extent
      @last_show_at = frame.show_at
      work = load(frame)
      @simulating = Job { frame, work, ends: @now + work.simulate }
    }
    :wait_until(time) => {
      expect time > @now
      @alarm = time
    }
    :wait_for_fence => expect @buffers_in_use.size == @pacer.settings.buffers
  }
}

fn Rehearsal.draw(edit self) {
  while @gpu != :one_at_a_time or @drawing.is_empty() {
    next = @simulated.pop_front()
    expect @pacer.begin_drawing() == next?.frame
    job = next else return
    free_at = @drawing.last()?.ends else @now
    begins = if @gpu == :overlapping { @now } else { free_at }
    @drawing.push_back(Job { ..job, ends: max(begins + job.work.draw, free_at) })
    @most_drawings_out = max(@most_drawings_out, @drawing.size)
  }
}

fn Rehearsal.refresh(edit self) {
  (interval, misses) = (@pacer.interval(), @missed_at.size)
  outcome = @pacer.refresh(@now)

  // A new rate begins after the next due refresh.
  waking = @refreshes.wake(@now, interval)
  expect @pacer.next_refresh == @refreshes.time_of(@refreshes.due)
  expect (outcome == :not_due) == (waking is none)
  if waking is some(late) and not @shown.is_empty() { @missed_at.extend(late.slept_through) }
  at = waking?.at else @now
  ready = @drawn.filter(finished => finished.at <= at and finished.frame.show_at <= at)
  match outcome {
    :not_due => {}
    :blank => expect ready.is_empty() and @shown.is_empty()
    :missed => {
      expect ready.is_empty() and not @shown.is_empty()
      @missed_at.push(at)
    }
    :shown(displayed) => {
      expected = if @pacer.settings.mode == :queued { ready.first() } else { ready.last() }
      expect displayed.frame == expected?.frame and displayed.at == at
      number = waking?.number else panic("a picture is shown at a due refresh")
      expect number - @last_picture >= fastest_interval(@pacer.settings)
      @last_picture = number
      if @shown.last() is some(before) {
        expect before.frame.number < displayed.frame.number
        expect before.frame.show_at < displayed.frame.show_at
        @release(before.frame)
      }

      for finished in ready {
        if finished.frame.number < displayed.frame.number { @release(finished.frame) }
      }

      @drawn.retain(finished => finished.frame.number > displayed.frame.number)
      @shown.push(displayed)
    }
  }

  if @pacer.interval() != interval { @intervals.push(@pacer.interval()) }
  if @pacer.interval() > interval { expect @missed_at.size > misses }
  if @pacer.interval() < interval { expect outcome is :shown(_) and @missed_at.size == misses }
}

fn Rehearsal.release(edit self, frame: Frame) {
  _ = @buffers_in_use.swap_remove(frame.buffer)
  @fences.released = frame.number
}
