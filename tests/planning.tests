// Compares every answer of `try_start` with a slow model, which remembers every frame and tries the
// refreshes one at a time. It takes the screen and the rate from the pacer, since those are proved.

import random
import ../framepace { Extent, Frame, Mode, Pacer, RateRules, Settings, Start }
import ./refreshes { Refreshes, fastest_interval }

type Model {
  pacer: Pacer,
  settings: Settings,
  refreshes: Refreshes,
  now: Duration = 0s,
  told_to_wait_until: Duration? = none,
  told_to_wait_for: Duration? = none,
  simulating_since: Duration = 0s,
  // These have an item for each frame that has got so far.
  frames: List<Frame> = [],
  simulated_at: List<Duration> = [],
  drawn_at: List<Duration> = [],
  simulation_times: List<Duration> = [],
  drawing_times: List<Duration> = [],
  was_near_miss: List<Bool> = [],
  simulation_repeats: List<Duration> = [],
  drawing_repeats: List<Duration> = [],
  // Whether each frame was handed over while an earlier one was still out.
  had_company: List<Bool> = [],
  lone_drawing_times: List<Duration> = [0s],
}

fn Model.guess(self) -> Duration { @settings.period * fastest_interval(@settings) }

fn Model.frame_time(self) -> Duration { @settings.period * @pacer.interval() }

fn Model.hoped_for(self, times: [Duration]) -> Duration {
  if not times.is_empty() and times.size <= @settings.buffers { return 0s }
  times.last_items(max(@settings.history, 2)).min() else @guess()
}

fn Model.fits(self, simulation: Duration, drawing: Duration, margin: Duration) -> Bool {
  max(simulation, drawing) <= @frame_time()
    and simulation + drawing + margin <= @frame_time() * (@settings.buffers - 1)
}

fn Model.allowed_for(self, times: [Duration], repeats: [Duration]) -> Duration {
  latest = times.last() else return @guess()
  var recent = times.last_items(@settings.history).sorted()
  if recent.size == @settings.history { _ = recent.pop() }
  (recent + [latest] + repeats.last_items(@settings.history)).max() else latest
}

fn Model.simulation_allowed(self) -> Duration {
  @allowed_for(@simulation_times, @simulation_repeats)
}

fn Model.drawing_allowed(self) -> Duration { @allowed_for(@drawing_times, @drawing_repeats) }

fn Model.heaviest_lately(self, times: [Duration], repeats: [Duration]) -> Duration {
  (times.last_items(max(@settings.history, 2)) + repeats.last_items(@settings.history)).max()
    else 0s
}

// A drawing can begin when its frame is simulated and the one before it is drawn.
fn Model.current_drawing_began(self) -> Duration {
  max(@simulated_at[@drawn_at.size], @drawn_at.last() else 0s)
}

// When the frames that are simulated by `start` are drawn, if each takes this long.
fn Model.all_drawn_at(self, start: Duration, drawing: Duration) -> Duration {
  var free_at = start
  for ahead in 0..@simulated_at.size - @drawn_at.size {
    free_at = max(start, drawing + if ahead == 0 { @current_drawing_began() } else { free_at })
  }

  free_at
}

// When a frame that starts at `start` is drawn, if all the work goes as fast as it ever has lately.
fn Model.soonest_finish(self, start: Duration) -> Duration {
  drawing = @hoped_for(@drawing_times)
  max(start + @hoped_for(@simulation_times), @all_drawn_at(start, drawing)) + drawing
}

fn Model.lead(self) -> Duration { @simulation_allowed() + @drawing_allowed() + @margin() }

// Newest-only display leaves the first due refresh from this time to the last frame in flight.
fn Model.last_frame_expected_at(self, start: Duration) -> Duration? {
  if @settings.mode == :queued or @pacer.displayed() == @frames.size { return none }
  frame_time = @frame_time()
  if (@drawing_times.last() else 0s) > frame_time { return none }
  do_times_count = @drawing_times.size > @settings.buffers
  if @drawn_at.size == @frames.size {
    return if do_times_count and @lead() > frame_time { @drawn_at.last() } else { none }
  }

  if start > @current_drawing_began() + frame_time { return none }
  has_missed = @was_near_miss.last_items(@settings.history + 1).has(true)
  allowed = if do_times_count { @drawing_allowed() } else { frame_time }
  is_short = allowed < (@lone_drawing_times.last() else 0s) <= frame_time
  is_wary = has_missed and allowed <= frame_time and not is_short
  @all_drawn_at(start, if is_wary { allowed } else { @hoped_for(@drawing_times) })
}

// The first due refresh that the frame could meet, and that no earlier frame needs.
fn Model.aim(self, start: Duration) -> Duration {
  var number = @refreshes.due, previous: Duration? = none
  var queue = if @settings.mode == :queued { @frames.size - @pacer.displayed() } else { 0 }
  expected_at = @last_frame_expected_at(start)
  loop {
    refresh = @refreshes.time_of(number)
    is_needed = queue > 0
      or @frames.any(frame => frame.show_at >= refresh or frame.show_at > (previous else refresh))
      or (expected_at is some(time) and time > (previous else -forever))
    if not is_needed and refresh >= max(@now, @soonest_finish(start)) { return refresh }
    previous = refresh
    number = @refreshes.due_after(number, @pacer.interval())
    queue -= 1
  }
}

// It's at most a period when the run toward recovery is one short, and the predictions have time to
// spare at the faster rate.
fn Model.margin(self) -> Duration {
  (simulation, drawing) = (@simulation_allowed(), @drawing_allowed())
  camera = @settings.rate.camera_interval
  var faster = @pacer.interval() - 1
  while faster > 1 and camera % faster != 0 and faster % camera != 0 { faster -= 1 }
  budget = @settings.period * faster * (100 - @settings.spare_percent) / 100
  is_recovering = @pacer.interval() > fastest_interval(@settings)
    and @pacer.rate.spare_run == @settings.rate.spare_frames_to_recover - 1
    and max(simulation, drawing) <= budget
    and simulation + drawing + @settings.margin <= budget * (@settings.buffers - 1)
  if is_recovering { min(@settings.margin, @settings.period) } else { @settings.margin }
}

fn Model.try_start(edit self) -> Start {
  in_use = @frames.size - max(@pacer.displayed() - 1, 0)
  if @simulated_at.size < @frames.size or in_use == @settings.buffers { return :wait_for_fence }

  has_waited = @told_to_wait_until is some(time) and time <= @now
  start = if has_waited { @told_to_wait_until else @now } else { @now }
  show_at = @aim(start)
  latest = show_at - @lead()
  if not has_waited and @now < latest {
    @told_to_wait_until = latest
    @told_to_wait_for = show_at
    return :wait_until(latest)
  }

  @told_to_wait_until = none
  @told_to_wait_for = none
  @simulating_since = start
  frame = Frame {
    number: @frames.size + 1,
    buffer: @frames.size % @settings.buffers,
    extent: @settings.extent,
    needs_allocation: @frames.size < @settings.buffers,
    started_at: @now,
    show_at,
  }

  @frames.push(frame)
  :go(frame)
}

fn Model.is_near_miss(self, frame: Frame, drawing: Duration) -> Bool {
  fits = @fits(@simulation_times[frame.number - 1], drawing, 0s)
  is_first_in_buffer = frame.number <= @settings.buffers
  deadline = @frame_time() * 2 + if is_first_in_buffer { frame.started_at } else { frame.show_at }
  frame.show_at < @now <= deadline and (fits or not is_first_in_buffer)
}

// How much of the drawing that has just finished counts as a repeat.
fn Model.drawing_repeat(self, time: Duration) -> Duration {
  at = @drawn_at.size
  if not @fits(@simulation_times[at], time, @settings.margin) { return 0s }
  heaviest = @heaviest_lately(@drawing_times, @drawing_repeats)
  out = @now - @simulated_at[at]
  may_be_hidden = @had_company[at]
    and @was_near_miss.last_items(@settings.history).has(true)
    and max(out, heaviest) <= @frame_time()
    and (@lone_drawing_times.last() else 0s) < heaviest
  min(if may_be_hidden { out } else { time }, heaviest)
}

fn Model.finish_simulation(edit self) {
  time = @now - @simulating_since
  heaviest = @heaviest_lately(@simulation_times, @simulation_repeats)
  @simulation_repeats.push(if @fits(time, 0s, @settings.margin) { min(time, heaviest) } else { 0s })
  @simulation_times.push(time)
  @simulated_at.push(@now)
}

fn Model.finish_drawing(edit self) {
  var time = @now - @current_drawing_began()
  lately = @had_company[..@drawn_at.size + 1].last_items(@settings.history + @settings.buffers + 1)
  if lately.all(had => had) and @now > @frames[@drawn_at.size].show_at {
    time = @now - @simulated_at[@drawn_at.size]
    @lone_drawing_times.push(time)
  } else if @had_company[@drawn_at.size] {
    alone = @lone_drawing_times.last_items(2).sorted()[0]
    time = alone.clamp(time, @now - @simulated_at[@drawn_at.size])
  } else {
    @lone_drawing_times.push(time)
  }

  @drawing_repeats.push(@drawing_repeat(time))
  @was_near_miss.push(@is_near_miss(@frames[@drawn_at.size], time))
  @drawing_times.push(time)
  @drawn_at.push(@now)
}

fn Model.pulse(edit self, time: Duration) {
  var promised = @frames.map(frame => frame.show_at)
  if @told_to_wait_for is some(refresh) { promised.push(refresh) }
  _ = @refreshes.pulse(time, promised)
}

type Step = wait | start | finish_simulation | begin_drawing | finish_drawing | refresh

fn compare_with_model(seed: u32, is_held: Bool) {
  var rng = random.new(seed)
  (camera_interval, max_interval) = each((1, 4), [(2, 4), (3, 6), (6, 6)][rng.below(3)])
  settings = Settings {
    extent: Extent { width: 4, height: 3 },
    period: 10ms,
    buffers: each(2, 3, 8),
    mode: each(Mode.all),
    margin: 1ms * rng.below(each(3, 60)),
    history: rng.between(1, 6),
    rate: RateRules {
      misses_to_drop: rng.between(1, 3),
      spare_frames_to_recover: 2,
      max_interval,
      camera_interval,
    },
    max_move_percent: rng.between(1, 50),
    min_frame_time: if is_held { 1ms * rng.between(11, 10 * max_interval) } else { 0s },
  }

  var model = Model { pacer: Pacer(settings), settings, refreshes: Refreshes(settings) }
  longest_wait = rng.between(2, 15) * fastest_interval(settings)

  // A GPU that's kept busy seldom finishes a drawing before it has been handed the next.
  is_busy = each(false, true)
  has_camera = each(false, true)
  for _ in 0..1000 {
    now = model.now
    if has_camera and rng.below(8) == 0 {
      time = now + 500us * rng.between(-200, 200)
      model.pulse(time)
      model.pacer.pulse(time)
    }

    match Step.all[rng.below(Step.all.size)] {
      :wait => model.now += 1ms * rng.between(1, longest_wait)
      :start => {
        expected = model.try_start()
        expect model.pacer.try_start(now) == expected
      }
      :finish_simulation => if model.simulated_at.size < model.frames.size {
        model.finish_simulation()
        model.pacer.signal_simulated(model.simulated_at.size, now)
      }
      :begin_drawing => if model.pacer.begin_drawing() is not none {
        model.had_company.push(model.drawn_at.size < model.had_company.size)
      }
      :finish_drawing => if model.drawn_at.size < model.had_company.size {
        if is_busy and model.drawn_at.size + 1 == model.had_company.size and rng.below(4) > 0 {
          continue
        }

        model.finish_drawing()
        model.pacer.signal_drawn(model.drawn_at.size, now)
      }
      :refresh => {
        _ = model.refreshes.wake(now, model.pacer.interval())
        _ = model.pacer.refresh(now)
        expect model.pacer.next_refresh == model.refreshes.time_of(model.refreshes.due)
      }
    }
  }

  expect model.pacer.displayed() >= 3
}

test "every start is planned as the slow model plans it" (seed: u32) {
  compare_with_model(seed, is_held: false)
}

test "every start at a held rate is planned as the slow model plans it" (seed: u32) {
  compare_with_model(seed, is_held: true)
}
