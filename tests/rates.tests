import framepace { Extent, Mode, Pacer, RateRules, Settings }
import random
import ./rehearsal { Rehearsal, Work, work }
import ./scenes { every_10ms }

fn quick_to_recover(mode: Mode) -> Settings {
  Settings { ..every_10ms(mode), rate: RateRules { spare_frames_to_recover: 20 } }
}

// A stage that has just been forced down to half the rate.
fn at_half_rate(mode: Mode) -> Rehearsal {
  var stage = Rehearsal(quick_to_recover(mode))
  stage.run(500ms, _ => work(2ms, 14ms))
  expect stage.pacer.interval() == 2
  stage
}

test "a stall lowers the rate at exactly the configured miss" {
  misses_to_drop = each(1, 2, 3, 7)
  rate = RateRules { misses_to_drop }
  var stage = Rehearsal(Settings { ..every_10ms(each(Mode.all)), rate })
  stage.run(205ms, frame => work(1ms, if frame.show_at > 200ms { 1h } else { 1ms }))
  for misses in 0..misses_to_drop {
    expect stage.missed_at.size == misses and stage.pacer.interval() == 1
    stage.run(10ms, _ => work(1ms, 1h))
  }

  expect stage.missed_at.size == misses_to_drop and stage.pacer.interval() == 2
}

test "misses that are far apart never lower the rate" {
  var stage = Rehearsal(quick_to_recover(each(Mode.all)))
  stage.run(2s, frame => work(2ms, if frame.number % 20 == 0 { 12ms } else { 3ms }))
  expect stage.missed_at.size == 9 and stage.pacer.interval() == 1
}

test "every third drawing being too slow halves the rate, unless queueing hides it" {
  (mode, misses, interval) = each((Mode.newest_only, 3, 2), (Mode.queued, 2, 1))
  var stage = Rehearsal(Settings { mode })
  stage.run(1m, frame => work(2ms, if frame.number % 3 == 0 { 30ms } else { 8ms }))
  expect stage.missed_at.size == misses and stage.pacer.interval() == interval
}

fn after_alternating_drawings(rate: RateRules) -> Rehearsal {
  var stage = Rehearsal(Settings { buffers: 2, mode: each(Mode.all), rate })
  stage.run(1m, frame => work(2ms, if frame.number % 2 == 0 { 25ms } else { 3ms }))
  stage
}

test "every other drawing being too slow halves the rate" {
  stage = after_alternating_drawings(RateRules {})
  expect stage.missed_at.size == 3 and stage.pacer.interval() == 2
}

test "every other drawing being too slow keeps the rate, if one good frame ends a run" {
  stage = after_alternating_drawings(RateRules { good_frames_to_end_run: 1 })
  expect (stage.missed_at.size, stage.shown.size, stage.pacer.interval()) == (1200, 2398, 1)
}

fn after_slow_drawings(one_in: Int) -> Rehearsal {
  var stage = Rehearsal(Settings { period: 10ms, buffers: 2, mode: each(Mode.all) })
  stage.run(10s, frame => work(2ms, if frame.number % one_in == 0 { 12ms } else { 3ms }))
  stage
}

test "misses with five fitting frames between them are a run" {
  stage = after_slow_drawings(one_in: 6)
  expect stage.missed_at == [70ms, 140ms, 210ms] and stage.pacer.interval() == 2

  // The new rate begins after the next due refresh.
  expect stage.shown_since(190ms).map(shown => shown.at).first_items(4)
    == [190ms, 200ms, 220ms, 240ms]
}

test "misses with six fitting frames between them aren't a run" {
  stage = after_slow_drawings(one_in: 7)
  expect stage.missed_at == List.filled_by(124, at => 80ms * (at + 1))
  expect stage.shown.size + stage.missed_at.size == 998 and stage.pacer.interval() == 1
}

test "three misses that are 25 s apart don't halve the rate of work that only just fits" {
  var stage = Rehearsal(Settings { buffers: 2, mode: each(Mode.all) })
  stage.run(80s, frame => work(6ms, if frame.number % 1500 == 0 { 12ms } else { 10ms }))
  expect stage.missed_at.size == 3 and stage.pacer.interval() == 1
}

test "work that fills every refresh keeps its rate through lone misses, with any margin" (
  seed: u32,
) {
  var rng = random.new(seed)
  buffers = each(2, 3, 5)
  simulate = 100us * rng.below(100)
  draw = 100us * rng.below(100)
  load = work(simulate, if buffers == 2 { min(draw, 10ms - simulate) } else { draw })
  margin = 500us * rng.below(each(4, 100))
  var stage = Rehearsal(Settings { ..quick_to_recover(each(Mode.all)), buffers, margin })
  for _ in 0..5 {
    stage.run(500ms, _ => load)
    stage.display_wakes_at = stage.pacer.next_refresh + 10ms
  }

  expect stage.missed_at.size >= 4 and stage.pacer.interval() == 1
  expect stage.shown.size + stage.missed_at.size == 248
}

// The margin is what allows for a late display, so this work really is too slow.
test "work that a late display leaves no time for lowers the rate" {
  buffers = each(2, 3)
  var stage = Rehearsal(Settings { ..quick_to_recover(each(Mode.all)), buffers })
  load = if buffers == 2 { work(4800us, 5ms) } else { work(9900us, 9900us) }
  while stage.now < 2s {
    stage.display_wakes_at = stage.pacer.next_refresh + 500us
    stage.run(stage.display_wakes_at - stage.now + 1us, _ => load)
  }

  expect stage.pacer.interval() == 2 and stage.missed_at.size == 3
}

type Millis = u8 where 1 <= it <= 19

test "steady work settles at the fastest rate that it fits" (simulate: Millis, draw: Millis) {
  buffers = each(2, 3, 4)
  load = work(1ms * simulate, 1ms * draw)
  var stage = Rehearsal(Settings { ..quick_to_recover(each(Mode.all)), buffers, margin: 0s })
  stage.run(2s, _ => load)

  slowest_stage = Int(max(simulate, draw)).ceil_div(10)
  interval = max(slowest_stage, Int(simulate + draw).ceil_div(10 * (buffers - 1)))
  expect stage.pacer.interval() == interval
  expect stage.missed_at.all(at => at < 1s)
  expect stage.shown_since(1s).all(shown => shown.delay() == load.simulate + load.draw)
}

test "work that's too slow even for the slowest rate still isn't left to go stale" {
  var stage = Rehearsal(Settings { ..quick_to_recover(each(Mode.all)), buffers: 6 })
  stage.run(3s, _ => work(2ms, 70ms))
  expect stage.pacer.interval() == 4
  expect stage.shown_since(2s).size >= 12
  expect stage.shown_since(2s).all(shown => shown.delay() == 73ms)
}

test "the rate recovers only after the whole run with time to spare, and without a miss" {
  var stage = at_half_rate(each(Mode.all))
  light = each(work(1ms, 2ms), work(7ms, 8ms))
  (start, misses) = (stage.now, stage.missed_at.size)
  while stage.pacer.interval() == 2 and stage.now < 2s { stage.run(10ms, _ => light) }

  // The heavy frames have to leave the history of 8 before the run of 20 begins.
  expect 20 <= stage.shown.count(shown => shown.frame.started_at >= start) <= 28
  stage.run(1s, _ => light)
  expect stage.pacer.interval() == 1 and stage.missed_at.size == misses
}

test "recovering with frames started far ahead doesn't drop the rate again" {
  rate = RateRules { misses_to_drop: 1 }
  var stage = Rehearsal(Settings { buffers: 7, margin: 60ms, mode: each(Mode.all), rate })
  stage.run(2s, _ => work(4ms, 25ms))
  expect stage.pacer.interval() > 1
  stage.run(20s, _ => work(4ms, 8ms))
  expect stage.missed_at.count(at => at > 2s) == 0 and stage.pacer.interval() == 1
}

test "light work gets back the full rate without a missed refresh or a late frame" (seed: u32) {
  var rng = random.new(seed)
  margin = 500us * rng.below(each(20, 300))
  light = work(100us * rng.between(1, 85), 100us * rng.between(1, 85))
  total = light.simulate + light.draw + margin
  var stage = Rehearsal(Settings {
    period: 10ms,
    buffers: total.round_up(8500us) / 8500us + rng.between(1, 3),
    mode: each(Mode.all),
    margin,
    history: rng.between(1, 10),
    rate: RateRules { misses_to_drop: rng.between(1, 3), spare_frames_to_recover: each(1, 2, 9) },
  })

  stage.run(2s, _ => work(2ms, 35ms))
  expect stage.pacer.interval() == 4
  stage.run(4s, _ => light)
  expect stage.missed_at.filter(at => at > 2s) == [] and stage.pacer.interval() == 1
  expect stage.shown_since(2s).all(shown => shown.at == shown.frame.show_at)
  expect stage.shown.last()?.delay() == total
}

test "work that would only just fit the faster rate doesn't bring it back" {
  var stage = at_half_rate(each(Mode.all))
  load = each(work(2ms, 8501us), work(8501us, 2ms), work(8001us, 8ms))
  stage.run(3s, _ => load)
  expect stage.pacer.interval() == 2
}

test "one heavier frame in each run keeps the rate down" {
  var stage = at_half_rate(each(Mode.all))
  stage.run(3s, frame => work(1ms, if frame.number % 20 == 0 { 9ms } else { 2ms }))
  expect stage.pacer.interval() == 2
}

test "a machine that was suspended for years drops one step, and carries on" {
  var stage = Rehearsal(quick_to_recover(each(Mode.all)))
  stage.run(101ms, _ => work(1ms, 1ms))
  var pacer = copy stage.pacer
  later = 24h * 3650
  expect pacer.refresh(later + 1ms) == :missed
  expect pacer.interval() == 2 and pacer.next_refresh == later + 10ms
  expect pacer.try_start(later + 1ms) is :go(frame) and frame.show_at == later + 10ms
}

// Lets the display sleep through this many due refreshes, and then show a frame that's waiting.
fn sleep_through(edit stage: Rehearsal, count: Int) {
  misses = stage.missed_at.size
  frame_time = stage.pacer.settings.period * stage.pacer.interval()
  stage.display_wakes_at = stage.pacer.next_refresh + frame_time * count
  stage.run(stage.display_wakes_at - stage.now + 1us, _ => work(1ms, 1ms))
  expect stage.missed_at.size == misses + count and stage.shown.last()?.at == stage.display_wakes_at
}

test "misses that are slept through lower the rate, even if one spare frame would restore it" {
  rate = RateRules { spare_frames_to_recover: each(1, 2) }
  var stage = Rehearsal(Settings { ..every_10ms(each(Mode.all)), rate })
  stage.run(101ms, _ => work(1ms, 1ms))
  for interval in [2, 3, 4, 4] {
    sleep_through(edit stage, 3)
    expect stage.pacer.interval() == interval
  }
}

test "the frame that's shown as the display wakes is the first toward ending the run" {
  var stage = Rehearsal(quick_to_recover(each(Mode.all)))
  stage.run(101ms, _ => work(1ms, 1ms))
  (between, interval) = each((5, 2), (6, 1))
  for _ in 0..3 {
    shown = stage.shown.size
    sleep_through(edit stage, 1)
    while stage.shown.size < shown + between { stage.run(10ms, _ => work(1ms, 1ms)) }
  }

  expect stage.missed_at.size == 3 and stage.pacer.interval() == interval
}

test "a display that's too slow for the rate lowers it, again after each recovery" {
  var stage = Rehearsal(Settings { mode: each(Mode.all) })
  var intervals: List<Int> = [1]
  while stage.now < 5s {
    shown = stage.shown.size
    stage.run(1ms, _ => work(2ms, 3ms))
    if stage.shown.size > shown { stage.display_wakes_at = stage.now + 25ms }
    if intervals.last() != stage.pacer.interval() { intervals.push(stage.pacer.interval()) }
  }

  expect intervals == [1, 2, 1, 2, 1, 2]
}

test "one miss that's slept through starts the run toward recovery again" {
  var stage = at_half_rate(each(Mode.all))
  stage.run(400ms, _ => work(1ms, 1ms))
  sleep_through(edit stage, 1)
  shown = stage.shown.size
  while stage.pacer.interval() == 2 and stage.now < 3s { stage.run(10ms, _ => work(1ms, 1ms)) }
  expect stage.shown.size == shown + 20
}

// The interval that `load` ends at, after heavier work has forced the rate down to a quarter.
fn interval_after_overload(settings: Settings, load: Work) -> Int {
  var stage = Rehearsal(settings)
  stage.run(1s, _ => work(2ms, 35ms))
  expect stage.pacer.interval() == 4
  stage.run(4s, _ => load)
  stage.pacer.interval()
}

test "each step of recovery is judged by the rate that it leads to, and the configured share" {
  (spare_percent, faster) = (each(0, 15, 50), each(1, 2, 3))
  settings = Settings { ..quick_to_recover(each(Mode.all)), spare_percent }
  limit = 100us * (100 - spare_percent) * faster
  is_drawing = each(true, false)
  for (time, interval) in [(limit, faster), (limit + 1us, faster + 1)] {
    load = if is_drawing { work(1ms, time) } else { work(time, 1ms) }
    expect interval_after_overload(settings, load) == interval
  }
}

test "the run toward recovery begins when the heavy frames are forgotten, in either stage" {
  heavy = each(work(14ms, 2ms), work(2ms, 14ms))
  var stage = Rehearsal(quick_to_recover(each(Mode.all)))
  stage.run(500ms, _ => heavy)
  expect stage.pacer.interval() == 2
  start = stage.now
  while stage.pacer.interval() == 2 and stage.now < 2s { stage.run(10ms, _ => work(1ms, 1ms)) }

  // A heavy frame could come again within the history of 8, so the eighth light one is the first of
  // the 20.
  expect stage.shown.count(shown => shown.frame.started_at >= start) == 7 + 20
}

test "the extra miss for a frame that newest-only display discards counts toward a drop" {
  mode = each(Mode.all)
  var stage = Rehearsal(Settings { period: 20ms, mode })
  var changed_at = List<Duration>()
  while stage.now < 10s {
    (start, interval) = (stage.now, stage.pacer.interval())
    stage.run(20ms, frame => work(15ms, if frame.number == 100 { 35ms } else { 10ms }))
    if stage.pacer.interval() != interval { changed_at.push(start) }
  }

  if mode == :queued {
    expect stage.missed_at == [2020ms, 2040ms] and stage.pacer.report.discarded == 0
    expect stage.intervals == [1]
  } else {
    expect stage.missed_at == [2020ms, 2040ms, 2080ms] and stage.pacer.report.discarded == 1
    expect stage.intervals == [1, 2, 1] and changed_at == [2080ms, 4460ms]
  }
}

test "a resize keeps the history, so the rate recovers only once the heavy frames are forgotten" {
  (mode, recovers_at) = each((Mode.newest_only, 14760ms), (Mode.queued, 14780ms))
  var stage = Rehearsal(Settings { period: 20ms, mode })
  stage.run(10s, _ => work(2ms, 25ms))
  stage.pacer.resize(Extent { width: 640, height: 360 })
  stage.run(recovers_at - stage.now, _ => work(2ms, 5ms))
  expect stage.intervals == [1, 2]
  stage.run(1us, _ => work(2ms, 5ms))
  expect stage.intervals == [1, 2, 1]
  stage.run(20s - stage.now, _ => work(2ms, 5ms))
  expect stage.missed_at.size == 3 and stage.missed_at.all(at => at <= 220ms)
  expect stage.shown.last()?.delay() == 8ms
}
