import framepace { Extent, Mode, Pacer, RateRules, Settings }
import random
import ./rehearsal { Gpu, Rehearsal, work }
import ./scenes { Trouble, cause_trouble, every_10ms }

// Tenths of a millisecond, up to one period.
type Tenths = u8 where it <= 100

test "steady work that fits misses nothing, and trails by just its time and the margin" (
  simulate: Tenths,
  draw: Tenths,
) {
  load = work(100us * simulate, 100us * draw)
  total = load.simulate + load.draw + 1ms
  buffers = total.round_up(10ms) / 10ms + each(1, 4)
  var stage = Rehearsal(Settings { ..every_10ms(each(Mode.all)), buffers })
  stage.run(400ms, _ => load)
  expect stage.missed_at == []
  settled = stage.shown_since(100ms)
  expect settled.size == 30
  expect settled.all(shown => shown.at == shown.frame.show_at and shown.delay() <= total)

  // A simulation that's hardly ever idle can't get ahead by the whole margin.
  if load.simulate <= 9ms { expect settled.all(shown => shown.delay() == total) }
}

test "the first frames are aimed far enough ahead for work that hasn't been measured" {
  var stage = Rehearsal(every_10ms(:newest_only))
  stage.run(100ms, _ => work(7200us, 5700us))
  expect stage.missed_at == [] and stage.shown[0].at == 20ms
}

test "the first frame is meant for the second refresh only if it's asked for at time 0" {
  settings = Settings { period: 10ms, mode: each(Mode.all) }
  var prompt = Pacer(settings), late = Pacer(settings)
  expect prompt.try_start(0s) is :go(frame) and (frame.started_at, frame.show_at) == (0s, 20ms)
  expect late.try_start(1us) == :wait_until(9ms)
  expect late.try_start(9ms) is :go(frame) and (frame.started_at, frame.show_at) == (9ms, 30ms)
}

test "a first frame that loads the scene doesn't hold up the second" {
  var stage = Rehearsal(Settings { mode: each(Mode.all) })
  stage.run(5s, frame => work(if frame.number == 1 { 2s } else { 2ms }, 3ms))
  expect stage.missed_at.size == 0 and stage.pacer.interval() == 1
  expect stage.shown.last()?.delay() == 6ms
}

test "two slow first frames don't hold up the third" {
  var stage = Rehearsal(Settings { mode: each(Mode.all) })
  stage.run(10s, frame => work(if frame.number <= 2 { 2s } else { 2ms }, 3ms))
  expect stage.missed_at.filter(at => at > 4010ms) == []
  expect stage.shown.any(shown => shown.frame.number == 3 and shown.at <= 4140ms)
}

test "allocating each buffer doesn't hold up the frames that follow" {
  (buffers, allocated_by) = each((3, 610ms), (5, 1020ms))
  var stage = Rehearsal(Settings { mode: each(Mode.all), buffers })
  stage.run(10s, frame => work(if frame.needs_allocation { 202ms } else { 2ms }, 3ms))
  expect stage.missed_at.filter(at => at > allocated_by) == []
}

test "a slow first drawing in each buffer doesn't hold up the frames that follow" {
  var stage = Rehearsal(Settings { mode: each(Mode.all) })
  stage.run(10s, frame => work(2ms, if frame.number <= 3 { 300ms } else { 3ms }))
  expect stage.missed_at.filter(at => at > 910ms) == []
}

test "one late frame costs one refresh, and then the delay is what it was" {
  mode = each(Mode.all)
  var stage = Rehearsal(every_10ms(mode))
  stage.run(400ms, frame => work(2ms, if frame.number == 20 { 6ms } else { 3ms }))
  expect stage.missed_at == [210ms]
  expect stage.shown.any(shown => shown.frame.number == 20) == (mode == :queued)
  expect stage.shown_since(240ms).all(shown => shown.delay() == 6ms)
}

test "once a stall is over, the picture doesn't freeze again" (seed: u32) {
  var rng = random.new(seed)
  var stage = Rehearsal(Settings {
    period: 10ms,
    buffers: rng.between(2, 6),
    mode: each(Mode.all),
    history: each(1, 2, 60),
    rate: RateRules { max_interval: 1 },
  })

  stage.gpu = Gpu.all[rng.below(Gpu.all.size)]
  (stalled, stall) = (each(1, 2, rng.between(3, 12)), 1ms * rng.between(10, 900))
  usual = work(100us * rng.below(45), 100us * rng.below(45))
  slow = each(work(stall, usual.draw), work(usual.simulate, stall))
  stage.run(stall * 2 + 400ms, frame => if frame.number == stalled { slow } else { usual })
  expect stage.pacer.displayed() > stalled
  resumed = stage.shown.first_where(shown => shown.frame.number >= stalled)?.at else 0s

  // Stages that haven't been measured, or that overlap, may be misjudged by one refresh.
  expect stage.missed_at.all(at => at < resumed or not stage.missed_at.has(at + 10ms))
}

test "once a slow start of up to a frame for each buffer is over, the picture doesn't freeze" (
  seed: u32,
) {
  var rng = random.new(seed)
  buffers = rng.between(2, 6)
  var stage = Rehearsal(Settings {
    period: 10ms,
    buffers,
    mode: each(Mode.all),
    history: each(1, 2, rng.between(3, 8), 60),
    rate: RateRules { max_interval: rng.between(1, 4) },
  })

  // README.md gives the limit for slow drawings that are out together.
  (simulates_slowly, draws_slowly) = each((true, false), (false, true), (true, true))
  if not draws_slowly { stage.gpu = Gpu.all[rng.below(Gpu.all.size)] }
  usual = work(100us * rng.below(45), 100us * rng.below(45))
  slow = List.filled_by(
    rng.between(1, buffers),
    _ => work(
      if simulates_slowly { 1ms * rng.between(10, 400) } else { usual.simulate },
      if draws_slowly { 1ms * rng.between(10, 400) } else { usual.draw },
    ),
  )

  stage.run(800ms * (slow.size + 1), frame => slow.get(frame.number - 1) else usual)
  expect stage.pacer.displayed() > slow.size
  resumed = stage.shown.first_where(shown => shown.frame.number >= slow.size)?.at else 0s

  // A stage that hasn't been measured may be misjudged by one refresh, and so may one that
  // overlaps.
  expect stage.missed_at.count(at => at > resumed) <= 1 + Int(stage.gpu == :overlapping)
}

test "a backlog drains after a long hitch, however many buffers it filled" {
  full_rate = RateRules { max_interval: 1 }
  var stage = Rehearsal(Settings { ..every_10ms(each(Mode.all)), buffers: 8, rate: full_rate })
  stage.run(600ms, frame => work(2ms, if frame.number == 20 { 75ms } else { 3ms }))
  expect stage.shown_since(450ms).map(shown => shown.delay()) == List.filled(15, 6ms)
}

test "work starts sooner as soon as it gets heavier, and later once that's forgotten" {
  var stage = Rehearsal(every_10ms(each(Mode.all)))
  stage.run(200ms, _ => work(1ms, 2ms))
  stage.run(200ms, _ => work(1ms, 7ms))
  expect stage.missed_at == [210ms] and stage.shown.last()?.delay() == 9ms
  stage.run(200ms, _ => work(1ms, 2ms))
  expect stage.missed_at == [210ms] and stage.shown.last()?.delay() == 4ms
}

test "a thread that always wakes late is allowed for, even with no margin" {
  var stage = Rehearsal(Settings { ..every_10ms(each(Mode.all)), margin: 0s })
  stage.oversleep = 3ms
  stage.run(400ms, _ => work(500us, 500us))
  expect stage.shown_since(100ms).map(shown => shown.delay()) == List.filled(30, 1ms)
}

test "a frame that finishes between a refresh and a late call waits for the next one" {
  var pacer = Pacer(every_10ms(:newest_only))
  :go(frame) = pacer.try_start(0s) else panic("the first frame starts at once")
  expect pacer.try_start(1ms) == :wait_for_fence
  pacer.signal_simulated(frame.number, 1ms)
  expect pacer.begin_drawing() == frame
  pacer.signal_drawn(frame.number, 21ms)
  expect pacer.refresh(22ms) == :blank
  expect pacer.refresh(29ms) == :not_due
  expect pacer.refresh(31ms) is :shown(shown) and shown.at == 30ms and shown.frame == frame
}

test "a resize lets frames in flight finish, misses nothing, and allocates each buffer once" {
  var stage = Rehearsal(every_10ms(each(Mode.all)))
  small = Extent { width: 640, height: 360 }
  stage.run(108ms, _ => work(6ms, 7ms))
  stage.pacer.resize(small)
  stage.run(100ms, _ => work(6ms, 7ms))
  frames = stage.shown_since(108ms).map(shown => shown.frame)
  expect frames.map(frame => frame.extent.width).first_items(4) == [1920, 1920, 640, 640]
  expect frames.count(frame => frame.needs_allocation) == 3 and stage.missed_at == []
}

test "the rules hold, and pictures keep coming, under any load" (seed: u32) {
  var rng = random.new(seed)
  var stage = Rehearsal(Settings {
    period: 10ms,
    buffers: rng.between(2, 6),
    mode: each(Mode.all),
    margin: 1ms * rng.below(15),
    history: rng.between(1, 10),
    rate: RateRules {
      misses_to_drop: rng.between(1, 4),
      good_frames_to_end_run: rng.between(1, 8),
      spare_frames_to_recover: rng.between(1, 6),
      max_interval: rng.between(1, 4),
    },
  })

  stage.oversleep = 1ms * rng.below(4)
  stage.gpu = each(Gpu.all)
  one_spell = Trouble { spells: 1, spell_time: 400ms, longest_sleep: 80ms, longest_stage: 40ms }
  for _ in 0..4 {
    stage.pacer.resize(Extent { width: rng.between(1, 2), height: rng.between(1, 2) })
    start = stage.now
    cause_trouble(edit stage, edit rng, one_spell)
    expect not stage.shown_since(start).is_empty()
  }
}

const bad_start = Trouble {
  spells: 3,
  spell_time: 200ms,
  longest_sleep: 80ms,
  longest_stage: 60ms,
  has_late_starts: true,
}

// Whatever went wrong before, it mustn't leave the picture stale or stuttering for good.
test "after any trouble, light work gets back the full rate and its own delay" (seed: u32) {
  var rng = random.new(seed)
  margin = 500us * rng.below(5)
  var stage = Rehearsal(Settings {
    period: 10ms,
    buffers: rng.between(2, 8),
    mode: each(Mode.all),
    margin,
    history: rng.between(1, 10),
    rate: RateRules {
      misses_to_drop: rng.between(1, 4),
      good_frames_to_end_run: rng.between(1, 8),
      spare_frames_to_recover: rng.between(1, 6),
      max_interval: rng.between(1, 4),
    },
  })

  stage.gpu = each(Gpu.all)
  cause_trouble(edit stage, edit rng, bad_start)

  // With only two buffers, both stages and the margin have to fit in 85% of a period.
  most = if stage.pacer.settings.buffers == 2 { 32 } else { 74 }
  load = work(100us * rng.between(0, most), 100us * rng.between(0, most))
  stage.run(3s, _ => load)
  expect stage.pacer.interval() == 1 and stage.missed_at.all(at => at < 3s)
  expect stage.shown_since(3s).map(shown => shown.delay())
    == List.filled(60, load.simulate + load.draw + margin)
}

test "after any trouble, steady work that only just fits stops missing refreshes" (seed: u32) {
  var rng = random.new(seed)
  (margin, max_interval) = (500us * rng.below(30), rng.between(1, 3))
  load = work(100us * rng.below(100 * max_interval), 100us * rng.below(100 * max_interval))
  total = load.simulate + load.draw + margin
  slowest = 10ms * max_interval
  var stage = Rehearsal(Settings {
    period: 10ms,
    buffers: max(total.round_up(slowest) / slowest + rng.between(1, 2), 2),
    mode: each(Mode.all),
    margin,
    history: rng.between(1, 10),
    rate: RateRules { max_interval },
  })

  stage.gpu = each(Gpu.all)
  cause_trouble(edit stage, edit rng, bad_start)
  stage.run(12s, _ => load)
  expect stage.missed_at.filter(at => at >= 12s) == []
  expect stage.shown_since(12s).size >= 20
  expect stage.shown_since(12s).all(shown => shown.delay() <= total)
}
