// Work whose frames differ, by turns or after a hitch or a cut, though they fit the rate.

import framepace { Frame, Mode, RateRules, Settings }
import random
import ./rehearsal { Gpu, Rehearsal, Work, work }
import ./scenes { after_a_minute, filmed_at_25_fps, held_to }

// The pattern begins with frame 1.
fn repeating(pattern: [Work], frame: Frame) -> Work { pattern[(frame.number - 1) % pattern.size] }

fn light_until(cut: Duration, then: Work, frame: Frame) -> Work {
  if frame.started_at < cut { work(2ms, 3ms) } else { then }
}

test "light and heavy frames by turns don't cost a held take its pictures" {
  stage =
    after_a_minute(held_to(2), frame => repeating([work(10ms, 10ms), work(25ms, 25ms)], frame))
  expect stage.missed_at.size <= 3 and stage.missed_at.all(at => at <= 1s)
}

test "a held take settles after a cut to a heavier scene" {
  stage = after_a_minute(held_to(2), frame => light_until(10s, work(25ms, 25ms), frame))
  expect stage.missed_at.size <= 3 and stage.shown.last()?.delay() == 51ms
}

const two_frames: List<Work> = [work(15ms, 5ms), work(10ms, 15ms)]

const five_frames: List<Work> = [
  work(9ms, 3ms),
  work(10ms, 11ms),
  work(1ms, 3ms),
  work(16ms, 1ms),
  work(14ms, 16ms),
]

test "uneven work settles at a fixed rate, on any GPU" {
  settings = Settings { period: 20ms, rate: RateRules { max_interval: 1 } }
  pattern = each(two_frames, five_frames)
  stage = after_a_minute(settings, each(Gpu.all), frame => repeating(pattern, frame))
  expect stage.missed_at.count(at => at > 1s) == 0
}

test "one hitch among light and heavy frames costs one refresh" {
  stage = after_a_minute(Settings {}, frame => match frame.number {
    600 => work(15ms, 25ms)
    number if number % 20 == 10 => work(5ms, 5ms)
    else => work(15ms, 10ms)
  })

  expect stage.missed_at.size == 1 and stage.intervals == [1]
  expect stage.shown.last()?.delay() == 26ms
}

test "light and heavy frames by turns keep the full rate" {
  pattern = [work(5ms, 5ms), work(15ms, 10ms)]
  expect after_a_minute(Settings {}, frame => repeating(pattern, frame)).intervals == [1]
}

test "a cut to a heavier scene that fits keeps the full rate" {
  stage = after_a_minute(Settings {}, frame => light_until(5s, work(9ms, 15ms), frame))
  expect stage.intervals == [1] and stage.shown.last()?.delay() == 25ms
}

test "a cut to a scene that fits half the rate drops just one step" {
  settings = Settings { rate: RateRules { camera_interval: 2 } }
  stage = after_a_minute(settings, frame => light_until(5s, work(6ms, 29ms), frame))
  expect stage.intervals == [1, 2]
}

test "steady drawings that overlap end at the rate that they fit" {
  stage = after_a_minute(filmed_at_25_fps, :overlapping, _ => work(6ms, 36ms))
  expect stage.intervals == [1, 2] and stage.shown.last()?.delay() == 43ms
  expect after_a_minute(Settings {}, :overlapping, _ => work(6ms, 45ms)).intervals == [1, 2, 3]
}

// The second heavy drawing overlaps the first, and counts as 32 ms.
test "a cut to drawings that look quicker than they are drops just one step" {
  stage = after_a_minute(
    filmed_at_25_fps,
    :overlapping,
    frame => light_until(3s, work(32ms, 36ms), frame),
  )
  expect stage.intervals == [1, 2] and stage.shown.last()?.delay() == 69ms
}

// The slowest drawing overlaps the one before it after each miss, and is drawn alone otherwise.
test "a heavier drawing that's hidden every other time is allowed for, with a short history" {
  (period, margin, history, pattern) = each(
    (20ms, 1ms, 3, [work(17600us, 10400us), work(16ms, 16ms), work(12ms, 20ms)].list()),
    (
      20ms,
      0s,
      4,
      [work(7ms, 9ms), work(12ms, 16ms), work(7360us, 18300us), work(13600us, 15400us)].list(),
    ),
    (
      10ms,
      0s,
      5,
      [work(8170us, 6630us), work(6680us, 2990us), work(8ms, 8ms), work(5ms, 10ms)].list(),
    ),
  )

  stage = after_a_minute(
    Settings { period, margin, history, rate: RateRules { max_interval: 1 } },
    :overlapping,
    frame => repeating(pattern, frame),
  )

  expect stage.missed_at.count(at => at > 1s) == 0
}

// Times are often round, since work that takes exactly a frame's time has the least room.
fn any_work_that_fits(edit rng: random.Rng, settings: Settings) -> Work {
  frame_time = settings.period * settings.rate.max_interval
  steps = [2, 10, 100][rng.below(3)]
  loop {
    (simulate, draw) = (rng.between(0, steps), rng.between(1, steps))
    load = work(frame_time * simulate / steps, frame_time * draw / steps)
    if load.simulate + load.draw + settings.margin <= frame_time * (settings.buffers - 1) {
      return load
    }
  }
}

test "whatever came before, work that repeats and fits ends with every picture on time" (
  seed: u32,
) {
  var rng = random.new(seed)
  (interval, length) = (rng.between(1, 2), rng.between(1, 8))
  settings = Settings {
    period: 10ms,
    buffers: each(2, 3, rng.between(4, 6)),
    mode: each(Mode.all),
    margin: 500us * rng.below(5),
    history: length + rng.below(2) * rng.below(15),
    rate: RateRules { max_interval: interval },
    min_frame_time: 10ms * interval,
  }

  var stage = Rehearsal(settings)
  stage.gpu = each(Gpu.all)
  stage.run(200ms * rng.below(2), _ => work(1ms * rng.below(30), 1ms * rng.below(30)))
  pattern = List.filled_by(length, _ => any_work_that_fits(edit rng, settings))
  stage.run(3s, frame => repeating(pattern, frame))
  expect stage.missed_at.filter(at => at >= 2s) == [] and stage.shown_since(2s).size >= 50
  expect stage.shown_since(2s).all(shown => shown.at == shown.frame.show_at)
}

// Queued display may keep up a rate that the work doesn't fit, on a GPU that overlaps drawings.
test "steady work ends at a rate that it fits if queued display does, even after a cut" (
  seed: u32,
) {
  var rng = random.new(seed)
  settings = Settings {
    period: [16667us, 20ms][rng.below(2)],
    buffers: each(3, 4),
    rate: RateRules { camera_interval: rng.between(1, 2) },
  }

  (gpu, cut) = (each(Gpu.all), each(0s, 2s))
  load = work(1ms * rng.below(41), 1ms * rng.below(61))
  var intervals = List<Int>()
  for mode in [Mode.newest_only, Mode.queued] {
    var stage = Rehearsal(Settings { ..settings, mode })
    stage.gpu = gpu
    stage.run(cut + 4s, frame => light_until(cut, load, frame))
    intervals.push(stage.pacer.interval())
  }

  frame_time = settings.period * intervals[1]
  if max(load.simulate, load.draw) <= frame_time { expect intervals[0] <= intervals[1] }
}
