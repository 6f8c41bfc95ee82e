// Steady work that follows a cut from a lighter scene.

import framepace { Mode, RateRules, Settings }
import random
import ./rehearsal { Gpu, Rehearsal, work }
import ./scenes { after_a_minute, held_to, light_until }

test "a held take settles after a cut to a heavier scene" {
  stage = after_a_minute(held_to(2), frame => light_until(10s, work(25ms, 25ms), frame))
  expect stage.missed_at.size <= 3 and stage.shown.last()?.delay() == 51ms
}

test "a cut to a heavier scene that fits keeps the full rate" {
  stage = after_a_minute(Settings {}, frame => light_until(5s, work(9ms, 15ms), frame))
  expect stage.intervals == [1] and stage.shown.last()?.delay() == 25ms
}

test "a cut to a scene that fits half the rate drops just one step" {
  settings = Settings { rate: RateRules { camera_interval: 2 } }
  stage = after_a_minute(settings, frame => light_until(5s, work(6ms, 29ms), frame))
  expect stage.intervals == [1, 2]
}

// Queued display may keep up a rate that the work doesn't fit, on a GPU that overlaps drawings.
test "steady work ends at a rate that it fits if queued display does, even after a cut" (
  seed: u32,
) {
  var rng = random.new(seed)
  settings = Settings {
    period: [16667us, 20ms][rng.below(2)],
    buffers: each(3, 4),
    rate: RateRules { camera_interval: rng.between(1, 2) },
  }

  (gpu, cut) = (each(Gpu.all), each(0s, 2s))
  load = work(1ms * rng.below(41), 1ms * rng.below(61))
  var intervals = List<Int>()
  for mode in [Mode.newest_only, Mode.queued] {
    var stage = Rehearsal(Settings { ..settings, mode })
    stage.gpu = gpu
    stage.run(cut + 4s, frame => light_until(cut, load, frame))
    intervals.push(stage.pacer.interval())
  }

  frame_time = settings.period * intervals[1]
  if max(load.simulate, load.draw) <= frame_time { expect intervals[0] <= intervals[1] }
}
