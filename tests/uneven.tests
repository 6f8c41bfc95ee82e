// Work whose frames differ, by turns or with a hitch among them, though they fit the rate.

import framepace { Mode, RateRules, Settings }
import random
import ./rehearsal { Gpu, Rehearsal, Work, work }
import ./scenes { after_a_minute, held_to, repeating }

test "light and heavy frames by turns don't cost a held take its pictures" {
  stage =
    after_a_minute(held_to(2), frame => repeating([work(10ms, 10ms), work(25ms, 25ms)], frame))
  expect stage.missed_at.size <= 3 and stage.missed_at.all(at => at <= 1s)
}

const two_frames: List<Work> = [work(15ms, 5ms), work(10ms, 15ms)]

const five_frames: List<Work> = [
  work(9ms, 3ms),
  work(10ms, 11ms),
  work(1ms, 3ms),
  work(16ms, 1ms),
  work(14ms, 16ms),
]

test "uneven work settles at a fixed rate, on any GPU" {
  settings = Settings { period: 20ms, rate: RateRules { max_interval: 1 } }
  pattern = each(two_frames, five_frames)
  stage = after_a_minute(settings, each(Gpu.all), frame => repeating(pattern, frame))
  expect stage.missed_at.count(at => at > 1s) == 0
}

test "one hitch among light and heavy frames costs one refresh" {
  stage = after_a_minute(Settings {}, frame => match frame.number {
    600 => work(15ms, 25ms)
    number if number % 20 == 10 => work(5ms, 5ms)
    else => work(15ms, 10ms)
  })

  expect stage.missed_at.size == 1 and stage.intervals == [1]
  expect stage.shown.last()?.delay() == 26ms
}

test "light and heavy frames by turns keep the full rate" {
  pattern = [work(5ms, 5ms), work(15ms, 10ms)]
  expect after_a_minute(Settings {}, frame => repeating(pattern, frame)).intervals == [1]
}

// Times are often round, since work that takes exactly a frame's time has the least room.
fn any_work_that_fits(edit rng: random.Rng, settings: Settings) -> Work {
  frame_time = settings.period * settings.rate.max_interval
  steps = [2, 10, 100][rng.below(3)]
  loop {
    (simulate, draw) = (rng.between(0, steps), rng.between(1, steps))
    load = work(frame_time * simulate / steps, frame_time * draw / steps)
    if load.simulate + load.draw + settings.margin <= frame_time * (settings.buffers - 1) {
      return load
    }
  }
}

test "whatever came before, work that repeats and fits ends with every picture on time" (
  seed: u32,
) {
  var rng = random.new(seed)
  (interval, length) = (rng.between(1, 2), rng.between(1, 8))
  settings = Settings {
    period: 10ms,
    buffers: each(2, 3, rng.between(4, 6)),
    mode: each(Mode.all),
    margin: 500us * rng.below(5),
    history: length + rng.below(2) * rng.below(15),
    rate: RateRules { max_interval: interval },
    min_frame_time: 10ms * interval,
  }

  var stage = Rehearsal(settings)
  stage.gpu = each(Gpu.all)
  stage.run(200ms * rng.below(2), _ => work(1ms * rng.below(30), 1ms * rng.below(30)))
  pattern = List.filled_by(length, _ => any_work_that_fits(edit rng, settings))
  stage.run(3s, frame => repeating(pattern, frame))
  expect stage.missed_at.filter(at => at >= 2s) == [] and stage.shown_since(2s).size >= 50
  expect stage.shown_since(2s).all(shown => shown.at == shown.frame.show_at)
}
