// A frame that's heavier than the rest, and that may come again.

import framepace { Mode, RateRules, Settings }
import random
import ./rehearsal { Gpu, Rehearsal, Work, work }
import ./scenes { after_a_minute, held_to }

fn light_unless(is_heavier: Bool, heavier: Work) -> Work {
  if is_heavier { heavier } else { work(2ms, 3ms) }
}

test "a slightly heavier frame that keeps coming is allowed for, in either stage" {
  (settings, one_in, heavier) = each(
    (Settings {}, 60, work(2ms, 5ms)),
    (Settings {}, 31, work(2ms, 5ms)),
    (Settings {}, 60, work(4ms, 3ms)),
    (held_to(2), 50, work(2ms, 5ms)),
  )

  stage = after_a_minute(settings, frame => light_unless(frame.number % one_in == 0, heavier))
  expect stage.missed_at.size <= 2 and stage.shown.last()?.delay() == 8ms
}

test "a lone heavier frame costs one refresh, and is then forgiven" {
  stage = after_a_minute(Settings {}, frame => light_unless(frame.number == 600, work(2ms, 5ms)))
  expect stage.missed_at.size == 1 and stage.pacer.displayed() > 3000
  expect stage.shown.all(shown => shown.frame.number < 602 or shown.delay() == 6ms)
}

test "a frame that's too slow for the rate is forgiven each time that it comes" {
  too_slow = each(work(2ms, 18ms), work(18ms, 3ms))
  stage = after_a_minute(Settings {}, frame => light_unless(frame.number % 60 == 0, too_slow))
  expect stage.intervals == [1]
  later = stage.shown.filter(shown => shown.frame.number > 60 and shown.frame.number % 60 > 2)
  expect later.size > 3000 and later.all(shown => shown.delay() == 6ms)
}

test "heavier frames that are further apart each miss, unless the history or the margin is longer" {
  (settings, misses) =
    each((Settings {}, 58), (Settings { history: 61 }, 2), (Settings { margin: 2ms }, 0))
  stage = after_a_minute(settings, frame => light_unless(frame.number % 61 == 0, work(2ms, 5ms)))
  expect stage.missed_at.size == misses
}

test "a heavier frame that fits is on time from its third coming, at any gaps within the history" (
  seed: u32,
) {
  var rng = random.new(seed)
  settings = Settings {
    period: 10ms,
    buffers: rng.between(3, 5),
    mode: each(Mode.all),
    history: rng.between(1, 30),
    rate: RateRules { max_interval: 1 },
  }

  usual = work(100us * rng.below(25), 100us * rng.between(1, 25))
  extra = 100us * rng.between(1, 40)
  heavier = each(work(usual.simulate + extra, usual.draw), work(usual.simulate, usual.draw + extra))
  var numbers: List<Int> = [rng.between(1, 40)]
  for at in 0..8 {
    numbers.push(numbers[at] + [settings.history, rng.between(1, settings.history)][rng.below(2)])
  }

  var stage = Rehearsal(settings)
  stage.gpu = Gpu.all[rng.below(Gpu.all.size)]
  stage.run(3500ms, frame => if numbers.has(frame.number) { heavier } else { usual })
  for number in numbers[2..] {
    expect stage.shown.any(
      shown => shown.frame.number == number and shown.at == shown.frame.show_at
    )
  }

  // Once it has stopped coming, it's forgotten.
  expect stage.shown.last()?.delay() == usual.simulate + usual.draw + 1ms
}
