// The rates of a wall that has several refreshes in each of the camera's frames.

import framepace { Mode, Pacer, RateRules, Settings }
import sim
import tasks
import ./rehearsal { Rehearsal, work }

// A 50 Hz wall, filmed at 25 fps.
fn filmed_at_25_fps(mode: Mode) -> Rehearsal {
  Rehearsal(Settings { period: 20ms, mode, rate: RateRules { camera_interval: 2 } })
}

fn after_heavy_start(later_drawing: Duration) -> Rehearsal {
  var stage = filmed_at_25_fps(each(Mode.all))
  stage.run(30s, frame => work(2ms, if frame.started_at < 5s { 45ms } else { later_drawing }))
  stage
}

test "a third of the rate is skipped, and time to spare isn't judged against it" {
  expect after_heavy_start(36ms).intervals == [1, 2, 4]
}

test "a quarter of the rate recovers straight to half, and without a miss" {
  stage = after_heavy_start(30ms)
  expect stage.intervals == [1, 2, 4, 2] and stage.missed_at.all(at => at <= 1s)
}

test "the rate drops and recovers through the divisors of the camera's interval" {
  rate = RateRules { camera_interval: 6, max_interval: 6 }
  var stage = Rehearsal(Settings { period: 10ms, mode: each(Mode.all), rate })
  stage.run(40s, frame => work(2ms, if frame.started_at < 5s { 45ms } else { 3ms }))
  expect stage.intervals == [1, 2, 3, 6, 3, 2, 1] and stage.missed_at.all(at => at <= 1s)
}

test "a slowest interval that would film as judder is refused" {
  sim.allow_panics(1)
  (camera_interval, max_interval) = (6, each(1..=13))
  is_accepted = tasks.isolated(() => {
    _ = Pacer(Settings { rate: RateRules { camera_interval, max_interval } })
    true
  }) catch tasks.StopReport(_) {
    false
  }

  expect is_accepted == (max_interval is 1 | 2 | 3 | 6 | 12)
}
