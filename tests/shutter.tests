// The rates of a wall that has several refreshes in each of the camera's frames.

import framepace { Mode, Pacer, RateRules, Settings }
import random
import sim
import tasks
import ./rehearsal { Rehearsal, work }
import ./scenes { Trouble, cause_trouble, filmed_at_25_fps, in_each_mode }

fn after_drawing_slows(mode: Mode, from_frame: Int) -> Rehearsal {
  var stage = Rehearsal(Settings { ..filmed_at_25_fps, mode })
  stage.run(5s, frame => work(2ms, if frame.number >= from_frame { 25ms } else { 3ms }))
  stage
}

test "after a drop to half the rate, one picture stays longer to reach the shutter" {
  (mode, last_miss, pictures) = each(
    (Mode.newest_only, 1160ms, [1180ms, 1240ms, 1280ms]),
    (Mode.queued, 1120ms, [1140ms, 1200ms, 1240ms]),
  )

  stage = after_drawing_slows(mode, from_frame: 51)
  expect stage.missed_at == [1040ms, 1060ms, last_miss]
  times = stage.shown_since(last_miss).map(shown => shown.at)
  expect times[..3] == pictures and times[1..].all(at => at % 40ms == 0s)
}

test "half the rate lands on the shutter, whichever refresh it drops at" {
  stage = after_drawing_slows(each(Mode.all), from_frame: each(50, 51))
  expect stage.shown_since(2s).map(shown => shown.at) == List.filled_by(75, at => 2s + 40ms * at)
}

test "a display that wakes between shutters shows its picture, and gets back into step" {
  var stage = Rehearsal(in_each_mode(filmed_at_25_fps))
  stage.run(2001ms, _ => work(2ms, 25ms))
  expect stage.pacer.interval() == 2 and stage.pacer.next_refresh == 2040ms
  misses = stage.pacer.report.missed
  stage.display_wakes_at = 2101ms
  stage.run(101ms, _ => work(2ms, 25ms))
  expect stage.shown.last()?.at == 2100ms and stage.pacer.report.missed == misses + 2
  expect stage.pacer.next_refresh == 2160ms
}

// The rehearsal checks each due refresh on the way.
test "after any trouble, the camera films every picture for equally long" (seed: u32) {
  var rng = random.new(seed)
  (camera_interval, max_interval) = each((2, 4), (3, 6), (4, 4), (6, 12))
  var stage = Rehearsal(Settings {
    period: 10ms,
    buffers: rng.between(3, 5),
    mode: each(Mode.all),
    history: rng.between(1, 10),
    rate: RateRules {
      misses_to_drop: rng.between(1, 3),
      spare_frames_to_recover: rng.between(1, 4),
      max_interval,
      camera_interval,
    },
  })

  trouble = Trouble { spells: 4, spell_time: 300ms, longest_sleep: 120ms, longest_stage: 60ms }
  cause_trouble(edit stage, edit rng, trouble)
  load = work(1ms, 1ms * rng.below(40))
  stage.run(6s, _ => load)
  times = stage.shown_since(6s).map(shown => shown.at)
  (frame_time, camera_time) = (10ms * stage.pacer.interval(), 10ms * camera_interval)
  expect times.size >= 10 and times == List.filled_by(times.size, at => times[0] + frame_time * at)
  expect times.count(at => at % camera_time == 0s) >= 1200ms / max(frame_time, camera_time)
}

fn after_heavy_start(later_drawing: Duration) -> Rehearsal {
  var stage = Rehearsal(in_each_mode(filmed_at_25_fps))
  stage.run(30s, frame => work(2ms, if frame.started_at < 5s { 45ms } else { later_drawing }))
  stage
}

test "a third of the rate is skipped, and time to spare isn't judged against it" {
  expect after_heavy_start(36ms).intervals == [1, 2, 4]
}

test "a quarter of the rate recovers straight to half, and without a miss" {
  stage = after_heavy_start(30ms)
  expect stage.intervals == [1, 2, 4, 2] and stage.missed_at.all(at => at <= 1s)
}

test "the rate drops and recovers through the divisors of the camera's interval" {
  rate = RateRules { camera_interval: 6, max_interval: 6 }
  var stage = Rehearsal(Settings { period: 10ms, mode: each(Mode.all), rate })
  stage.run(40s, frame => work(2ms, if frame.started_at < 5s { 45ms } else { 3ms }))
  expect stage.intervals == [1, 2, 3, 6, 3, 2, 1] and stage.missed_at.all(at => at <= 1s)
}

test "a slowest interval that would film as judder is refused" {
  sim.allow_panics(1)
  (camera_interval, max_interval) = (6, each(1..=13))
  is_accepted = tasks.isolated(() => {
    _ = Pacer(Settings { rate: RateRules { camera_interval, max_interval } })
    true
  }) catch tasks.StopReport(_) {
    false
  }

  expect is_accepted == (max_interval is 1 | 2 | 3 | 6 | 12)
}
