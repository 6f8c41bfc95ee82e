// Holding a slower rate with a shortest frame time. Every rehearsal also checks that its pictures
// are never closer together than that allows.

import framepace { Frame, Mode, Pacer, RateRules, Settings }
import random
import sim
import tasks
import ./rehearsal { Gpu, Rehearsal, Work, work }
import ./scenes { Trouble, after_a_minute, cause_trouble, filmed_at_25_fps, held_to, in_each_mode }

test "light work stays at half the rate, and trails by just its time and the margin" {
  var stage = Rehearsal(Settings { period: 20ms, mode: each(Mode.all), min_frame_time: 40ms })
  expect stage.pacer.interval() == 2
  stage.run(30s, _ => work(2ms, 3ms))
  times = stage.shown.map(shown => shown.at)
  expect stage.intervals == [2] and stage.missed_at == []
  expect times == List.filled_by(times.size, at => times[0] + 40ms * at) and times[0] % 40ms == 0s
  expect stage.shown_since(1s).map(shown => shown.delay()) == List.filled(725, 6ms)
}

test "the pacer begins at the fewest refreshes that last the shortest frame time" {
  (min_frame_time, interval, first_due) = each(
    (0s, 1, 16667us),
    (16667us, 1, 16667us),
    (16668us, 2, 33334us),
    (33334us, 2, 33334us),
    (33335us, 3, 50001us),
  )

  var pacer = Pacer(Settings { mode: each(Mode.all), min_frame_time })
  expect pacer.interval() == interval and pacer.next_refresh == first_due
  expect pacer.refresh(first_due - 1us) == :not_due and pacer.refresh(first_due) == :blank
}

test "a shortest frame time that would film as judder gets the next interval that doesn't" {
  (min_frame_time, interval) = each((30ms, 3), (35ms, 6), (50ms, 6), (60ms, 6), (61ms, 12))
  rate = RateRules { camera_interval: 6, max_interval: 18 }
  var stage = Rehearsal(Settings { period: 10ms, mode: each(Mode.all), rate, min_frame_time })
  expect stage.pacer.next_refresh == 10ms * interval
  stage.run(10s, _ => work(2ms, 3ms))
  expect stage.intervals == [interval] and stage.missed_at == []
  expect stage.shown.all(shown => shown.at % (10ms * interval) == 0s)
}

fn after_heavy_every_other_10s(min_frame_time: Duration) -> Rehearsal {
  settings = Settings { ..filmed_at_25_fps, min_frame_time }
  after_a_minute(
    settings,
    frame => work(2ms, if frame.started_at % 20s >= 10s { 25ms } else { 3ms }),
  )
}

test "a scene that's heavy in places keeps changing its rate, unless it's held" {
  free = after_heavy_every_other_10s(0s)
  expect free.intervals == [1, 2, 1, 2, 1, 2] and free.missed_at.size == 9
  held = after_heavy_every_other_10s(40ms)
  expect held.intervals == [2] and held.missed_at == [10040ms, 30040ms, 50040ms]
}

fn heavy_from_1s_to_5s(frame: Frame, drawing: Duration) -> Work {
  work(2ms, if 1s <= frame.started_at < 5s { drawing } else { 3ms })
}

test "the rate drops from the fastest interval, and recovers only as far as that" {
  var stage = Rehearsal(Settings { period: 10ms, mode: each(Mode.all), min_frame_time: 20ms })
  stage.run(40s, frame => heavy_from_1s_to_5s(frame, 35ms))
  expect stage.intervals == [2, 3, 4, 3, 2] and stage.missed_at.all(at => at <= 2s)
}

test "a held rate drops and recovers through the intervals that film evenly" {
  rate = RateRules { camera_interval: 6, max_interval: 6 }
  var stage = Rehearsal(Settings { period: 10ms, mode: each(Mode.all), rate, min_frame_time: 15ms })
  stage.run(40s, frame => heavy_from_1s_to_5s(frame, 45ms))
  expect stage.intervals == [2, 3, 6, 3, 2] and stage.missed_at.all(at => at <= 2s)
}

test "a held rate locks to the camera, even by gaps that are shorter than the shortest frame time" {
  var stage = Rehearsal(in_each_mode(Settings { ..filmed_at_25_fps, min_frame_time: 40ms }))
  for frame in 0..250 { stage.pulse_at(35ms + 40ms * frame) }
  stage.run(10s, _ => work(2ms, 3ms))
  times = stage.shown.map(shown => shown.at)
  expect stage.intervals == [2] and stage.missed_at == []
  for at in 1..times.size { expect 39400us <= times[at] - times[at - 1] <= 40ms }
  expect times.filter(at => at >= 2s) == List.filled_by(200, at => 2035ms + 40ms * at)
}

test "the rate never changes if the shortest frame time is as long as the slowest interval" {
  var stage = Rehearsal(Settings { period: 10ms, mode: each(Mode.all), min_frame_time: 40ms })
  stage.run(10s, frame => heavy_from_1s_to_5s(frame, 70ms))
  expect stage.intervals == [4] and stage.missed_at.size >= 3
}

test "work that's a little too slow for the slowest rate loses pictures, but they stay fresh" {
  report = after_a_minute(held_to(2), _ => work(2ms, 41ms)).pacer.report
  expect (report.shown, report.missed, report.last_delay) == (1000, 498, 44ms)
}

test "a shortest frame time that's negative, or longer than the slowest interval, is refused" {
  sim.allow_panics(1)
  (mode, min_frame_time) = (each(Mode.all), each(-1us, 0s, 40ms, 40001us, forever))
  is_accepted = tasks.isolated(() => {
    _ = Pacer(Settings { period: 10ms, mode, min_frame_time })
    true
  }) catch tasks.StopReport(_) {
    false
  }

  expect is_accepted == (min_frame_time == 0s or min_frame_time == 40ms)
}

test "the first frames are aimed far enough ahead for work that fills the held rate" {
  var stage = Rehearsal(Settings { period: 10ms, mode: each(Mode.all), min_frame_time: 20ms })
  stage.run(200ms, _ => work(19ms, 3ms))
  expect stage.missed_at == [] and stage.shown[0].at == 40ms
}

type Percent = u8 where it <= 100

test "steady work that fits a held rate misses nothing from the start, and keeps its delay" (
  simulate: Percent,
  draw: Percent,
) {
  frame_time = 10ms * each(2, 3, 4)
  load = work(frame_time * simulate / 100, frame_time * draw / 100)
  total = load.simulate + load.draw + 1ms
  var stage = Rehearsal(Settings {
    period: 10ms,
    buffers: total.round_up(frame_time) / frame_time + each(1, 4),
    mode: each(Mode.all),
    history: 8,
    min_frame_time: frame_time,
  })

  stage.run(frame_time * 30, _ => load)
  expect stage.missed_at == [] and stage.shown.size == 28
  expect stage.shown.all(shown => shown.at == shown.frame.show_at)

  // Until the first frame has been drawn, starts are planned by a guess.
  measured_at = load.simulate + load.draw
  expect stage.shown.all(shown => shown.frame.started_at <= measured_at or shown.delay() <= total)
}

// Random loads and pulses with a display that oversleeps, and then light work.
fn after_trouble(settings: Settings, seed: u32) -> Rehearsal {
  var rng = random.new(seed), stage = Rehearsal(settings)
  stage.gpu = Gpu.all[rng.below(Gpu.all.size)]
  cause_trouble(edit stage, edit rng, Trouble {
    spells: 6,
    spell_time: 300ms,
    longest_sleep: 150ms,
    longest_stage: 90ms,
    has_pulses: true,
  })

  stage.run(5s, _ => work(2ms, 3ms))
  stage
}

fn quick_to_change(seed: u32) -> Settings {
  var rng = random.new(seed)
  (camera_interval, max_interval) = each((1, 4), (2, 6), (6, 12))
  Settings {
    period: 10ms,
    buffers: rng.between(2, 5),
    mode: each(Mode.all),
    history: rng.between(1, 10),
    rate: RateRules {
      misses_to_drop: rng.between(1, 3),
      spare_frames_to_recover: rng.between(1, 4),
      max_interval,
      camera_interval,
    },
  }
}

test "after any trouble, light work gets back the held rate, and never a faster one" (
  seed: u32,
  share: Percent,
) {
  free = quick_to_change(seed)
  min_frame_time = free.period * free.rate.max_interval * share / 100
  stage = after_trouble(Settings { ..free, min_frame_time }, seed)
  expect stage.intervals.all(interval => 10ms * interval >= min_frame_time)
  expect stage.pacer.interval() == stage.intervals[0] and stage.missed_at.all(at => at < 6s)
  expect stage.shown_since(6s).size >= 6
  expect stage.shown_since(6s).all(shown => shown.delay() == 6ms)
}

test "a shortest frame time of one period or less changes nothing" (seed: u32) {
  settings = quick_to_change(seed)
  free = after_trouble(settings, seed)
  held = after_trouble(Settings { ..settings, min_frame_time: each(1us, 10ms) }, seed)
  expect held.shown == free.shown and held.missed_at == free.missed_at
  expect held.intervals == free.intervals and held.pacer.report == free.pacer.report
}
