// Locking to a camera. Every rehearsal also compares each refresh with a slow model of the moves.

import framepace { Mode, MovePercent, Pacer, RateRules, Settings }
import random
import ./rehearsal { Gpu, Pulse, Rehearsal, Work, work }
import ./scenes { filmed_at_25_fps, in_each_mode }

fn after_pulses(times: [Duration]) -> Rehearsal {
  var stage = Rehearsal(Settings { period: 10ms, mode: each(Mode.all) })
  for time in times { stage.pulse_at(time) }
  stage.run(200ms, _ => work(2ms, 3ms))
  expect stage.missed_at == [] and stage.shown_since(110ms).all(shown => shown.delay() == 6ms)
  stage
}

fn pictures_since(stage: Rehearsal, time: Duration) -> List<Duration> {
  stage.shown_since(time).map(shown => shown.at)
}

fn gaps(times: [Duration]) -> List<Duration> {
  List.filled_by(times.size - 1, at => times[at + 1] - times[at])
}

test "a pulse moves the refreshes by its error, up to the largest move, and halfway is late" {
  (pulse, move) = each((102ms, 300us), (105ms, 300us), (100100us, 100us))
  expect pictures_since(after_pulses([pulse]), 110ms)[..3] == [110ms, 120ms + move, 130ms + move]
}

test "a refresh that the simulation is waiting for doesn't move" {
  expect pictures_since(after_pulses([107ms]), 110ms)[..4] == [110ms, 120ms, 129700us, 139700us]
}

test "one move waits at a time, and the report counts the pulses that moved nothing" {
  stage = after_pulses([107ms, 108ms, 112ms, 121ms])
  expect pictures_since(stage, 110ms)[..5] == [110ms, 120ms, 129700us, 140ms, 150ms]
  expect stage.pacer.report.pulses == 4 and stage.pacer.report.worst_pulse_error == 3ms
}

test "a move of zero doesn't wait" {
  expect pictures_since(after_pulses([100ms, 102ms]), 110ms)[..3] == [110ms, 120300us, 130300us]
}

test "the wall locks to a camera at 59.94 fps, and carries on when the pulses stop" {
  var stage = Rehearsal(Settings { mode: each(Mode.all) })
  for frame in 0..3597 { stage.pulse_at(5ms + 1001s * frame / 60_000) }
  stage.run(1s, _ => work(2ms, 3ms))
  unlocked = stage.pulse_errors.size
  stage.run(61s, _ => work(2ms, 3ms))
  expect stage.missed_at == [] and stage.shown_since(1s).all(shown => shown.delay() == 6ms)
  expect stage.pulse_errors[unlocked..].all(error => error.abs() <= 100us)
  expect gaps(pictures_since(stage, 60100ms)).all(gap => gap == 16667us)
}

// Moves are two pictures apart here, which is 40 refreshes, and each is of 125 us at most.
test "a fast wall at a slow rate locks only if its period is within a few microseconds" {
  (period, locks) = each((4167us, false), (4171us, true))
  rate = RateRules { camera_interval: 10, max_interval: 20 }
  var stage = Rehearsal(in_each_mode(Settings { period, rate, min_frame_time: period * 20 }))
  for frame in 0..1438 { stage.pulse_at(5ms + 1001s * frame / 24_000) }
  stage.run(1m, _ => work(2ms, 81340us))
  expect stage.pulse_errors.size == 1438
  expect stage.pulse_errors[480..].all(error => (error.abs() <= 100us) == locks)
}

test "a pulse on a refresh between two shutters pulls the wall a whole refresh, gradually" {
  var stage = Rehearsal(in_each_mode(filmed_at_25_fps))

  // A pulse that ties with a refresh may be given on either side of it.
  early = each(0s, 1us)
  for frame in 0..100 {
    time = 20ms + 40ms * frame
    stage.pulses.push_back(Pulse { time, given_at: time - early })
  }

  stage.run(4s, _ => work(2ms, 3ms))
  expect stage.pulse_errors[0] == 20ms and stage.pulse_errors[50..] == List.filled(50, 0s)
  expect gaps(pictures_since(stage, 0s)).all(gap => 20ms <= gap <= 20600us)
  expect stage.missed_at == []
}

test "a pulse may be long past or far ahead, and doesn't advance the clock" {
  var pacer = Pacer(Settings { period: 10ms })
  pacer.pulse(24h * each(-3650, 0, 3650) - 200us)
  expect pacer.refresh(0s) == :not_due and pacer.refresh(10ms) == :blank
  expect pacer.next_refresh == 19800us
}

test "the largest move is rounded down to a microsecond" {
  (period, max_move_percent, move) = each((16667us, 3, 500us), (16667us, 50, 8333us), (33us, 3, 0s))
  var pacer = Pacer(Settings { period, max_move_percent })
  pacer.pulse(period / 2)
  expect pacer.refresh(period) == :blank and pacer.next_refresh == period * 2 + move
}

test "a largest move outside 1 to 50 percent is refused" {
  percent = each(0, 1, 50, 51)
  expect (MovePercent.of(percent) is none) == (percent is 0 | 51)
}

// Pulses come at any moment. They pull as hard as they can, earlier at -1 and later at 1, and
// either way at 0.
fn pester(edit stage: Rehearsal, edit rng: random.Rng, pull: Int, time: Duration, load: Work) {
  end = stage.now + time
  period = stage.pacer.settings.period
  while stage.now < end {
    pulse = if pull == 0 {
      1us * rng.between(-1_000_000, 1_000_000) + stage.now
    } else {
      shutter = stage.refreshes.due.round_up(stage.pacer.settings.rate.camera_interval)
      stage.pacer.next_refresh
        + period * (shutter - stage.refreshes.due)
        + (period / 2 - 1us) * pull
    }

    stage.pulses.push_back(Pulse { time: pulse, given_at: stage.now })
    stage.run(100us * rng.between(1, 100), _ => load)
  }
}

test "steady work that fits the shortest gap misses nothing, and keeps its delay" (seed: u32) {
  var rng = random.new(seed)
  max_move_percent = each(3, 50, rng.between(1, 50))
  shortest = 100 - max_move_percent
  load = work(
    100us * min(rng.below(shortest + 20), shortest),
    100us * min(rng.below(shortest + 20), shortest),
  )
  margin = 500us * rng.below(8)
  total = load.simulate + load.draw + margin
  var stage = Rehearsal(Settings {
    period: 10ms,
    buffers: max(total.round_up(100us * shortest) / (100us * shortest) + rng.between(1, 2), 2),
    mode: each(Mode.all),
    margin,
    history: rng.between(1, 10),
    rate: RateRules { camera_interval: [1, 2, 4][rng.below(3)] },
    max_move_percent,
  })

  stage.gpu = Gpu.all[rng.below(Gpu.all.size)]
  pester(edit stage, edit rng, pull: each(-1, 0, 1), time: 500ms, load)
  expect stage.missed_at == [] and stage.shown.size >= 30
  expect stage.shown.all(shown => shown.at == shown.frame.show_at)
  expect stage.shown_since(150ms).all(shown => shown.delay() <= total)
  expect gaps(pictures_since(stage, 0s)).all(gap => (gap - 10ms).abs() <= 100us * max_move_percent)
}

test "pulses cost no refresh at a held rate, from the first picture on" (seed: u32) {
  var rng = random.new(seed)
  (camera_interval, interval) = each((1, 3), (2, 2), (4, 2), (2, 4))
  max_move_percent = rng.between(1, 50)
  shortest = 100us * (100 - max_move_percent) * interval
  load = work(shortest * rng.between(0, 100) / 100, shortest * rng.between(0, 100) / 100)
  total = load.simulate + load.draw + 1ms
  var stage = Rehearsal(Settings {
    period: 10ms,
    buffers: total.round_up(shortest) / shortest + 1,
    mode: each(Mode.all),
    history: rng.between(1, 10),
    rate: RateRules { camera_interval },
    max_move_percent,
    min_frame_time: 10ms * interval,
  })

  pester(edit stage, edit rng, pull: each(-1, 0, 1), time: 1s, load)
  expect stage.missed_at == [] and stage.intervals == [interval] and stage.shown.size >= 20
  expect stage.shown.all(shown => shown.at == shown.frame.show_at)

  // Until the first frame has been drawn, starts are planned by a guess.
  measured_at = load.simulate + load.draw
  expect stage.shown.all(shown => shown.frame.started_at <= measured_at or shown.delay() <= total)
}

test "pulses cost no refresh at the slowest rate, or while it recovers" (seed: u32) {
  var rng = random.new(seed)
  (camera_interval, max_interval) = each((1, 3), (2, 4), (6, 6))
  (max_move_percent, margin) = (rng.between(1, 50), 500us * rng.below(3))
  shortest = 100us * (100 - max_move_percent)
  var stage = Rehearsal(Settings {
    period: 10ms,
    mode: each(Mode.all),
    margin,
    history: rng.between(1, 6),
    rate: RateRules { spare_frames_to_recover: rng.between(1, 4), max_interval, camera_interval },
    max_move_percent,
    spare_percent: max_move_percent,
  })

  heavy = work(1ms, shortest * max_interval)
  stage.run(1500ms, _ => work(1ms, 10ms * max_interval - 1ms))

  // That work wouldn't fit the shorter gaps, so it has to be forgotten before the pulses begin.
  stage.run(500ms, _ => heavy)
  expect stage.pacer.interval() == max_interval
  light = work(shortest * rng.between(0, 80) / 100, shortest * rng.between(0, 100) / 100)
  pull = each(-1, 0, 1)
  pester(edit stage, edit rng, pull, 1s, heavy)
  pester(edit stage, edit rng, pull, 2s, light)
  expect stage.missed_at.filter(at => at > 2s) == [] and stage.pacer.interval() == 1
  expect stage.shown_since(2s).all(shown => shown.at == shown.frame.show_at)
  expect stage.shown_since(4800ms)
    .all(shown => shown.delay() <= light.simulate + light.draw + margin)
}
