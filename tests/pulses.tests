// Locking to a camera. Every rehearsal also compares each refresh with a slow model of the moves.

import framepace { Mode, MovePercent, Pacer, RateRules, Settings }
import ./rehearsal { Pulse, Rehearsal, work }

fn after_pulses(times: [Duration]) -> Rehearsal {
  var stage = Rehearsal(Settings { period: 10ms, mode: each(Mode.all) })
  for time in times { stage.pulse_at(time) }
  stage.run(200ms, _ => work(2ms, 3ms))
  expect stage.missed_at == [] and stage.shown_since(110ms).all(shown => shown.delay() == 6ms)
  stage
}

fn pictures_since(stage: Rehearsal, time: Duration) -> List<Duration> {
  stage.shown_since(time).map(shown => shown.at)
}

fn gaps(times: [Duration]) -> List<Duration> {
  List.filled_by(times.size - 1, at => times[at + 1] - times[at])
}

test "a pulse moves the refreshes by its error, up to the largest move, and halfway is late" {
  (pulse, move) = each((102ms, 300us), (105ms, 300us), (100100us, 100us))
  expect pictures_since(after_pulses([pulse]), 110ms)[..3] == [110ms, 120ms + move, 130ms + move]
}

test "a refresh that the simulation is waiting for doesn't move" {
  expect pictures_since(after_pulses([107ms]), 110ms)[..4] == [110ms, 120ms, 129700us, 139700us]
}

test "one move waits at a time, and the report counts the pulses that moved nothing" {
  stage = after_pulses([107ms, 108ms, 112ms, 121ms])
  expect pictures_since(stage, 110ms)[..5] == [110ms, 120ms, 129700us, 140ms, 150ms]
  expect stage.pacer.report.pulses == 4 and stage.pacer.report.worst_pulse_error == 3ms
}

test "a move of zero doesn't wait" {
  expect pictures_since(after_pulses([100ms, 102ms]), 110ms)[..3] == [110ms, 120300us, 130300us]
}

test "the wall locks to a camera at 59.94 fps, and carries on when the pulses stop" {
  var stage = Rehearsal(Settings { mode: each(Mode.all) })
  for frame in 0..3597 { stage.pulse_at(5ms + 1001s * frame / 60_000) }
  stage.run(1s, _ => work(2ms, 3ms))
  unlocked = stage.pulse_errors.size
  stage.run(61s, _ => work(2ms, 3ms))
  expect stage.missed_at == [] and stage.shown_since(1s).all(shown => shown.delay() == 6ms)
  expect stage.pulse_errors[unlocked..].all(error => error.abs() <= 100us)
  expect gaps(pictures_since(stage, 60100ms)).all(gap => gap == 16667us)
}

test "a pulse on a refresh between two shutters pulls the wall a whole refresh, gradually" {
  rate = RateRules { camera_interval: 2 }
  var stage = Rehearsal(Settings { period: 20ms, mode: each(Mode.all), rate })

  // A pulse that ties with a refresh may be given on either side of it.
  early = each(0s, 1us)
  for frame in 0..100 {
    time = 20ms + 40ms * frame
    stage.pulses.push_back(Pulse { time, given_at: time - early })
  }

  stage.run(4s, _ => work(2ms, 3ms))
  expect stage.pulse_errors[0] == 20ms and stage.pulse_errors[50..] == List.filled(50, 0s)
  expect gaps(pictures_since(stage, 0s)).all(gap => 20ms <= gap <= 20600us)
  expect stage.missed_at == []
}

test "a pulse may be long past or far ahead, and doesn't advance the clock" {
  var pacer = Pacer(Settings { period: 10ms })
  pacer.pulse(24h * each(-3650, 0, 3650) - 200us)
  expect pacer.refresh(0s) == :not_due and pacer.refresh(10ms) == :blank
  expect pacer.next_refresh == 19800us
}

test "the largest move is rounded down to a microsecond" {
  (period, max_move_percent, move) = each((16667us, 3, 500us), (16667us, 50, 8333us), (33us, 3, 0s))
  var pacer = Pacer(Settings { period, max_move_percent })
  pacer.pulse(period / 2)
  expect pacer.refresh(period) == :blank and pacer.next_refresh == period * 2 + move
}

test "a largest move outside 1 to 50 percent is refused" {
  percent = each(0, 1, 50, 51)
  expect (MovePercent.of(percent) is none) == (percent is 0 | 51)
}
