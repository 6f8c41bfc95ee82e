// Every rehearsal also compares the report with its own records.

import framepace { Mode, Pacer, RateRules, Settings }
import ./rehearsal { Rehearsal, work }

fn after_one_hitch(mode: Mode) -> Rehearsal {
  var stage = Rehearsal(Settings { period: 10ms, mode, history: 4 })
  stage.run(205ms, frame => work(2ms, if frame.number == 10 { 6ms } else { 3ms }))
  stage
}

test "a late frame is shown late when queued, and discarded when only the newest is wanted" {
  queued = after_one_hitch(:queued).pacer.report
  newest = after_one_hitch(:newest_only).pacer.report
  expect (queued.shown, queued.missed, queued.late, queued.discarded) == (18, 1, 1, 0)
  expect (newest.shown, newest.missed, newest.late, newest.discarded) == (18, 1, 0, 1)
}

test "taking the report begins a new one" {
  var pacer = copy after_one_hitch(:queued).pacer
  expect pacer.take_report().shown == 18
  expect "{pacer.report}"
    == "0 shown, 0 missed, 0 late, 0 discarded, delay 0s on average and 0s at worst"
}

test "refreshes that the display slept through are missed, though a frame was ready" {
  var stage = Rehearsal(Settings { period: 10ms })
  stage.run(109500us, _ => work(1ms, 1ms))
  var pacer = copy stage.pacer
  _ = pacer.take_report()
  slept = each(0, 1, 2, 3, 500)
  expect pacer.refresh(119ms + 10ms * slept) is :shown(_)
  expect pacer.report.missed == slept and pacer.report.last_delay == 3ms + 10ms * slept
  expect pacer.interval() == if slept < 3 { 1 } else { 2 }
}

test "at half the rate, only every other refresh can be missed" {
  var stage = Rehearsal(Settings { period: 10ms })
  stage.run(500ms, _ => work(2ms, 14ms))
  var pacer = copy stage.pacer
  _ = pacer.take_report()
  expect pacer.interval() == 2
  _ = pacer.refresh(pacer.next_refresh + 80ms)
  expect pacer.report.shown + pacer.report.missed == 5
}

test "refreshes that the display slept through before the first picture aren't missed" {
  var stage = Rehearsal(Settings { period: 10ms, mode: each(Mode.all) })
  stage.display_wakes_at = 100ms
  stage.run(101ms, _ => work(1ms, 1ms))
  expect stage.shown.size == 1 and stage.pacer.report.missed == 0 and stage.pacer.interval() == 1
}

test "at a reduced rate, waking between two due refreshes has missed the earlier one" {
  var stage = Rehearsal(Settings { period: 10ms })
  stage.run(1s, _ => work(2ms, 24ms))
  expect stage.pacer.interval() == 3
  (late_by, slept) = each((9ms, 0), (10ms, 1), (20ms, 1), (39ms, 1), (40ms, 2), (70ms, 3))
  misses = stage.pacer.report.missed
  stage.display_wakes_at = stage.pacer.next_refresh + late_by
  stage.run(stage.display_wakes_at - stage.now + 1us, _ => work(2ms, 24ms))
  expect stage.pacer.report.missed == misses + slept
  expect stage.pacer.next_refresh == stage.display_wakes_at.round_down(10ms) + 30ms
}

test "the refresh that a late display wakes for is counted too, though it wasn't due" {
  var pacer = Pacer(Settings { period: 10ms, mode: each(Mode.all), min_frame_time: 40ms })
  expect pacer.try_start(0s) is :go(_)
  pacer.signal_simulated(1, 2ms)
  _ = pacer.begin_drawing()
  pacer.signal_drawn(1, 5ms)
  expect pacer.refresh(40ms) == :blank
  expect pacer.refresh(80ms) is :shown(_)
  expect pacer.refresh(130ms) == :missed
  expect (pacer.report.shown, pacer.report.missed) == (1, 2)
  expect pacer.interval() == 4 and pacer.next_refresh == 170ms
}

test "the report's text gives each total its own name" {
  var stage = after_one_hitch(:newest_only)
  stage.display_wakes_at = 250ms
  stage.run(200ms, _ => work(2ms, 3ms))
  expect "{stage.pacer.report}"
    == "27 shown, 5 missed, 1 late, 2 discarded, delay 7.703ms on average and 36ms at worst"
}

test "the report's text adds the pulses if there were any, and taking it clears them" {
  var pacer = Pacer(Settings { period: 10ms })
  blank = pacer.take_report()
  pacer.pulse(11ms)
  expect "{pacer.report}" == "{blank}, 1 pulse, error 1ms at worst"
  pacer.pulse(17500us)
  pacer.pulse(20ms)
  expect "{pacer.take_report()}" == "{blank}, 3 pulses, error 2.5ms at worst"
  expect pacer.report == blank
}

test "a pulse's error is exact at either end of time, however long the camera's frame is" {
  end_of_time = 1us * (1 << 60)
  (camera_interval, error) = each((1, 3024us), (Int.max_value(), end_of_time))
  rate = RateRules { camera_interval, max_interval: 1 }
  var pacer = Pacer(Settings { period: 10ms, rate })
  pacer.pulse(each(end_of_time, -end_of_time))
  expect pacer.report.worst_pulse_error == error
}
