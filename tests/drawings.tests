// The timing when several frames have been handed to drawing, as a GPU allows.

import framepace { Mode, Pacer, RateRules, Settings }
import random
import ./rehearsal { Gpu, Rehearsal, work }
import ./scenes { after_a_minute, filmed_at_25_fps, light_until, repeating }

fn full_rate(mode: Mode) -> Settings {
  Settings { period: 10ms, mode, buffers: 8, history: 8, rate: RateRules { max_interval: 1 } }
}

fn rehearse(settings: Settings, gpu: Gpu) -> Rehearsal {
  var stage = Rehearsal(settings)
  stage.gpu = gpu
  stage
}

fn after_long_hitch(mode: Mode, gpu: Gpu) -> Rehearsal {
  var stage = rehearse(full_rate(mode), gpu)
  stage.run(600ms, frame => work(2ms, if frame.number == 20 { 75ms } else { 3ms }))

  // New frames are held back once they couldn't meet the next refresh. Queued display sees that as
  // soon as one is waiting, and newest-only when the drawings ahead add up to over 10 ms.
  expect stage.most_drawings_out == if mode == :queued { 2 } else { 4 }
  stage
}

test "a frame is aimed past every drawing that's ahead of it" {
  // With so large a margin, each frame starts as soon as it's asked for.
  var pacer = Pacer(Settings { ..full_rate(:newest_only), margin: 1s })
  (out, is_handed_over) = (each(1..=5), each(false, true))

  // Nine frames, one more than there are buffers, show that simulating takes no time, and that
  // drawing takes 30 ms.
  for number in 1..=9 {
    expect pacer.try_start(30ms * (number - 1)) is :go(_)
    pacer.signal_simulated(number, 30ms * (number - 1))
    _ = pacer.begin_drawing()
    pacer.signal_drawn(number, 30ms * number)
    expect pacer.refresh(30ms * number) is :shown(_)
  }

  for number in 10..10 + out {
    expect pacer.try_start(270ms) is :go(_)
    pacer.signal_simulated(number, 270ms)
    if is_handed_over { _ = pacer.begin_drawing() }
  }

  expect pacer.try_start(500ms) is :go(frame) and frame.show_at == 500ms + 30ms * out
}

test "a drawing isn't charged for its wait behind the others" {
  stage = after_long_hitch(each(Mode.all), :queueing)

  // The hitch is the only slow sample, so it's forgiven as soon as it isn't the latest.
  expect stage.shown.all(shown => shown.frame.started_at < 290ms or shown.delay() == 6ms)
  expect stage.missed_at.all(at => at < 290ms)
}

test "a drawing that finishes exactly at its refresh isn't late, or charged for its wait" {
  var stage = rehearse(Settings { period: 10ms, mode: each(Mode.all), history: 8 }, :queueing)
  stage.run(1s, frame => work(2ms, if frame.number == 10 { 11ms } else { 10ms }))
  expect stage.missed_at == []
  frame = stage.shown.first_where(shown => shown.frame.number == 24)?.frame
  expect frame?.started_at == 237ms and frame?.show_at == 250ms
}

test "around one hitch, handing frames to a queue early changes nothing" (seed: u32) {
  settings = Settings { ..full_rate(each(Mode.all)), rate: RateRules { max_interval: each(1, 4) } }
  var rng = random.new(seed)
  (usual, hitch) = (1ms * rng.between(1, 9), 1ms * rng.between(40, 90))
  loads = List.filled_by(100, at => work(1ms * rng.below(8), if at == 13 { hitch } else { usual }))
  var plain = rehearse(settings, :one_at_a_time), early = rehearse(settings, :queueing)
  plain.run(1s, frame => loads[frame.number % loads.size])
  early.run(1s, frame => loads[frame.number % loads.size])

  // At a slower rate, the hitch may be over before another frame is due to start.
  if settings.mode == :newest_only and settings.rate.max_interval == 1 {
    expect early.most_drawings_out > 1
  }

  expect early.shown == plain.shown and early.missed_at == plain.missed_at
}

test "a backlog of overlapping drawings drains" {
  stage = after_long_hitch(each(Mode.all), :overlapping)
  expect stage.shown_since(450ms).map(shown => shown.delay()) == List.filled(15, 6ms)
}

// Frames that overlapped used to look quick, so the next ones were aimed too soon and overlapped in
// turn. Every other refresh was then missed for good.
test "one hitch doesn't leave overlapping drawings stuttering" {
  (simulate, hitch) = (each(2ms, 3ms, 5ms), each(12ms, 15ms, 25ms))
  rate = RateRules { good_frames_to_end_run: each(1, 6) }
  var stage = rehearse(Settings { period: 10ms, rate }, :overlapping)
  stage.run(3s, frame => work(simulate, if frame.number == 100 { hitch } else { 9ms }))
  expect stage.missed_at.all(at => 1s < at < 1100ms)

  // The longest hitch costs three refreshes close together, and 9 ms leaves no time to spare.
  interval = if hitch == 25ms and rate.good_frames_to_end_run == 6 { 2 } else { 1 }
  expect stage.shown_since(2s).map(shown => shown.delay())
    == List.filled(100 / interval, simulate + 10ms)
}

test "overlapping doesn't hide that drawing is too slow for the rate" {
  var stage = rehearse(Settings { period: 10ms, history: each(3, 60) }, :overlapping)
  stage.run(1s, _ => work(2ms, 3ms))
  stage.run(5s, _ => work(2750us, 11200us))

  // Overlapping keeps most refreshes filled, so the run of misses can take a while to complete.
  expect stage.pacer.interval() == 2 and stage.missed_at.size <= 4
}

test "drawings that get too slow while they overlap don't stutter for good" {
  var stage = rehearse(Settings { buffers: 4 }, :overlapping)
  stage.run(2s, _ => work(12ms, 3ms))
  stage.run(2s, _ => work(12ms, 17ms))
  stage.run(20s, _ => work(12ms, 45ms))
  expect stage.missed_at.count(at => at > 14s) == 0 and stage.pacer.interval() == 3
}

test "however a scene gets heavier, it settles with every picture on time" (seed: u32) {
  var rng = random.new(seed)
  settings = Settings {
    period: 10ms,
    buffers: rng.between(3, 8),
    mode: each(Mode.all),
    margin: 500us * rng.below(5),
    history: rng.between(1, 30),
  }

  var stage = rehearse(settings, each(Gpu.all))
  simulate = 100us * rng.below(100)
  var draw = 3ms
  for step in [0s, 7ms, 1ms * rng.below(4), 1ms * rng.below(27)] {
    draw += step + 100us * rng.below(3)
    stage.run(500ms, _ => work(simulate, draw))
  }

  stage.run(12s, _ => work(simulate, draw))
  settled = stage.shown_since(13s)
  expect stage.missed_at.filter(at => at >= 13s) == [] and settled.size >= 25
  expect settled.all(shown => shown.at == shown.frame.show_at)
  expect settled.all(shown => shown.delay() <= simulate + draw + settings.margin)
}

test "steady drawings that overlap end at the rate that they fit" {
  stage = after_a_minute(filmed_at_25_fps, :overlapping, _ => work(6ms, 36ms))
  expect stage.intervals == [1, 2] and stage.shown.last()?.delay() == 43ms
  expect after_a_minute(Settings {}, :overlapping, _ => work(6ms, 45ms)).intervals == [1, 2, 3]
}

// The second heavy drawing overlaps the first, and counts as 32 ms.
test "a cut to drawings that look quicker than they are drops just one step" {
  stage = after_a_minute(
    filmed_at_25_fps,
    :overlapping,
    frame => light_until(3s, work(32ms, 36ms), frame),
  )
  expect stage.intervals == [1, 2] and stage.shown.last()?.delay() == 69ms
}

// The slowest drawing overlaps the one before it after each miss, and is drawn alone otherwise.
test "a heavier drawing that's hidden every other time is allowed for, with a short history" {
  (period, margin, history, pattern) = each(
    (20ms, 1ms, 3, [work(17600us, 10400us), work(16ms, 16ms), work(12ms, 20ms)].list()),
    (
      20ms,
      0s,
      4,
      [work(7ms, 9ms), work(12ms, 16ms), work(7360us, 18300us), work(13600us, 15400us)].list(),
    ),
    (
      10ms,
      0s,
      5,
      [work(8170us, 6630us), work(6680us, 2990us), work(8ms, 8ms), work(5ms, 10ms)].list(),
    ),
  )

  stage = after_a_minute(
    Settings { period, margin, history, rate: RateRules { max_interval: 1 } },
    :overlapping,
    frame => repeating(pattern, frame),
  )

  expect stage.missed_at.count(at => at > 1s) == 0
}
