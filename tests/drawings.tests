// The timing when several frames have been handed to drawing, as a GPU allows.

import framepace { Mode, Pacer, RateRules, Settings }
import random
import ./rehearsal { Gpu, Rehearsal, work }

fn full_rate(mode: Mode) -> Settings {
  Settings { period: 10ms, mode, buffers: 8, history: 8, rate: RateRules { max_interval: 1 } }
}

fn rehearse(settings: Settings, gpu: Gpu) -> Rehearsal {
  var stage = Rehearsal(settings)
  stage.gpu = gpu
  stage
}

fn after_long_hitch(mode: Mode, gpu: Gpu) -> Rehearsal {
  var stage = rehearse(full_rate(mode), gpu)
  stage.run(600ms, frame => work(2ms, if frame.number == 20 { 75ms } else { 3ms }))

  // New frames are held back once they couldn't meet the next refresh. Queued display sees that as
  // soon as one is waiting, and newest-only when the drawings ahead add up to over 10 ms.
  expect stage.most_drawings_out == if mode == :queued { 2 } else { 4 }
  stage
}

test "a frame is aimed past every drawing that's ahead of it" {
  // With so large a margin, each frame starts as soon as it's asked for.
  var pacer = Pacer(Settings { ..full_rate(:newest_only), margin: 1s })
  (out, is_handed_over) = (each(1..=5), each(false, true))

  // The first frame shows that simulating takes no time, and that drawing takes 30 ms.
  for number in 1..=out + 1 {
    expect pacer.try_start(0s) is :go(_)
    pacer.signal_simulated(number, 0s)
    if number == 1 or is_handed_over { _ = pacer.begin_drawing() }
  }

  pacer.signal_drawn(1, 30ms)
  expect pacer.try_start(200ms) is :go(frame) and frame.show_at == 200ms + 30ms * out
}

test "a drawing isn't charged for its wait behind the others" {
  stage = after_long_hitch(each(Mode.all), :queueing)

  // The hitch is the only slow sample, so it's forgiven as soon as it isn't the latest.
  expect stage.shown.all(shown => shown.frame.started_at < 290ms or shown.delay() == 6ms)
  expect stage.missed_at.all(at => at < 290ms)
}

test "handing frames to a queue early doesn't change what's shown, or when" (seed: u32) {
  settings = Settings { ..full_rate(each(Mode.all)), rate: RateRules { max_interval: each(1, 4) } }
  var rng = random.new(seed)
  loads = List.filled_by(50, _ => work(1ms * rng.below(8), 1ms * rng.below(30)))
  var plain = rehearse(settings, :one_at_a_time), early = rehearse(settings, :queueing)
  plain.run(1s, frame => loads[frame.number % loads.size])
  early.run(1s, frame => loads[frame.number % loads.size])
  expect early.most_drawings_out > 1
  expect early.shown == plain.shown and early.missed_at == plain.missed_at
}

test "a backlog of overlapping drawings drains" {
  stage = after_long_hitch(each(Mode.all), :overlapping)
  expect stage.shown_since(450ms).map(shown => shown.delay()) == List.filled(15, 6ms)
}
