// The settings and the rehearsals that several files of tests share.

import framepace { Frame, Mode, RateRules, Settings }
import random
import ./rehearsal { Gpu, Pulse, Rehearsal, Work, work }

// A 100 Hz wall, with a short history.
pub fn every_10ms(mode: Mode) -> Settings { Settings { period: 10ms, mode, history: 8 } }

// A 50 Hz wall, with two refreshes in each of the camera's frames.
pub const filmed_at_25_fps = Settings { period: 20ms, rate: RateRules { camera_interval: 2 } }

// A 50 Hz wall whose rate can't change.
pub fn held_to(interval: Int) -> Settings {
  rate = RateRules { max_interval: interval }
  Settings { period: 20ms, rate, min_frame_time: 20ms * interval }
}

pub fn in_each_mode(settings: Settings) -> Settings {
  Settings { ..settings, mode: each(Mode.all) }
}

// The test runs once for each mode.
pub fn after_a_minute(
  settings: Settings,
  gpu: Gpu = :one_at_a_time,
  load: fn(Frame) -> Work,
) -> Rehearsal {
  var stage = Rehearsal(in_each_mode(settings))
  stage.gpu = gpu
  stage.run(1m, load)
  stage
}

// The pattern begins with frame 1.
pub fn repeating(pattern: [Work], frame: Frame) -> Work {
  pattern[(frame.number - 1) % pattern.size]
}

// Light work, and then a cut to a heavier scene.
pub fn light_until(cut: Duration, then: Work, frame: Frame) -> Work {
  if frame.started_at < cut { work(2ms, 3ms) } else { then }
}

// Trouble comes in spells. The display oversleeps as each begins, and its frames take random times.
pub data Trouble {
  spells: Int,
  spell_time: Duration,
  longest_sleep: Duration,
  longest_stage: Duration,
  // In each spell, the simulation wakes up to 3 ms late.
  has_late_starts: Bool = false,
  // Each spell begins with a pulse, for any time in the first 2 s.
  has_pulses: Bool = false,
}

pub fn cause_trouble(edit stage: Rehearsal, edit rng: random.Rng, trouble: Trouble) {
  usual_oversleep = stage.oversleep
  for _ in 0..trouble.spells {
    if trouble.has_late_starts { stage.oversleep = 1ms * rng.below(4) }
    stage.display_wakes_at = stage.now + 1ms * rng.below(trouble.longest_sleep.ms())
    if trouble.has_pulses {
      stage.pulses.push_back(Pulse { time: 1ms * rng.below(2000), given_at: stage.now })
    }

    limit = rng.between(1, trouble.longest_stage.ms())
    stage.run(trouble.spell_time, _ => work(1ms * rng.below(limit), 1ms * rng.below(limit)))
  }

  stage.oversleep = usual_oversleep
}
