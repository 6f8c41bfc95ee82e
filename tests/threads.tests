import cores
import framepace { Displayed, Extent, Fences, Frame, Mode, RateRules, Settings }
import sim
import tasks
import framepace/threads { AlreadyRunning, Stage }
import ./rehearsal { Rehearsal, Work, work }

// It's unique, so these tests wouldn't compile if the chain ever copied a buffer.
unique type Picture { extent: Extent, simulated: Int = 0, drawn: Int = 0 }

locked port Wall = threads.SwapChain<Picture>

data Broken { stage: Stage }

// Runs one stage, which checks each buffer that it gets, and then calls `then`.
fn run<E>(stage: Stage, then: fn(Frame) fails E) {
  match stage {
    :simulation => threads.simulate(
      Wall,
      extent => Picture { extent },
      (frame, edit picture) => {
        expect picture.extent == frame.extent and picture.drawn <= Wall.fences().released
        expect (picture.drawn == 0) == frame.needs_allocation
        then(frame)
        picture.simulated = frame.number
      },
    )
    :drawing => threads.draw(Wall, (frame, edit picture) => {
      expect picture.simulated == frame.number and picture.drawn < frame.number
      then(frame)
      picture.drawn = frame.number
    })
    :display => {
      var last = 0
      threads.display(Wall, (shown, picture) => {
        expect picture.drawn == shown.frame.number > last and picture.extent == shown.frame.extent
        expect shown.frame.show_at <= shown.at <= Wall.now()
        expect Wall.fences().released == shown.frame.number - 1
        last = shown.frame.number
        then(shown.frame)
      })
    }
  }
}

fn pause(time: Duration) { _ = tasks.sleep(time) }

test "three threads pass whole frames in order, however they interleave" {
  settings = Settings { period: 10ms, mode: each(Mode.all), buffers: each(2, 3) }
  with Wall = threads.new<Picture>(settings) {
    simulate(only: [], () => cores.each(3, core => {
      stage = Stage.all[core]
      run(stage, frame => {
        pause(1ms * ((frame.number * 7 + core * 3) % 13))
        if stage == :drawing and frame.number == 4 { Wall.resize(Extent { width: 4, height: 3 }) }
        if stage == :display and frame.number >= 12 {
          expect frame.extent.width == 4
          Wall.close()
        }
      })
    }))

    report = Wall.report()
    expect report.shown + report.discarded >= 12
    if settings.mode == :queued { expect report.shown == 12 and report.discarded == 0 }
  }
}

test "threads start just in time, slow down for heavy work and then recover" {
  sim.set_max_delay(0ms)
  with Wall = threads.new<Picture>(Settings { period: 20ms, mode: each(Mode.all) }) {
    cores.each(4, core => if Stage.all.get(core) is some(stage) {
      run(stage, frame => {
        is_heavy = stage == :drawing and 2s <= frame.started_at < 4s
        if stage != :display {
          pause(if is_heavy { 25ms } else { 3ms })
        }
      })
    } else {
      for (from, interval, delay) in [(1010ms, 1, 7ms), (3010ms, 2, 29ms), (10010ms, 1, 7ms)] {
        pause(from - Wall.now())
        _ = Wall.take_report()
        pause(960ms)
        report = Wall.take_report()
        expect (Wall.interval(), report.missed, report.shown) == (interval, 0, 48 / interval)
        expect report.worst_delay == delay
      }

      Wall.close()
    })
  }
}

test "threads hold half the rate, however light the work is" {
  sim.set_max_delay(0ms)
  settings = Settings { period: 20ms, mode: each(Mode.all), min_frame_time: 40ms }
  with Wall = threads.new<Picture>(settings) {
    expect Wall.interval() == 2
    cores.each(4, core => if Stage.all.get(core) is some(stage) {
      var last = 0s
      run(stage, frame => match stage {
        :simulation => pause(2ms)
        :drawing => pause(3ms)
        :display => {
          expect Wall.now() % 40ms == 0s and Wall.interval() == 2
          if last > 0s { expect Wall.now() - last == 40ms }
          if Wall.now() >= 1s { expect Wall.now() - frame.started_at == 6ms }
          last = Wall.now()
        }
      })
    } else {
      pause(30001ms)
      Wall.close()
    })

    expect (Wall.interval(), Wall.report().missed, Wall.report().shown) == (2, 0, 749)
  }
}

// A test's timers only end on whole milliseconds, so every time here is 1,000 times as long.
test "threads lock to a camera at 59.94 fps, with a fourth giving the pulses" {
  sim.set_max_delay(0ms)
  with Wall = threads.new<Picture>(Settings { period: 16667ms, margin: 1s, mode: each(Mode.all) }) {
    cores.each(4, core => if Stage.all.get(core) is some(stage) {
      var last = 0s
      run(stage, frame => match stage {
        :simulation => pause(2s)
        :drawing => pause(3s)
        :display => {
          if last >= 1000s { expect Wall.now() - frame.started_at == 6s }
          if last >= 60_100s { expect Wall.now() - last == 16667ms }
          last = Wall.now()
        }
      })
    } else {
      for frame in 0..3597 {
        time = 5s + 1ms * (1_001_000 * frame / 60)
        pause(time - Wall.now())
        if frame == 60 { expect Wall.take_report().missed == 0 }
        Wall.pulse(time)
      }

      pause(1000s)
      Wall.close()
    })

    report = Wall.report()
    expect report.missed == 0 and report.shown > 3590
    expect report.pulses == 3597 - 60 and report.worst_pulse_error <= 100ms
  }
}

test "a pulse that's given before any stage runs moves the first pictures" {
  sim.set_max_delay(0ms)
  settings = Settings { period: 10ms, mode: each(Mode.all), max_move_percent: 50 }
  with Wall = threads.new<Picture>(settings) {
    Wall.pulse(-2ms)
    times = cores.map(Stage.all, stage => {
      var seen = List<Duration>()
      run(stage, _ => if stage == :display {
        seen.push(Wall.now())
        if seen.size == 3 { Wall.close() }
      })

      seen
    })

    expect times[Int(Stage.display)] == [28ms, 38ms, 48ms]
    report = Wall.report()
    expect (report.missed, report.pulses, report.worst_pulse_error) == (0, 1, 2ms)
  }
}

test "every stage may give pulses at once, and each is counted" {
  settings = Settings { period: 10ms, mode: each(Mode.all), max_move_percent: 50 }
  with Wall = threads.new<Picture>(settings) {
    counts = simulate(only: [], () => cores.map(Stage.all, stage => {
      var given = 0
      run(stage, frame => {
        pause(1ms * (frame.number * 7 % 5))
        Wall.pulse(1700us * (frame.number + Int(stage)))
        given += 1
        if stage == :display and frame.number >= 12 { Wall.close() }
      })

      given
    }))

    expect Wall.report().pulses == counts.sum() and Wall.fences().released >= 11
  }
}

// Runs the three threads for `time`, and returns the frames that reached the screen.
fn shown_by_threads(settings: Settings, time: Duration, load: fn(Frame) -> Work) -> List<Frame> {
  sim.set_max_delay(0ms)
  with Wall = threads.new<Picture>(settings) {
    seen = cores.map([0, 1, 2, 3], core => {
      var frames = List<Frame>()
      if Stage.all.get(core) is some(stage) {
        run(stage, frame => match stage {
          :simulation => pause(load(frame).simulate)
          :drawing => pause(load(frame).draw)
          :display => frames.push(frame)
        })
      } else {
        pause(time)
        Wall.close()
      }

      frames
    })

    seen[Int(Stage.display)]
  }
}

test "a slow drawing brings the next start forward as soon as it finishes" {
  frames = shown_by_threads(
    Settings { period: 20ms, mode: :newest_only, history: 4 },
    310ms,
    frame => work(1ms, if frame.number == 10 { 12ms } else { 2ms }),
  )

  // Frame 10 starts at 216 ms and misses its refresh. Frame 11 had been planned for 236 ms.
  expect frames.first_where(frame => frame.number == 11)?.started_at == 216ms + 13ms
}

fn uneven_load(frame: Frame) -> Work {
  heavy = if 20 <= frame.number < 40 { 1s } else { 0s }
  work(1ms * (frame.number * 137 % 499), heavy + 1ms * (frame.number * 389 % 907))
}

// A rehearsal asks the pacer again after every event, so this fails if a thread isn't woken. The
// period is long so that no event falls in the end of a wait, which can't be cut short.
test "threads start and show each frame just when a rehearsal does" {
  settings = Settings {
    period: 1s,
    mode: each(Mode.all),
    buffers: each(2, 3, 5),
    history: 3,
    rate: RateRules { misses_to_drop: each(1, 3), spare_frames_to_recover: 2 },
  }

  var stage = Rehearsal(settings)
  stage.run(300500ms, uneven_load)
  expect stage.shown.size > 40 and not stage.missed_at.is_empty()
  expect shown_by_threads(settings, 300500ms, uneven_load) == stage.shown.map(shown => shown.frame)
}

test "a failure in one stage reaches its caller, and ends the other two" {
  broken = each(Stage.all)
  with Wall = threads.new<Picture>(Settings {}) {
    outcomes = simulate(only: [], () => tasks.map(Stage.all, stage => {
      run(stage, frame => if stage == broken and frame.number >= 3 {
        fail Broken { stage }
      }) catch Broken(_) {
        return true
      }

      false
    }))

    expect outcomes == Stage.all.map(stage => stage == broken)
  }
}

test "a panic in an isolated drawing doesn't leave the other two stages waiting" {
  sim.allow_panics(1)
  with Wall = threads.new<Picture>(Settings {}) {
    _ = tasks.within(10s, () => tasks.each_index(3, at => {
      stage = Stage.all[at]
      tasks.isolated(() => run(stage, frame => if stage == :drawing and frame.number == 5 {
        panic("a bug in the caller's code")
      })) catch tasks.StopReport(_) {}
    }))

    expect Wall.now() < 200ms
  }
}

test "a panic in isolated work fails its stage, which needn't be isolated itself" {
  sim.allow_panics(1)
  broken = each(Stage.all)
  with Wall = threads.new<Picture>(Settings {}) {
    outcomes = cores.map(Stage.all, stage => {
      run(stage, frame => tasks.isolated(() => if stage == broken and frame.number == 5 {
        panic("a bug in the caller's code")
      })) catch tasks.StopReport(_) {
        return true
      }

      false
    })

    expect outcomes == Stage.all.map(stage => stage == broken) and Wall.now() < 200ms
  }
}

type Ending = by_failure | by_panic | by_deadline

// The period is long, so a stage that noticed only at its next refresh would be caught.
test "however and whenever one stage ends, the other two end at once" {
  sim.set_max_delay(0ms)
  sim.allow_panics(1)
  (ended, ending, last) = (each(Stage.all), each(Ending.all), each(1, 4))
  with Wall = threads.new<Picture>(Settings { period: 1m, mode: :queued }) {
    times = simulate(only: [], () => cores.map(Stage.all, stage => {
      limit = if stage == ended and ending == :by_deadline { 70s * last } else { 1h }
      _ = tasks.within(limit, () => tasks.isolated(() => run(stage, frame => {
        if stage == ended and frame.number == last and ending != :by_deadline {
          pause(1s)
          if ending == :by_panic { panic("a bug in the caller's code") }
          fail Broken { stage }
        }
      }))) catch _ {
        :whole(())
      }

      Wall.now()
    }))

    expect times.all(time => time < 1h and time - times[Int(ended)] < 1s)
  }
}

test "a deadline on one stage ends all three" {
  limited = each(Stage.all)
  with Wall = threads.new<Picture>(Settings {}) {
    tasks.each_index(3, at => {
      stage = Stage.all[at]
      _ = tasks.within(if stage == limited { 95ms } else { forever }, () => run(stage, _ => {}))
    })

    expect Wall.now() < 120ms and Wall.report().shown >= 3
  }
}

test "closing wakes every stage at once, however long it meant to wait" {
  sim.set_max_delay(0ms)
  with Wall = threads.new<Picture>(Settings { period: 1h }) {
    cores.each(4, core => if Stage.all.get(core) is some(stage) {
      run(stage, _ => {})
    } else {
      pause(150m)
      Wall.close()
    })

    expect Wall.now() == 150m and Wall.report().shown == 1
  }
}

test "a stage that begins after the close returns at once, and calls nothing" {
  sim.set_max_delay(0ms)
  with Wall = threads.new<Picture>(Settings { mode: each(Mode.all) }) {
    Wall.close()
    cores.each(3, core => match Stage.all[core] {
      :simulation => threads.simulate(Wall, _ => panic("allocated"), (_, edit _) => panic("ran"))
      :drawing => threads.draw(Wall, (_, edit _) => panic("drew"))
      :display => threads.display(Wall, (_, _) => panic("showed"))
    })

    expect Wall.now() == 0s and Wall.fences() == Fences { simulated: 0, drawn: 0, released: 0 }
  }
}

test "closing lets the current drawing finish, and leaves the frames behind it alone" {
  sim.set_max_delay(0ms)
  with Wall = threads.new<Picture>(Settings { period: 10ms, margin: 1s }) {
    cores.each(3, core => run(Stage.all[core], _ => if Stage.all[core] == :drawing {
      pause(50ms)
      Wall.close()
    }))

    expect Wall.fences() == Fences { simulated: 3, drawn: 1, released: 0 }
    expect Wall.report().shown == 0
  }
}

test "a second thread for a stage is refused, and the first carries on" {
  doubled = each(Stage.all)
  with Wall = threads.new<Picture>(Settings {}) {
    tasks.each_index(4, at => if Stage.all.get(at) is some(stage) {
      run(stage, frame => if stage == :display and frame.number >= 20 { Wall.close() })
    } else {
      pause(50ms)
      expect run(doubled, _ => {}) fails AlreadyRunning { .. }
    })

    expect Wall.fences().released >= 19
  }
}
