// A swap chain's report while its display hangs.

import cores
import framepace { Displayed, Report, Settings }
import random
import sim
import tasks
import framepace/threads
import ./scenes { held_to, in_each_mode }

locked port Wall = threads.SwapChain<Int>

fn pause_until(time: Duration) { _ = tasks.sleep(time - Wall.now()) }

// Cores 0 and 1 simulate and draw, with no work, and any other displays.
fn run_stage(core: Int, show: fn(Displayed)) {
  match core {
    0 => threads.simulate(Wall, _ => 0, (_, edit _) => {})
    1 => threads.draw(Wall, (_, edit _) => {})
    else => threads.display(Wall, (shown, _) => show(shown))
  }
}

// The display blocks for 3 s while it shows frame 50, at 1.02 s.
fn run_freezing_at_frame_50(core: Int) {
  run_stage(core, shown => if shown.frame.number == 50 { pause_until(4020ms) })
}

// The display wakes for a due refresh, since any other would be counted as well.
fn run_hanging_at_random(core: Int, frame_time: Duration, seed: u32) {
  var rng = random.new(seed)
  run_stage(core, shown => if rng.below(3) == 0 {
    pause_until(shown.at + frame_time * rng.below(20) + 1ms * rng.below(20))
  })
}

fn with_wide_margin(settings: Settings) -> Settings {
  in_each_mode(Settings { ..settings, margin: 5ms })
}

fn at_50_hz() -> Settings { with_wide_margin(Settings { period: 20ms }) }

test "a take that's closed with the wall frozen reports its misses, and none after the close" {
  sim.set_max_delay(0ms)
  with Wall = threads.new<Int>(at_50_hz()) {
    cores.each(4, core => if core < 3 {
      run_freezing_at_frame_50(core)
    } else {
      pause_until(3010ms)
      Wall.close()
    })

    report = Wall.report()
    expect Wall.now() >= 4020ms and (report.shown, report.missed) == (50, 98)
    pause_until(10s)
    Wall.close()
    expect Wall.report() == report and Wall.take_report() == report and Wall.report().missed == 0
  }
}

test "a report that's taken with the wall frozen has the misses so far, and the next has the rest" {
  sim.set_max_delay(0ms)
  with Wall = threads.new<Int>(at_50_hz()) {
    cores.each(4, core => if core < 3 {
      run_freezing_at_frame_50(core)
    } else {
      pause_until(3010ms)
      seen = Wall.report()
      taken = Wall.take_report()
      expect seen == taken and (taken.shown, taken.missed) == (50, 98)
      pause_until(5s)
      expect taken.missed + Wall.report().missed == 149 and Wall.interval() == 2
      Wall.close()
    })
  }
}

test "a display that never runs misses nothing, since there's been no first picture" {
  sim.set_max_delay(0ms)
  with Wall = threads.new<Int>(in_each_mode(Settings { period: 20ms })) {
    cores.each(3, core => if core < 2 {
      run_stage(core, _ => {})
    } else {
      pause_until(1s)
      taken = Wall.take_report()
      expect (taken.shown, taken.missed) == (0, 0)
      pause_until(2s)
      Wall.close()
    })

    report = Wall.report()
    expect (report.shown, report.missed, Wall.interval()) == (0, 0, 1) and Wall.fences().drawn > 0
  }
}

// Each due refresh from the first picture on has been counted once by `now`, except that the latest
// refresh needn't have been yet. The first picture is at the second due refresh.
fn expect_each_counted_once(reports: [Report], frame_time: Duration, now: Duration) {
  expect reports.all(report => report.missed >= 0)
  counted = reports.sum(report => report.shown + report.missed)
  expect (now - 20ms) / frame_time - 1 <= counted <= now / frame_time - 1
}

type Ending = by_close | by_deadline | by_panic

test "however takes are cut or ended, their reports count each due refresh once" (seed: u32) {
  sim.set_max_delay(0ms)
  sim.allow_panics(1)
  var rng = random.new(seed)
  (interval, ending) = (each(1, 2, 3), each(Ending.all))
  frame_time = 20ms * interval
  cuts = List.filled_by(rng.below(6), _ => 1ms * rng.between(200, 1500)).sorted()
  end = 1ms * rng.between(1501, 1700)
  with Wall = threads.new<Int>(with_wide_margin(held_to(interval))) {
    taken = cores.map([0, 1, 2, 3], core => {
      var reports = List<Report>()
      if core == 3 {
        for cut in cuts {
          pause_until(cut)
          expect_each_counted_once(reports + [Wall.report()], frame_time, cut)
          reports.push(Wall.take_report())
          expect_each_counted_once(reports, frame_time, cut)
        }

        pause_until(end)
        if ending == :by_close { Wall.close() }
      } else if core == 0 and ending == :by_deadline {
        _ = tasks.within(end, () => run_hanging_at_random(core, frame_time, seed))
      } else if core == 0 and ending == :by_panic {
        tasks.isolated(() => tasks.each_index(2, at => if at == 0 {
          run_hanging_at_random(core, frame_time, seed)
        } else {
          pause_until(end)
          panic("a bug in the caller's code")
        })) catch tasks.StopReport(_) {}
      } else {
        run_hanging_at_random(core, frame_time, seed)
      }

      reports
    })

    pause_until(10s)
    expect_each_counted_once(taken[3] + [Wall.take_report()], frame_time, end)
  }
}

test "two threads may take reports at once, as the display hangs and wakes" {
  sim.set_max_delay(0ms)
  with Wall = threads.new<Int>(with_wide_margin(held_to(1))) {
    taken = simulate(only: [], () => cores.map([0, 1, 2, 3, 4], core => {
      if core < 3 {
        run_hanging_at_random(core, 20ms, 1)
        return List<Report>()
      }

      var reports = List<Report>()
      for cut in 10..40 {
        pause_until(20ms * cut)
        reports.push(Wall.take_report())
      }

      Wall.close()
      reports
    }))

    expect_each_counted_once(taken.flatten() + [Wall.report()], 20ms, 780ms)
  }
}

test "a pulse during a hang doesn't take back a refresh that has been counted" {
  sim.set_max_delay(0ms)
  with Wall = threads.new<Int>(Settings { ..at_50_hz(), max_move_percent: 50 }) {
    cores.each(4, core => if core < 3 {
      run_freezing_at_frame_50(core)
    } else {
      pause_until(4005ms)
      expect Wall.take_report().missed == 148

      // The refresh at 4 s has come, so only those after it move 9 ms later.
      Wall.pulse(4009ms)
      expect Wall.report().missed == 0
      pause_until(4025ms)
      report = Wall.take_report()
      expect report.shown + report.missed == 1
      Wall.close()
    })
  }
}

test "if a panic stops every stage at once, the next report closes the chain" {
  sim.set_max_delay(0ms)
  sim.allow_panics(1)
  with Wall = threads.new<Int>(at_50_hz()) {
    tasks.isolated(() => tasks.each_index(4, at => if at < 3 {
      run_freezing_at_frame_50(at)
    } else {
      pause_until(3010ms)
      panic("a bug in the caller's code")
    })) catch tasks.StopReport(_) {}

    expect Wall.report().missed == 98
    pause_until(10s)
    expect Wall.report().missed == 98
  }
}
