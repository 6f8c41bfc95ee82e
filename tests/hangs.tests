// A swap chain's report while its display hangs.

import cores
import framepace { Mode, Report, Settings }
import sim
import tasks
import framepace/threads

locked port Wall = threads.SwapChain<Int>

fn pause_until(time: Duration) { _ = tasks.sleep(time - Wall.now()) }

// The display blocks for 3 s while it shows frame 50, at 1.02 s.
fn run_with_hang(core: Int) {
  match core {
    0 => threads.simulate(Wall, _ => 0, (_, edit _) => {})
    1 => threads.draw(Wall, (_, edit _) => {})
    else => threads.display(Wall, (shown, _) => if shown.frame.number == 50 { pause_until(4020ms) })
  }
}

fn at_50_hz() -> Settings { Settings { period: 20ms, margin: 5ms, mode: each(Mode.all) } }

test "a take that's closed with the wall frozen reports its misses, and none after the close" {
  sim.set_max_delay(0ms)
  with Wall = threads.new<Int>(at_50_hz()) {
    cores.each(4, core => if core < 3 {
      run_with_hang(core)
    } else {
      pause_until(3010ms)
      Wall.close()
    })

    report = Wall.report()
    expect Wall.now() >= 4020ms and (report.shown, report.missed) == (50, 98)
    pause_until(10s)
    Wall.close()
    expect Wall.report() == report and Wall.take_report() == report and Wall.report().missed == 0
  }
}

test "a report that's taken with the wall frozen has the misses so far, and the next has the rest" {
  sim.set_max_delay(0ms)
  with Wall = threads.new<Int>(at_50_hz()) {
    cores.each(4, core => if core < 3 {
      run_with_hang(core)
    } else {
      pause_until(3010ms)
      seen = Wall.report()
      taken = Wall.take_report()
      expect seen == taken and (taken.shown, taken.missed) == (50, 98)
      pause_until(5s)
      expect taken.missed + Wall.report().missed == 149 and Wall.interval() == 2
      Wall.close()
    })
  }
}
