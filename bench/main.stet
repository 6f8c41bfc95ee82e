// Times the pacer over a two-day shoot, and the handoff of 8K buffers among real threads.

import cores
import framepace { Extent, Pacer, Settings }
import random
import framepace/threads

const frames = 10_000_000

locked port Wall = threads.SwapChain<List<u32>>

fn time_decisions() {
  var pacer = Pacer(Settings {}), rng = random.new(1), now = 0s
  began = Clock.monotonic()
  while pacer.displayed() < frames {
    match pacer.try_start(now) {
      :go(frame) => {
        now += 2ms + 1us * rng.below(1000)
        pacer.signal_simulated(frame.number, now)
        _ = pacer.begin_drawing()
        now += 5ms + 1us * rng.below(3000)
        pacer.signal_drawn(frame.number, now)
      }
      :wait_until(time) => now = min(time, pacer.next_refresh)
      :wait_for_fence => now = pacer.next_refresh
    }

    _ = pacer.refresh(now)
  }

  took = Clock.monotonic() - began
  Console.print("decisions: {took.micros() * 1000 / frames} ns a frame\n  {pacer.report}")
}

// The stages touch one pixel each, so the delay beyond the margin is the cost of the handoffs.
fn time_handoffs() {
  settings = Settings { extent: Extent { width: 7680, height: 4320 }, period: 4167us }
  with Wall = threads.new<List<u32>>(settings) {
    cores.each(3, core => match core {
      0 => threads.simulate(
        Wall,
        extent => List.filled(extent.width * extent.height, u32(1)),
        (frame, edit pixels) => pixels[0] = u32(frame.number),
      )
      1 => threads.draw(Wall, (_, edit pixels) => pixels[1] = pixels[0])
      else => {
        var seen = 0
        threads.display(Wall, (_, _) => {
          seen += 1
          if seen == 500 { _ = Wall.take_report() }  // Leave out the allocations.
          if seen == 1500 { Wall.close() }
        })
      }
    })

    Console.print("8K at 240 Hz, with a margin of {settings.margin}:\n  {Wall.report()}")
  }
}

fn main() {
  time_decisions()
  time_handoffs()
}
