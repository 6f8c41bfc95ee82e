// Runs three real threads at 1,000 refreshes a second, with uneven work, pulses and frequent
// resizes, and looks at every pixel that's shown. Nothing here depends on how fast the machine is.

import cores
import framepace { Extent, Mode, Settings }
import framepace/threads

const frames = 400

type Picture { scene: Int = 0, pixels: List<Int> }

locked port Wall = threads.SwapChain<Picture>

data Violation { rule: Text, frame: Int }

fn insist(holds: Bool, rule: Str, frame: Int) {
  if not holds { fail Violation { rule, frame } }
}

fn simulate_frames() {
  threads.simulate(
    Wall,
    extent => Picture { pixels: List.filled(extent.width * extent.height, 0) },
    (frame, edit picture) => {
      insist(picture.scene <= Wall.fences().released, "reused before release", frame.number)
      picture.scene = frame.number
      if frame.number % 50 == 0 { Wall.resize(Extent { width: frame.number, height: 16 }) }
    },
  )
}

fn draw_frames() {
  threads.draw(Wall, (frame, edit picture) => {
    _ = Timer.sleep(100us * (frame.number * 7 % 17))
    picture.pixels.fill(picture.scene)
    Wall.pulse(Wall.now())
  })
}

fn display_frames(mode: Mode) {
  var last = 0
  threads.display(Wall, (shown, picture) => {
    (number, extent) = (shown.frame.number, shown.frame.extent)
    insist(picture.pixels.all(pixel => pixel == number), "torn picture", number)
    insist(picture.pixels.size == extent.width * extent.height, "wrong size", number)
    insist(if mode == :queued { number == last + 1 } else { number > last }, "out of order", number)
    last = number
    if number >= frames { Wall.close() }
  })
}

fn main() {
  for mode in Mode.all {
    for buffers in 2..=4 {
      extent = Extent { width: 64, height: 16 }
      with Wall =
          threads.new<Picture>(Settings { extent, period: 1ms, margin: 0s, buffers, mode }) {
        cores.each(3, core => match core {
          0 => simulate_frames()
          1 => draw_frames()
          else => display_frames(mode)
        })

        report = Wall.report()
        insist(report.shown + report.discarded >= frames, "stopped early", report.shown)
        insist(report.pulses == Wall.fences().drawn, "lost a pulse", report.pulses)
        Console.print("{mode.name}, {buffers} buffers: {report}")
      }
    }
  }
}
