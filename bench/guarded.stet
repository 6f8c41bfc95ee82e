// Times big pictures with and without guards against panics, for README.md's table. It takes about
// three minutes. `stet check` rightly warns of the copies that guarding a whole stage makes.

import cores
import framepace { Extent, Settings }
import tasks
import framepace/threads

unique type Picture { camera_x: Int = 0, pixels: List<u32> }

locked port Wall = threads.SwapChain<Picture>

// What runs in an isolated task: nothing, the work inside each stage, or each whole stage.
type Guard = nothing | work | stage

fn guarded_if<R: Copy + Owned, E: Copy>(is_guarded: Bool, f: concurrent fn() -> R fails E) -> R {
  if is_guarded { tasks.isolated(f) } else { f() }
}

// Stands for work that reads the picture, and returns something small.
fn work_on(picture: Picture, time: Duration, guard: Guard) -> Int {
  guarded_if(guard == :work, () => {
    _ = Timer.sleep(time)
    Int(picture.pixels[0]) + picture.camera_x
  })
}

fn run_stage(core: Int, guard: Guard) {
  match core {
    0 => threads.simulate(
      Wall,
      extent => Picture { pixels: List.filled(extent.width * extent.height, u32(1)) },
      (_, edit picture) => picture.camera_x = work_on(picture, 2ms, guard) % 100,
    )
    1 => threads.draw(Wall, (_, edit picture) => {
      picture.pixels[0] = u32.wrap(work_on(picture, 3ms, guard))
    })
    else => threads.display(Wall, (_, picture) => _ = work_on(picture, 0s, guard))
  }
}

fn main() {
  for (width, height) in [(1920, 1080), (3840, 2160), (7680, 4320)] {
    for guard in Guard.all {
      with Wall = threads.new<Picture>(Settings { extent: Extent { width, height } }) {
        cores.each(4, core => if core < 3 {
          guarded_if(guard == :stage, () => run_stage(core, guard))
        } else {
          _ = tasks.sleep(12s)
          _ = Wall.take_report()
          _ = tasks.sleep(5s)
          Wall.close()
        })

        Console.print(
          "{width} x {height}, guarding {guard.name}: interval {Wall.interval()}, {Wall.report()}"
        )
      }
    }
  }
}
