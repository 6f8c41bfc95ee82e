// A backdrop that follows a panning camera. Partway through, the scene gets too heavy for the full
// rate, and the operator answers by lowering the resolution. It prints a report each second.

import cores
import framepace { Extent, Frame, Settings }
import tasks
import framepace/threads

type Picture { camera_x: Int = 0, pixels: List<u8> }

locked port Wall = threads.SwapChain<Picture>

fn allocate(extent: Extent) -> Picture {
  Picture { pixels: List.filled(extent.width * extent.height, 0) }
}

// A real program would read its camera tracker here, and extrapolate to `show_at`.
fn track_camera(frame: Frame, edit picture: Picture) {
  picture.camera_x = frame.show_at.ms() / 4
  _ = Timer.sleep(1ms)
}

fn paint(frame: Frame, edit picture: Picture) {
  width = frame.extent.width
  for y in 0..frame.extent.height {
    for x, edit pixel in picture.pixels.chunk(y, width) {
      pixel = u8.wrap((x + picture.camera_x) ^ y)
    }
  }

  // This stands for the GPU's time, which grows with the scene and the resolution.
  micros_per_row = if frame.started_at < 2s { 3 } else { 18 }
  _ = Timer.sleep(1us * micros_per_row * frame.extent.height)
}

fn operate() {
  for second in 1..=9 {
    if tasks.sleep(1s * second - Wall.now()) is not :woke { break }
    Console.print("{second}s  1/{Wall.interval()} rate  {Wall.take_report()}")
    if second == 2 { Console.print("    the scene gets heavy") }
    if second == 4 {
      Console.print("    resizing to 640 x 360")
      Wall.resize(Extent { width: 640, height: 360 })
    }
  }

  Wall.close()
}

fn main() {
  with Wall = threads.new<Picture>(Settings { extent: Extent { width: 1920, height: 1080 } }) {
    cores.each(4, core => match core {
      0 => threads.simulate(Wall, allocate, track_camera)
      1 => threads.draw(Wall, paint)
      2 => threads.display(Wall, (_shown, _picture) => {})  // Send the pixels to the wall here.
      else => operate()
    })
  }
}
