// Tracks which stage has each buffer, without knowing the time or what a buffer holds.
//
// Frames are numbered from 1 and use the buffers in rotation, and each stage takes them in order.
// So the whole state is a few counters. A stage's fence is the number of the last frame that it has
// finished with, and the next stage may take any frame up to that number.

pub type BufferCount = Size where it >= 2

// The last frame that each stage has finished with, or 0 if there's none yet.
pub data Fences { simulated: Size, drawn: Size, released: Size }

// A fence was signaled for a frame that isn't the oldest one that its stage is working on.
pub data WrongFrame { frame: Int }

WrongFrame is Shown {
  fn text(self) -> Text { "frame {@frame} isn't the next one for this stage to finish" }
}

pub type Chain {
  pub readonly buffers: BufferCount,
  pub readonly started: Size = 0,
  pub readonly simulated: Size = 0,
  pub readonly handed_to_draw: Size = 0,
  pub readonly drawn: Size = 0,
  pub readonly shown: Size = 0,
}
  // No stage passes the fence of the one before it.
  claim @shown <= @drawn <= @handed_to_draw <= @simulated <= @started <= @simulated + 1
  // The rotation never comes back around to the frame on the screen.
  claim @started - max(@shown, 1) < @buffers
  claim every method { @shown >= old @shown and @buffers == old @buffers }

pub fn Chain.new(buffers: BufferCount) -> Chain { Chain { buffers } }

pub fn Chain.buffer_of(self, frame: Size) -> Size {
  require frame >= 1
  claim result < @buffers

  (frame - 1) % @buffers
}

// The display has finished with every frame before the one that it's showing.
pub fn Chain.fences(self) -> Fences {
  Fences { simulated: @simulated, drawn: @drawn, released: max(@shown - 1, 0) }
}

// Whether the simulation is idle, and the display has released the next frame's buffer.
pub fn Chain.can_start(self) -> Bool {
  @simulated == @started and @started + 1 - @buffers <= @fences().released
}

// Hands the next frame to the simulation, and returns its number.
pub fn Chain.start(edit self) -> Size {
  proved require @can_start()

  @started += 1
  @started
}

pub fn Chain.signal_simulated(edit self, frame: Int) fails WrongFrame {
  if frame != @simulated + 1 or frame > @started { fail WrongFrame { frame } }
  @simulated = frame
}

// Hands the next simulated frame to drawing. Earlier ones needn't have finished, since a GPU
// accepts more work before it signals.
pub fn Chain.begin_drawing(edit self) -> Size? {
  if @handed_to_draw == @simulated { return none }
  @handed_to_draw += 1
  @handed_to_draw
}

pub fn Chain.signal_drawn(edit self, frame: Int) fails WrongFrame {
  if frame != @drawn + 1 or frame > @handed_to_draw { fail WrongFrame { frame } }
  @drawn = frame
}

// Puts a frame on the screen, which releases the buffers of all the frames before it.
pub fn Chain.show(edit self, frame: Size) {
  proved require @shown < frame <= @drawn

  @shown = frame
}
