import random

fn Chain.make_frame(edit self) {
  frame = @start()
  @signal_simulated(frame)
  expect @begin_drawing() == frame
  @signal_drawn(frame)
}

test "a buffer comes free only when a later frame replaces it on the screen" {
  var chain = Chain(2)
  chain.make_frame()
  chain.make_frame()
  expect not chain.can_start()
  chain.show(1)
  expect not chain.can_start()
  chain.show(2)
  expect chain.can_start()
  expect chain.fences() == Fences { simulated: 2, drawn: 2, released: 1 }
  third = chain.start()
  expect chain.buffer_of(third) == chain.buffer_of(1)
}

test "a fence can't be signaled early, twice or out of order" {
  var chain = Chain(3)
  expect chain.signal_simulated(1) fails WrongFrame { frame: 1 }
  _ = chain.start()
  expect chain.begin_drawing() is none
  chain.signal_simulated(1)
  expect chain.signal_simulated(1) fails WrongFrame { .. }
  expect chain.signal_drawn(1) fails WrongFrame { .. }
  chain.signal_simulated(chain.start())
  expect chain.begin_drawing() == 1 and chain.begin_drawing() == 2
  expect chain.signal_drawn(each(-1, 0, 2, 3)) fails WrongFrame { .. }
  expect chain.fences() == Fences { simulated: 2, drawn: 0, released: 0 }
}

// The model has no fences. It labels each buffer with what's being done to it.
type Use = free | simulating | simulated | drawing | drawn | displayed
data Buffer { use: Use = :free, frame: Size = 0 }
type Step = simulate | draw | finish_drawing | show_oldest | show_newest

fn oldest(buffers: [Buffer], use: Use) -> Size? {
  buffers.filter(buffer => buffer.use == use).map(buffer => buffer.frame).min()
}

fn relabel(edit buffers: [Buffer], frame: Size, use: Use) {
  for edit buffer in buffers {
    if buffer.frame == frame { buffer.use = use }
  }
}

test "the fences agree with a label on each buffer" (seed: u32) {
  count = each(2, 3, 5)
  var chain = Chain(count), buffers = List.filled(count, Buffer {}), rng = random.new(seed)
  for _ in 0..200 {
    step = Step.all[rng.below(Step.all.size)]
    match step {
      :simulate => if oldest(buffers, :simulating) is some(frame) {
        expect not chain.can_start()
        chain.signal_simulated(frame)
        relabel(edit buffers, frame, :simulated)
      } else {
        expect chain.can_start() == buffers.any(buffer => buffer.use == :free)
        if not chain.can_start() { continue }
        frame = chain.start()
        expect buffers[chain.buffer_of(frame)].use == :free
        buffers[chain.buffer_of(frame)] = Buffer { use: :simulating, frame }
      }
      :draw => {
        next = oldest(buffers, :simulated)
        expect chain.begin_drawing() == next
        if next is some(frame) { relabel(edit buffers, frame, :drawing) }
      }
      :finish_drawing => if oldest(buffers, :drawing) is some(frame) {
        chain.signal_drawn(frame)
        relabel(edit buffers, frame, :drawn)
      }
      :show_oldest | :show_newest => if oldest(buffers, :drawn) is some(first) {
        frame = if step == :show_oldest { first } else { chain.drawn }
        expect buffers[chain.buffer_of(frame)] == Buffer { use: :drawn, frame }
        chain.show(frame)
        for edit buffer in buffers {
          if buffer.frame < frame { buffer.use = :free }
        }

        relabel(edit buffers, frame, :displayed)
      }
    }
  }
}
