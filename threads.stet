// Runs a Pacer on the real clock, and moves real buffers among three threads.
//
//     locked port Wall = threads.SwapChain<Picture>
//
// Provide that port with `threads.new`, and call `simulate`, `draw` and `display` on a thread each.
// A buffer is moved to the thread that's working on it, and is never copied. The lock is held only
// for those moves, and never while the caller's code runs. The exception is a stage that's inside
// `tasks.isolated`, whose buffers Stet copies in and out. README.md says what to do instead.
//
// All three calls end when the chain is closed, or when one of them ends. So a failure, a panic or
// a cancel on one thread doesn't leave the others waiting.

pub module

import tasks { EndWake, Notify, UnitId }
import ./framepace { Count, Displayed, Extent, Fences, Frame, Pacer, Report, Settings }

// A wait that can be woken may run a millisecond over, so this much of its end uses the timer.
const precise_stretch = 2ms

pub type Stage = simulation | drawing | display

// A second thread asked to run a stage. The first one carries on.
pub data AlreadyRunning { stage: Stage }

AlreadyRunning is Shown {
  fn text(self) -> Text { "the swap chain already has a thread for {@stage.name}" }
}

// What a stage's thread should do next. A wait may be cut short by that stage's wakeup.
type Turn<T: Owned> = work(T) | wait(Duration) | stop

// A frame, with the buffer that only its holder can reach.
type Lease<B: Owned> { frame: Frame, buffer: B }

// The unit of work that runs a stage. A panic or a limit would stop it before it could close the
// chain, so its end wakes the other stages, and they look for that.
type Runner { unit: UnitId, end_wakes: List<EndWake> }

pub port type SwapChain<B: Owned> {
  pacer: Pacer,
  origin: MonotonicTime,
  // A buffer's place is empty before it's allocated, and while a thread has it.
  buffers: List<B?>,
  wakeups: [Notify; 3],
  runners: [Runner?; 3] = [none, none, none],
  is_closed: Bool = false,
  // A hang's misses are overdue until the display wakes, and only then enter the pacer's report.
  // This is how many were overdue when the chain last looked, which it stops doing at the close.
  overdue: Int = 0,
  // How many were overdue when a report was last taken. That report had them, so the next mustn't.
  overdue_taken: Int = 0,
}

pub fn new<B: Owned>(settings: Settings) -> SwapChain<B> uses Clock, tasks {
  SwapChain {
    pacer: Pacer(settings),
    origin: Clock.monotonic(),
    buffers: List.filled_by(settings.buffers, _ => none),
    wakeups: [Notify.new(), Notify.new(), Notify.new()],
  }
}

// Calls `step` for each frame, as late as seems safe, to write the scene into its buffer. It first
// calls `allocate` if the buffer is new or has been resized.
pub fn simulate<B: Owned, E>(
  chain: port SwapChain<B>,
  allocate: fn(Extent) -> B fails E,
  step: fn(Frame, edit B) fails E,
) fails E | AlreadyRunning uses Timer, tasks {
  run_stage(chain, :simulation, wakeup => {
    while next_turn(wakeup, () => chain.begin_simulation()) is some(lease) {
      Lease { frame, buffer: used } = take lease
      var buffer = (if frame.needs_allocation { none } else { used }) else allocate(frame.extent)
      step(frame, edit buffer)
      chain.finish_simulation(Lease { frame, buffer })
    }
  })
}

// Calls `paint` for each frame whose simulation has finished. The frame's drawing fence completes
// when `paint` returns.
pub fn draw<B: Owned, E>(chain: port SwapChain<B>, paint: fn(Frame, edit B) fails E)
    fails E | AlreadyRunning uses Timer, tasks {
  run_stage(chain, :drawing, wakeup => {
    loop {
      var lease = next_turn(wakeup, () => chain.begin_drawing()) else return
      paint(lease.frame, edit lease.buffer)
      chain.finish_drawing(lease)
    }
  })
}

// Calls `show` at each refresh that has a new picture. This thread keeps that buffer until the next
// picture replaces it, so nothing else can touch it meanwhile.
pub fn display<B: Owned, E>(chain: port SwapChain<B>, show: fn(Displayed, B) fails E)
    fails E | AlreadyRunning uses Timer, tasks {
  run_stage(chain, :display, wakeup => {
    var on_screen: Lease<B>? = none
    while next_turn(wakeup, () => chain.flip(edit on_screen)) is some(displayed) {
      show(displayed, (on_screen else panic("a flip leaves a buffer on the screen")).buffer)
    }
  })
}

fn run_stage<B: Owned, E>(chain: port SwapChain<B>, stage: Stage, work: fn(Notify) fails E) {
  wakeup = chain.join(stage) else fail AlreadyRunning { stage }
  work(wakeup) catch e {
    chain.leave(stage)
    fail e
  }

  chain.leave(stage)
}

// Asks until there's work, or returns none once the chain is closed or the task is canceled.
fn next_turn<T: Owned>(wakeup: Notify, ask: fn() -> Turn<T>) -> T? {
  while not tasks.is_canceled() {
    match ask() {
      :work(item) => return item
      :wait(time) if time <= precise_stretch => _ = Timer.sleep(time)
      :wait(time) => _ = wakeup.wait(time - precise_stretch)
      :stop => break
    }
  }

  none
}

// The time since the chain was made, which is the clock that a Frame's times are on.
pub fn SwapChain.now(self) -> Duration uses Clock { Clock.monotonic() - @origin }

pub fn SwapChain.fences(self) -> Fences { @pacer.fences() }

pub fn SwapChain.interval(self) -> Count { @pacer.interval() }

// Even if the display hangs, a due refresh counts as missed once the refresh after it has come.
pub fn SwapChain.report(edit self) -> Report uses Clock, tasks {
  // If a panic has stopped every stage, none is left to close the chain.
  if @is_over() { @close() } else { @update_overdue() }

  // Each miss is either in the pacer's report or overdue, so this total doesn't fall as the display
  // wakes. It therefore still includes those that the last take had.
  known_misses = @pacer.report.missed + @overdue
  @pacer.report.with_misses(known_misses - @overdue_taken)
}

pub fn SwapChain.take_report(edit self) -> Report uses Clock, tasks {
  report = @report()
  _ = @pacer.take_report()
  @overdue_taken = @overdue
  report
}

pub fn SwapChain.resize(edit self, extent: Extent) { @pacer.resize(extent) }

// Gives the time at which the camera's shutter opens, on the clock of `now`. No stage has to be
// woken, since the refreshes that they're waiting for don't move.
pub fn SwapChain.pulse(edit self, time: Duration) { @pacer.pulse(time) }

// Ends each stage once it has finished its current frame. Frames in flight aren't shown, and no
// later refresh counts as missed.
pub fn SwapChain.close(edit self) uses Clock, tasks {
  @update_overdue()
  @is_closed = true
  for wakeup in @wakeups { wakeup.wake_all() }
}

internal fn SwapChain.join(edit self, stage: Stage) -> Notify? uses tasks {
  if @runners[Int(stage)] is not none { return none }
  end_wakes = @wakeups.map(wakeup => wakeup.wake_one_at_end())
  @runners[Int(stage)] = Runner { unit: tasks.current_unit(), end_wakes }
  @wakeups[Int(stage)]
}

internal fn SwapChain.leave(edit self, stage: Stage) uses Clock, tasks {
  runner = @runners[Int(stage)] else panic("a stage joins before it leaves")
  for wake in runner.end_wakes { wake.cancel() }
  @close()
}

internal fn SwapChain.begin_simulation(edit self) -> Turn<Lease<B?>> uses Clock, tasks {
  if @is_over() { return :stop }
  now = @now()
  match @pacer.try_start(now) {
    :go(frame) => :work(Lease { frame, buffer: @buffers[frame.buffer].take() })
    :wait_until(time) => :wait(time - now)
    :wait_for_fence => :wait(forever)
  }
}

internal fn SwapChain.finish_simulation(edit self, take lease: Lease<B>) uses Clock, tasks {
  now = @now()
  @pacer.signal_simulated(lease.frame.number, now) catch _ { panic("one thread simulates") }
  @put_back(lease)
  @wake(:drawing)
}

internal fn SwapChain.begin_drawing(edit self) -> Turn<Lease<B>> uses tasks {
  if @is_over() { return :stop }
  frame = @pacer.begin_drawing() else return :wait(forever)
  :work(@lend(frame))
}

internal fn SwapChain.finish_drawing(edit self, take lease: Lease<B>) uses Clock, tasks {
  now = @now()
  @pacer.signal_drawn(lease.frame.number, now) catch _ { panic("one thread draws") }
  @put_back(lease)
  @wake(:simulation)  // The new time may move the next start.
}

// Exchanges the buffer on the screen for a new one, in the same step as the pacer releases it.
internal fn SwapChain.flip(edit self, edit on_screen: Lease<B>?) -> Turn<Displayed>
    uses Clock, tasks {
  if @is_over() { return :stop }
  now = @now()
  outcome = @pacer.refresh(now)
  if outcome is not :not_due { @wake(:simulation) }
  :shown(displayed) = outcome else return :wait(@pacer.next_refresh - now)
  if on_screen.take() is some(replaced) { @put_back(replaced) }
  on_screen = @lend(displayed.frame)
  :work(displayed)
}

fn SwapChain.is_over(self) -> Bool {
  @is_closed or @runners.any(runner => runner?.unit.has_ended() else false)
}

fn SwapChain.update_overdue(edit self) {
  if @is_closed { return }
  now = @now()
  @overdue = @pacer.overdue_misses(now)
  @pacer.promise_past_refreshes(now)
}

fn SwapChain.lend(edit self, frame: Frame) -> Lease<B> {
  buffer = @buffers[frame.buffer].take() else panic("a fence completes when its buffer is back")
  Lease { frame, buffer }
}

fn SwapChain.put_back(edit self, take lease: Lease<B>) {
  Lease { frame, buffer } = take lease
  @buffers[frame.buffer] = buffer
}

fn SwapChain.wake(self, stage: Stage) { @wakeups[Int(stage)].wake_all() }
