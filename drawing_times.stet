// Guesses how long drawings take, on a GPU that may have several at once.
//
// The pacer isn't told whether that GPU queues them or overlaps them. It only sees when each frame
// was simulated and when it was drawn. So the only sure times are those of lone drawings, which had
// nothing ahead of them.

import ./history { History }
import ./settings { Cost, Settings }

// A drawing that has just finished, and its frame.
pub data Drawing {
  number: Size,
  // It was handed over before the frame ahead of it had been drawn.
  may_overlap: Bool,
  simulation_time: Duration,
  started_at: Duration,
  simulated_at: Duration,
  drawn_at: Duration,
  show_at: Duration,
}

// How a drawing is taken to have run.
// - `alone`: nothing was ahead of it.
// - `overlapped`: it ran alongside another, from as soon as it was simulated.
// - `unsure`: it may have done that, or may have waited its turn.
type Manner = alone | overlapped | unsure

// The last two times that weren't unsure. There are two so that one hitch isn't charged to the
// drawings behind it.
data LoneTimes { earlier: Duration = 0s, latest: Duration = 0s }

pub type DrawingTimes {
  pub readonly history: History,
  pub readonly last_drawn_at: Duration = 0s,
  lone_times: LoneTimes = LoneTimes {},
  // These two are frame numbers.
  last_drawn_alone: Size = 0,
  last_near_miss: Size? = none,
}

pub fn DrawingTimes.new(take history: History) -> DrawingTimes { DrawingTimes { history } }

pub spec fn DrawingTimes.with_history(self, history: History) -> DrawingTimes {
  DrawingTimes { ..self, history }
}

// Remembers a drawing, and returns how long it counts as having taken.
pub fn DrawingTimes.record(
  edit self,
  drawing: Drawing,
  settings: Settings,
  frame_time: Duration,
) -> Duration {
  proved require drawing.drawn_at >= max(drawing.simulated_at, @last_drawn_at)
  claim @last_drawn_at == drawing.drawn_at

  // A drawing is judged by those before it, so nothing is changed until this is all worked out.
  manner = @manner_of(drawing, settings)
  time = @time_of(drawing, manner)
  cost = Cost { simulation: drawing.simulation_time, drawing: time }
  repeat_limit = if not settings.is_worth_allowing_for(cost, frame_time) {
    none
  } else if manner == :unsure and @may_hide_heavy_work(drawing, settings, frame_time) {
    drawing.time_out()
  } else {
    time
  }

  @history.record(time, repeat_limit)
  @last_drawn_at = drawing.drawn_at
  if manner != :unsure {
    @lone_times = LoneTimes { earlier: @lone_times.latest, latest: time }
  }

  if manner == :alone { @last_drawn_alone = drawing.number }
  if drawing.is_near_miss(cost, settings, frame_time) { @last_near_miss = drawing.number }
  time
}

// Long after the last lone drawing, the history has had time to learn from a GPU that only queues,
// and frames would be aimed past its backlog. So one that's still late has overlapped, and the work
// has outgrown the lone times.
fn DrawingTimes.manner_of(self, drawing: Drawing, settings: Settings) -> Manner {
  if not drawing.may_overlap { return :alone }
  has_learned = drawing.number - @last_drawn_alone > settings.history + settings.buffers
  if has_learned and drawing.is_late() { :overlapped } else { :unsure }
}

// A drawing that ran alongside the one before took longer than the gap between them. If that gap
// were believed, frames would be aimed at refreshes that they can't meet, and would go on
// overlapping for being late. So an unsure one counts as no quicker than drawing alone, if it was
// out for that long.
fn DrawingTimes.time_of(self, drawing: Drawing, manner: Manner) -> Duration {
  gap = drawing.drawn_at - @could_begin_at(drawing.simulated_at)
  match manner {
    :alone => gap
    :overlapped => drawing.time_out()
    :unsure => max(gap, min(min(@lone_times.earlier, @lone_times.latest), drawing.time_out()))
  }
}

// Whether an unsure drawing may be a repeat of one that's as heavy as its whole time out.
//
// A miss bunches the next frames up, and a heavy drawing that then overlaps looks quick. If it were
// forgotten for that, it would miss again. That's no worry if the heavy one is too slow for the
// rate, or is the lone drawing that this one waited behind.
fn DrawingTimes.may_hide_heavy_work(
  self,
  drawing: Drawing,
  settings: Settings,
  frame_time: Duration,
) -> Bool {
  heaviest = @history.slowest_seen()
  @has_missed_lately(drawing.number, settings)
    and max(drawing.time_out(), heaviest) <= frame_time
    and @lone_times.latest < heaviest
}

// When the oldest unfinished drawing could have begun, if it has waited its turn.
pub fn DrawingTimes.could_begin_at(self, simulated_at: Duration) -> Duration {
  max(simulated_at, @last_drawn_at)
}

// How long to expect of each unfinished drawing if hoping for the best has lately failed, and
// otherwise none. `drawn` is the last frame that was drawn.
pub fn DrawingTimes.wary_estimate(
  self,
  drawn: Size,
  settings: Settings,
  frame_time: Duration,
) -> Duration? {
  if not @has_missed_lately(drawn, settings) { return none }
  if drawn <= settings.buffers { return frame_time }

  // A prediction that's too slow for the rate may be from a stall. One that's quicker than the last
  // lone drawing may be short, and then a frame that waited for a later refresh would miss that
  // too.
  predicted = @history.safe()
  is_short = predicted < @lone_times.latest <= frame_time
  if predicted > frame_time or is_short { none } else { predicted }
}

fn DrawingTimes.has_missed_lately(self, drawn: Size, settings: Settings) -> Bool {
  @last_near_miss is some(number) and drawn - number <= settings.history
}

// The longest that it can have taken.
fn Drawing.time_out(self) -> Duration { @drawn_at - @simulated_at }

fn Drawing.is_late(self) -> Bool { @drawn_at > @show_at }

// Whether it's late, but no later than work that fits the rate can be. Anything later is a stall.
fn Drawing.is_near_miss(self, cost: Cost, settings: Settings, frame_time: Duration) -> Bool {
  if not @is_late() { return false }

  // Work that fits takes up to a frame's time in each of its two stages, and may have started just
  // before its refresh.
  longest_work = frame_time * 2
  if @number > settings.buffers { return @drawn_at - @show_at <= longest_work }

  // A slow start says nothing about what follows, so the first frame in each buffer has to fit
  // itself.
  @drawn_at - @started_at <= longest_work and settings.fits(cost, 0s, frame_time)
}
