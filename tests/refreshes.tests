// A slow model of the display's refreshes, which tries them one at a time.

import framepace { Settings }

pub type Refreshes {
  settings: Settings,
  // The number of the next due refresh.
  pub readonly due: Int = 1,
}

pub fn Refreshes.new(settings: Settings) -> Refreshes { Refreshes { settings } }

pub fn Refreshes.time_of(self, number: Int) -> Duration { @settings.period * number }

pub fn Refreshes.due_after(self, number: Int, interval: Int) -> Int {
  var next = number + interval
  while next % min(interval, @settings.rate.camera_interval) != 0 { next += 1 }
  next
}

// The refresh that the display wakes for, and the due ones that it slept through.
pub data Waking { at: Duration, slept_through: List<Duration> }

// Returns none if no refresh is due.
pub fn Refreshes.wake(edit self, now: Duration, interval: Int) -> Waking? {
  if now < @time_of(@due) { return none }
  var latest = @due, slept_through = List<Duration>()
  while @time_of(latest + 1) <= now { latest += 1 }
  while @due < latest {
    slept_through.push(@time_of(@due))
    @due = @due_after(@due, interval)
  }

  @due = @due_after(latest, interval)
  Waking { at: @time_of(latest), slept_through }
}
