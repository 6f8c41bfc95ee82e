// A slow model of the display's refreshes, which tries them one at a time.

import framepace { Settings }

pub type Refreshes {
  settings: Settings,
  // The number of the next due refresh.
  pub readonly due: Int,
  // The time of each refresh, as far as the one that begins the latest move.
  times: List<Duration> = [0s],
}

pub fn Refreshes.new(settings: Settings) -> Refreshes {
  Refreshes { settings, due: fastest_interval(settings) }
}

pub fn fastest_interval(settings: Settings) -> Int {
  camera = settings.rate.camera_interval
  var interval = 1
  while settings.period * interval < settings.min_frame_time
      or (camera % interval != 0 and interval % camera != 0) {
    interval += 1
  }

  interval
}

pub fn Refreshes.time_of(self, number: Int) -> Duration {
  last = @times.size - 1
  @times.get(number) else (@times[last] + @settings.period * (number - last))
}

// Returns the pulse's error. `promised` has the times of the refreshes that frames are meant for,
// and of any that the simulation is waiting for.
pub fn Refreshes.pulse(edit self, time: Duration, promised: [Duration]) -> Duration {
  var error = forever
  reach = (time - @time_of(@due)).abs() / @settings.period + @settings.rate.camera_interval + 1
  for number in @due - reach..=@due + reach {
    after = time - @time_of(@due) - @settings.period * (number - @due)
    if number % @settings.rate.camera_interval == 0 and after.abs() < error.abs() { error = after }
  }

  largest = @settings.period * @settings.max_move_percent / 100
  move = error.clamp(-largest, largest)
  is_waiting = @due < @times.size - 1
  if move != 0s and not is_waiting {
    while @times.size <= @due or promised.any(at => at >= @time_of(@times.size)) {
      @times.push(@time_of(@times.size))
    }

    @times.push(@time_of(@times.size) + move)
  }

  error
}

pub fn Refreshes.due_after(self, number: Int, interval: Int) -> Int {
  var next = number + interval
  while next % min(interval, @settings.rate.camera_interval) != 0 { next += 1 }
  next
}

// The refresh that the display wakes for, and the due ones that it slept through.
pub data Waking { number: Int, at: Duration, slept_through: List<Duration> }

// Returns none if no refresh is due.
pub fn Refreshes.wake(edit self, now: Duration, interval: Int) -> Waking? {
  if now < @time_of(@due) { return none }
  var latest = @due, slept_through = List<Duration>()
  while @time_of(latest + 1) <= now { latest += 1 }
  while @due < latest {
    slept_through.push(@time_of(@due))
    @due = @due_after(@due, interval)
  }

  @due = @due_after(latest, interval)
  Waking { number: latest, at: @time_of(latest), slept_through }
}
