// Totals of what has reached the screen, how fresh it was, and how well it kept to the camera.

import ./rate { Count }

pub type Report {
  // Due refreshes that got a new picture, and those that didn't. Counting begins at the first
  // picture.
  pub readonly shown: Size = 0,
  pub readonly missed: Int = 0,
  // Frames that were shown after the refresh that they were meant for.
  pub readonly late: Size = 0,
  // Finished frames that newest-only display passed over.
  pub readonly discarded: Size = 0,
  // A frame's delay runs from the start of its simulation to the refresh that shows it.
  pub readonly last_delay: Duration = 0s,
  pub readonly worst_delay: Duration = 0s,
  total_delay: Duration = 0s,
  // The camera's pulses and the largest size of their errors, even of those that moved nothing.
  pub readonly pulses: Size = 0,
  pub readonly worst_pulse_error: Duration = 0s,
}
  claim @late <= @shown

Report is Equal

Report is Shown {
  fn text(self) -> Text {
    frames = "{@shown} shown, {@missed} missed, {@late} late, {@discarded} discarded, "
      + "delay {@mean_delay()} on average and {@worst_delay} at worst"
    if @pulses == 0 { return frames }
    noun = if @pulses == 1 { "pulse" } else { "pulses" }
    "{frames}, {@pulses} {noun}, error {@worst_pulse_error} at worst"
  }
}

internal fn Report.new() -> Report { Report {} }

// This is 0s if nothing has been shown.
pub fn Report.mean_delay(self) -> Duration {
  if @shown == 0 { 0s } else { @total_delay / @shown }
}

internal fn Report.with_misses(self, missed: Int) -> Report { Report { ..self, missed } }

internal fn Report.record_misses(edit self, count: Count) {
  @missed = @missed.checked_add(count) else panic("fewer than 2^63 refreshes are missed")
}

internal fn Report.record_frame(edit self, delay: Duration, is_late: Bool, discarded: Size) {
  proved require @discarded + discarded <= 1 << 56

  @shown += 1
  @late += Int(is_late)
  @discarded += discarded
  @last_delay = delay
  @worst_delay = max(@worst_delay, delay)
  @total_delay += delay
}

internal fn Report.record_pulse(edit self, error: Duration) {
  @pulses += 1
  @worst_pulse_error = max(@worst_pulse_error, error.abs())
}

internal spec fn Report.is_blank(self) -> Bool {
  @shown == @missed == @late == @discarded == @pulses == 0
    and @last_delay == @worst_delay == @total_delay == @worst_pulse_error == 0s
}

// The totals for frames are those of `before`, with this one frame added.
internal spec fn Report.adds_frame(
  self,
  before: Report,
  delay: Duration,
  is_late: Bool,
  discarded: Int,
) -> Bool {
  @shown == before.shown + 1
    and @late == before.late + Int(is_late)
    and @discarded == before.discarded + discarded
    and @last_delay == delay
    and @worst_delay == max(before.worst_delay, delay)
    and @total_delay == before.total_delay + delay
    and @pulses == before.pulses
    and @worst_pulse_error == before.worst_pulse_error
}

internal spec fn Report.has_same_frames(self, before: Report) -> Bool {
  self == Report { ..before, missed: @missed }
}

// The totals are those of `before`, with this one pulse added.
internal spec fn Report.adds_pulse(self, before: Report, error: Duration) -> Bool {
  @pulses == before.pulses + 1
    and @worst_pulse_error == max(before.worst_pulse_error, max(error, -error))
    and self == Report { ..before, pulses: @pulses, worst_pulse_error: @worst_pulse_error }
}
