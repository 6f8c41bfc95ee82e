// Judges how a frame's work compares with the rate, which decides drops and recoveries.

part of framepace

fn Pacer.effort(self, number: Size, shown_at: Duration) -> Effort {
  proved require number >= 1
  claim if @settings.is_in_range() {
    (result == :strained) == not @fits_rate(number, shown_at)
      and (result == :spare) == @has_time_to_spare(number)
  }

  // The margin allows for time that isn't measured, such as a display that wakes late. A frame that
  // was shown in time to keep the buffers going round has lost too little of that to matter.
  cost = @slot(number).cost
  kept_up = shown_at - @slot(number).started_at <= @frame_time() * (@chain.buffers - 1)
  margin = if kept_up { 0s } else { @settings.margin }
  if not @settings.fits(cost, margin, @frame_time()) { return :strained }

  // The predictions have to fit too. Otherwise frames would start too early for the faster rate,
  // and recovering would itself cause a miss.
  predicted = @predicted_cost()
  feared = Cost {
    simulation: max(cost.simulation, predicted.simulation),
    drawing: max(cost.drawing, predicted.drawing),
  }

  if @is_spare(feared) { :spare } else { :kept }
}

// Whether frames of this cost would leave time to spare at the next faster rate.
fn Pacer.is_spare(self, cost: Cost) -> Bool {
  if @rate.interval == @rate.fastest_interval { return false }
  faster = @settings.period * @rate.faster_interval()
  @settings.fits(cost, @settings.margin, faster * (100 - @settings.spare_percent) / 100)
}

// The time to allow for each stage.
fn Pacer.predicted_cost(self) -> Cost {
  Cost { simulation: @simulation_times.safe(), drawing: @drawing_times.history.safe() }
}
