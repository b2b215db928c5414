// Separates an energy error's wobble from its steady drift, by fitting a straight line to it. The
// line is the drift, and what's left is the wobble.

// A sine wave's height from trough to crest is about this many times its root mean square.
const wobble_height = 3.0

// What a run did to the energy, in the system's own units of energy.
pub data EnergyReport {
  initial: F64,
  // The farthest that any measurement was from the initial energy.
  largest_error: F64,
  // How much the line of best fit rises from the run's start to its end. A loss is negative.
  drift: F64,
  // The root mean square of the measurements' distances from that line.
  wobble: F64,
}

// Whether the drift is larger than the wobble's full height. It takes two periods of the slowest
// wobble to tell, since part of one wobble looks just like a drift.
pub fn EnergyReport.is_drifting(self) -> Bool {
  // The factor that README.md promises is written out, so that it can't change with the constant.
  claim result == (@drift.abs() > 3.0 * @wobble)

  // A gain or a loss with no wobble is never missed, and a level line is never called a drift.
  claim if @wobble == 0.0 and (@drift > 0.0 or @drift < 0.0) { result }
  claim if @drift == 0.0 and @wobble >= 0.0 { not result }

  @drift.abs() > wobble_height * @wobble
}

pub fn EnergyReport.is_finite(self) -> Bool {
  // A run's claims call this too, so it needs a claim of its own against leaving a number out.
  claim result == every value in [@initial, @largest_error, @drift, @wobble] { value.is_finite() }

  @initial.is_finite() and @largest_error.is_finite() and @drift.is_finite() and @wobble.is_finite()
}

// Fits the line by least squares as measurements come in, so a long run needs no more memory than a
// short one. It works on errors and not on energies, whose leading digits would swamp the sums.
internal type EnergyMeter {
  initial: F64,
  largest_error: F64 = 0.0,
  count: F64 = 1.0,
  last_step: F64 = 0.0,
  mean_step: F64 = 0.0,
  mean_error: F64 = 0.0,
  // The sum of the squares of the steps' distances from their mean.
  step_spread: F64 = 0.0,
  slope: F64 = 0.0,
  // The root of the sum of the squares of the errors' distances from the line.
  scatter: F64 = 0.0,
}

// The initial energy counts as the measurement at step 0.
internal fn EnergyMeter.new(initial: F64) -> EnergyMeter { EnergyMeter { initial } }

// Adds a measurement, whose step has to be later than the last one's.
internal fn EnergyMeter.record(edit self, step: Size, energy: F64) {
  error = energy - @initial
  if error.abs() > @largest_error { @largest_error = error.abs() }

  (step_gap, error_gap) = (F64(step) - @mean_step, error - @mean_error)
  miss = error_gap - @slope * step_gap
  weight = @count / (@count + 1.0)
  spread = @step_spread + weight * step_gap * step_gap

  // The scatter grows by a share of how far the line so far missed this measurement. The usual
  // formula, the total less what the line explains, would lose a small wobble on a large drift.
  @scatter = @scatter.hypot(miss * (weight * @step_spread / spread).sqrt())
  @slope += miss * (weight * step_gap / spread)
  @step_spread = spread
  @count += 1.0
  @mean_step += step_gap / @count
  @mean_error += error_gap / @count
  @last_step = F64(step)
}

internal fn EnergyMeter.report(self) -> EnergyReport {
  EnergyReport {
    initial: @initial,
    largest_error: @largest_error,
    drift: @slope * @last_step,
    wobble: @scatter / @count.sqrt(),
  }
}
