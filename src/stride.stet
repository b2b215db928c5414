// The latest whole step of a run, and the motion within it, in floating point.

import ./errors { Breakdown }
import ./integrator { Integrator }
import ./mechanics { State }
import ./motion { Motion }
import ./range { FloatRanges, are_within, confine }
import ./view { View }

// Step 0 is the start of the run, which is both before and after it.
pub type Stride {
  pub readonly step: Size,
  pub readonly step_time: F64,
  start_time: F64,
  pub readonly end_time: F64,
  pub readonly before: View,
  pub readonly after: View,
  // Shorter steps keep to these.
  float_ranges: FloatRanges,
}

pub fn Stride.new(start: any Motion, step_time: F64) -> Stride {
  view = start.view()
  Stride {
    step: 0,
    step_time,
    start_time: 0.0,
    end_time: 0.0,
    before: view,
    after: view,
    float_ranges: start.float_ranges(),
  }
}

// Moves on to the next step, which ends at this time and where the motion now is.
pub fn Stride.move_to(edit self, time: F64, motion: any Motion) {
  @step += 1
  @start_time = replace(edit @end_time, time)
  @before = replace(edit @after, motion.view())
}

// The time after a share of this step. Rounding never takes it past the step's end.
pub fn Stride.time_at(self, share: F64) -> F64 {
  claim if @end_time.is_finite() { result.is_finite() }

  time = @start_time + share * @step_time
  if share < 1.0 and time.abs() < @end_time.abs() { time } else { @end_time }
}

// The state at a time that this step covers, which may be a rounding error past its end.
pub fn Stride.state_at(self, integrator: Integrator, time: F64) -> State fails Breakdown {
  if time.abs() < @end_time.abs() {
    @state_into(integrator, time - @start_time)
  } else {
    @follow(integrator, @after, time - @end_time)
  }
}

// The state this long after the step's start.
pub fn Stride.state_into(self, integrator: Integrator, elapsed: F64) -> State fails Breakdown {
  @follow(integrator, @before, elapsed)
}

fn Stride.follow(self, integrator: Integrator, from: View, elapsed: F64) -> State fails Breakdown {
  claim if succeeds { result.is_finite() }
  claim if succeeds { are_within(result.positions, integrator.system.given_ranges) }

  // A step of length 0 would still evaluate the forces, and could change the sign of a zero.
  var state = if elapsed == 0.0 {
    from.true_state()
  } else {
    integrator.shorter_step(from.true_state(), elapsed, @float_ranges) catch cause {
      fail Breakdown { step: @step, cause }
    }
  }

  if not state.is_finite() { fail Breakdown { step: @step, cause: :not_finite } }
  confine(edit state.positions, integrator.system.given_ranges)
  state
}
