// The failures that several modules share.

// An argument that can't be used.
pub type InputError =
  | bad_mass(Size)
  | bad_step
  | wrong_size
  | state_not_finite
  | bad_unit
  | outside_grid
  | bad_span
  | span_too_long
  | no_steps_to_try
  | energy_not_finite
  | bad_tolerance
  | relative_to_zero
  | grid_too_coarse
  | bad_time(Size)
  | bad_range(Int)
  | outside_range(Size)

pub InputError is Shown {
  fn text(self) -> Text {
    match self {
      :bad_mass(at) => "the mass of coordinate {at} has to be positive and finite"
      :bad_step =>
        "the step has to be finite and not 0, and a float has to hold its ratio to each mass"
      :wrong_size => "a state needs one position and one momentum for each mass"
      :state_not_finite => "the state has a number that isn't finite"
      :bad_unit =>
        "a grid's units have to be positive, and a float has to hold 2^63 of each, and their ratio"
      :outside_grid => "the state overflows 64 bits on this grid, so use larger units"
      :bad_span => "a span of time has to be positive and finite"
      :span_too_long => "the span takes more steps than can be counted"
      :no_steps_to_try => "a search's fewest_steps can't be more than its most_steps"
      :energy_not_finite => "the starting state's energy isn't finite"
      :bad_tolerance =>
        "the tolerance has to be positive, finite, and at least 2^-52 of the starting energy's size"
      :relative_to_zero => "the starting energy is 0, so the tolerance has to be absolute"
      :grid_too_coarse => "the step that met the tolerance freezes a body or rounds away its force, so use smaller units"
      :bad_time(at) => "watched time {at} has to be finite, have the sign of the run's times, and be within the run"
      :bad_range(at) => "coordinate {at} has to exist and have just one range, whose length is positive and finite, and whose ends on a grid differ and fit in 64 bits"
      :outside_range(at) => "an integer run has to start with coordinate {at} in its range"
    }
  }
}

// A run couldn't go on. Steps are counted from 1, and 0 means the starting state.
pub data Breakdown { step: Size, cause: Cause }

pub type Cause = not_finite | overflow

pub Breakdown is Shown {
  fn text(self) -> Text {
    match @cause {
      :not_finite => "a number became infinite or NaN at step {@step}"
      :overflow => "a position or a momentum overflowed 64 bits at step {@step}"
    }
  }
}
