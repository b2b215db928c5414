// The failures that several modules share.

// An argument that can't be used.
pub type InputError = bad_mass(Size) | bad_step | wrong_size | state_not_finite

pub InputError is Shown {
  fn text(self) -> Text {
    match self {
      :bad_mass(at) => "the mass of coordinate {at} has to be positive and finite"
      :bad_step => "the step has to be finite, and can't be 0"
      :wrong_size => "a state needs one position and one momentum for each mass"
      :state_not_finite => "the state has a number that isn't finite"
    }
  }
}

// A run couldn't go on. Steps are counted from 1, and 0 means the starting state.
pub data Breakdown { step: Size, cause: Cause }

pub type Cause = not_finite

pub Breakdown is Shown {
  fn text(self) -> Text {
    match @cause {
      :not_finite => "a number became infinite or NaN at step {@step}"
    }
  }
}
