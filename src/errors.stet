// The failures that several modules share.

// An argument that can't be used.
pub type InputError = bad_mass(Size)

pub InputError is Shown {
  fn text(self) -> Text {
    match self {
      :bad_mass(at) => "the mass of coordinate {at} has to be positive and finite"
    }
  }
}
