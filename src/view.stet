// Where a motion's positions really are, and what the caller is shown of them.
//
// The caller's functions and findings are only ever shown positions in the ranges that were given.
// Motion on a grid comes round at the rounded ends, so a true position can stray just outside
// those. It's then confined for showing: the caller gets the nearest float inside.

import ./mechanics { State }

// A true position that's outside the range that was given.
pub data Stray { coordinate: Size, position: F64 }

// A motion's state, in floats. Strays are rare, so listing them spares a second copy of the state.
pub data View { shown: State, strays: List<Stray> }

// Motion in floats has to go on from here, or it could start up to half a unit off.
pub fn View.true_state(self) -> State {
  var state = copy @shown
  for Stray { coordinate, position } in @strays { state.positions[coordinate] = position }
  state
}
