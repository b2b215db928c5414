// States as whole numbers.

import ./errors { InputError }
import ./mechanics { State, is_positive }

// 2^63, the first number that's too large for an Int.
const int_limit = 9_223_372_036_854_775_808.0

// The position and the momentum that the integer 1 stands for. The integers have 64 bits, so a unit
// of 1e-15 reaches about 9,200 either side of 0.
pub type Grid { pub readonly position_unit: F64, pub readonly momentum_unit: F64 }

pub fn Grid.new(position_unit: F64, momentum_unit: F64) -> Grid fails InputError {
  if not (is_unit(position_unit) and is_unit(momentum_unit)) { fail :bad_unit }
  Grid { position_unit, momentum_unit }
}

// Every integer has to stand for a finite float.
fn is_unit(unit: F64) -> Bool { is_positive(unit * int_limit) }

// Positions and momenta, counted in a grid's units.
pub data IntState { grid: Grid, positions: List<Int>, momenta: List<Int> }

// Rounds a state to the nearest point of the grid.
pub fn Grid.snap(self, state: State) -> IntState fails InputError {
  if not state.is_finite() { fail :state_not_finite }
  IntState {
    grid: self,
    positions: to_counts(state.positions, @position_unit),
    momenta: to_counts(state.momenta, @momentum_unit),
  }
}

// A float has only 53 bits, so this may round. To run backward, keep the IntState itself.
pub fn IntState.to_floats(self) -> State {
  State {
    positions: to_values(@positions, @grid.position_unit),
    momenta: to_values(@momenta, @grid.momentum_unit),
  }
}

fn to_counts(values: [F64], unit: F64) -> List<Int> fails InputError {
  values.map(value => nearest_int(value / unit) else fail InputError.outside_grid)
}

internal fn to_values(counts: [Int], unit: F64) -> List<F64> {
  counts.map(count => F64(count) * unit)
}

// Halves round away from 0, so that opposite amounts round to opposite integers.
internal fn nearest_int(amount: F64) -> Int? {
  // The integer form's rules call this too, so it needs claims of its own against clamping.
  claim (result is not none) == (-int_limit <= amount < int_limit)
  claim if result is some(count) { F64(count) == amount.round() }

  amount.round().to_int()
}
