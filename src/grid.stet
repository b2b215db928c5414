// States as whole numbers.

import ./errors { InputError }
import ./mechanics { State, is_positive }

// 2^63, the first number that's too large for an Int.
const int_limit = 9_223_372_036_854_775_808.0

// The position and the momentum that the integer 1 stands for. The integers have 64 bits, so a unit
// of 1e-15 reaches about 9,200 either side of 0.
pub type Grid { pub readonly position_unit: F64, pub readonly momentum_unit: F64 }
  claim is_unit(@position_unit) and is_unit(@momentum_unit)

pub fn Grid.new(position_unit: F64, momentum_unit: F64) -> Grid fails InputError {
  if not (is_unit(position_unit) and is_unit(momentum_unit)) { fail :bad_unit }

  // Every drift is scaled by this, so it mustn't overflow or lose its digits.
  ratio = momentum_unit / position_unit
  if ratio < F64.smallest_normal() or not ratio.is_finite() { fail :bad_unit }
  Grid { position_unit, momentum_unit }
}

// Every integer has to stand for a finite float.
fn is_unit(unit: F64) -> Bool { is_positive(unit * int_limit) }

// Positions and momenta, counted in a grid's units.
pub data IntState { grid: Grid, positions: List<Int>, momenta: List<Int> }

// Rounds a state to the nearest point of the grid.
pub fn Grid.snap(self, state: State) -> IntState fails InputError {
  claim succeeds
    == (all_counts_fit(state.positions, @position_unit)
      and all_counts_fit(state.momenta, @momentum_unit))
  claim if succeeds {
    identical(result.grid, self)
      and are_nearest(result.positions, state.positions, @position_unit)
      and are_nearest(result.momenta, state.momenta, @momentum_unit)
  }

  if not state.is_finite() { fail :state_not_finite }
  IntState {
    grid: self,
    positions: to_counts(state.positions, @position_unit),
    momenta: to_counts(state.momenta, @momentum_unit),
  }
}

// Counted in this unit, each value fits in 64 bits.
spec fn all_counts_fit(values: [F64], unit: F64) -> Bool {
  every value in values { value.is_finite() and -int_limit <= value / unit < int_limit }
}

spec fn are_nearest(counts: [Int], values: [F64], unit: F64) -> Bool {
  counts.size == values.size
    and every at in 0..counts.size { F64(counts[at]) == (values[at] / unit).round() }
}

// A float has only 53 bits, so this may round. To run backward, keep the IntState itself.
pub fn IntState.to_floats(self) -> State {
  // The prover follows floats only up to 1e60, and a unit can be far larger.
  tested claim result.is_finite()

  State {
    positions: to_values(@positions, @grid.position_unit),
    momenta: to_values(@momenta, @grid.momentum_unit),
  }
}

fn to_counts(values: [F64], unit: F64) -> List<Int> fails InputError {
  values.map(value => nearest_int(value / unit) else fail InputError.outside_grid)
}

internal fn to_values(counts: [Int], unit: F64) -> List<F64> {
  counts.map(count => F64(count) * unit)
}

// Halves round away from 0, so that opposite amounts round to opposite integers.
internal fn nearest_int(amount: F64) -> Int? {
  // The integer form's rules call this too, so it needs claims of its own against clamping.
  claim (result is not none) == (-int_limit <= amount < int_limit)
  claim if result is some(count) { F64(count) == amount.round() }

  amount.round().to_int()
}
