// What moves: masses, the forces on them, and their state.

import ./errors { InputError }
import ./range { Interval, Range, by_coordinate, is_kept }
import ./scheme { Scheme }

// Writes the force on each coordinate, given the positions. The forces start out as zeros, so it
// may either assign them or add to them.
//
// It's a stored function and not a closure, because then it can't remember anything or use a port.
// Running backward relies on getting the same forces at the same positions.
pub type Force = fn(positions: [F64], edit forces: [F64])

// Returns the potential energy of all the forces, given the positions.
pub type Potential = fn(positions: [F64]) -> F64

// A position and a momentum for each coordinate. A body in space has three coordinates.
pub data State { positions: List<F64>, momenta: List<F64> }

pub fn State.is_finite(self) -> Bool {
  claim result == every value in @positions + @momenta { value.is_finite() }

  @positions.all(value => value.is_finite()) and @momenta.all(value => value.is_finite())
}

pub type Count = Size where it >= 1

internal data FastPart { force: Force, substeps: Count, scheme: Scheme }

// Masses and the forces on them. Unless it's split, all of its force counts as slow.
pub type System {
  pub readonly masses: List<F64>,
  potential: Potential,
  internal slow: Force,
  internal fast: FastPart?,
  // Each is at its coordinate's place. The coordinates after the last of these have none.
  internal readonly given_ranges: List<Interval?>,
}
  claim @given_ranges.size <= @masses.size

// Takes a mass for each coordinate, so a body in space has its mass listed three times.
pub fn System.new(
  masses: [F64],
  take potential: Potential,
  take force: Force,
  ranges: [Range] = [],
) -> System fails InputError {
  claim if succeeds {
    every given in ranges { is_kept(given, result.given_ranges) }
  }

  if masses.find_where(mass => not is_positive(mass)) is some(coordinate) {
    fail :bad_mass(coordinate)
  }

  System {
    masses,
    potential,
    slow: force,
    fast: none,
    given_ranges: by_coordinate(ranges, masses.size),
  }
}

// Makes a system whose force is the sum of two parts, so that a costly part that changes slowly is
// evaluated less often than a cheap one that changes fast. The potential is that of both parts.
//
// A scheme's kicks then use only the slow part. Each of its drifts becomes `substeps` steps of
// `fast_scheme` under the fast part, which is known as r-RESPA, or the impulse method.
pub fn System.split(
  masses: [F64],
  take potential: Potential,
  take slow: Force,
  take fast: Force,
  substeps: Count,
  take fast_scheme: Scheme = Scheme.leapfrog(),
  ranges: [Range] = [],
) -> System fails InputError {
  claim if succeeds {
    every given in ranges { is_kept(given, result.given_ranges) }
  }

  fast_part = FastPart { force: fast, substeps, scheme: fast_scheme }
  System { ..System.new(masses, potential, slow, ranges), fast: fast_part }
}

// Returns the kinetic energy plus the potential energy.
pub fn System.energy(self, state: State) -> F64 {
  require state.positions.size == @masses.size, state.momenta.size == @masses.size

  var twice_kinetic = 0.0
  for at, momentum in state.momenta { twice_kinetic += momentum * (momentum / @masses[at]) }
  twice_kinetic / 2.0 + @potential(state.positions)
}

internal fn System.coordinates(self) -> List<Int> { List.filled_by(@masses.size, at => Int(at)) }

// Returns the whole force on each coordinate, both slow and fast.
internal fn System.forces(self, positions: [F64]) -> List<F64> {
  var slow = List.filled(positions.size, 0.0), fast = List.filled(positions.size, 0.0)
  @slow(positions, edit slow)
  if @fast is some(fast_part) { fast_part.force(positions, edit fast) }
  List.filled_by(positions.size, at => slow[at] + fast[at])
}

// Whether a number can be a mass, a unit or a span. Infinity and NaN can't.
pub fn is_positive(value: F64) -> Bool { value > 0.0 and value.is_finite() }
