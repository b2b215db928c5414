// Systems whose motion is known, and integrators and states of them, for the other tests.

import math { pi }
import ./grid { Grid, IntState }
import ./integrator { Integrator }
import ./mechanics { Count, Force, Potential, State, System }
import ./range { Range }
import ./scheme { Scheme }

pub fn spring_energy(positions: [F64], stiffness: F64) -> F64 {
  positions.sum(x => stiffness * x * x / 2.0)
}

pub fn spring_force(positions: [F64], edit forces: [F64], stiffness: F64) {
  for at, x in positions { forces[at] -= stiffness * x }
}

// Each mass is on a spring of its own.
pub fn springs(masses: [F64], stiffness: F64, ranges: [Range] = []) -> System {
  System.new(masses, spring_energy(_, stiffness), spring_force(_, _, stiffness), ranges)
}

// A unit mass on a unit spring. Like the other integrators here, it takes leapfrog steps.
pub fn spring(step: F64) -> Integrator { Integrator(springs([1.0], 1.0), Scheme.leapfrog(), step) }

fn no_energy(_positions: [F64]) -> F64 { 0.0 }
pub fn no_force(_positions: [F64], edit _forces: [F64]) {}

// A body with no force on it.
pub fn coasting(step: F64, mass: F64 = 1.0) -> Integrator {
  Integrator(springs([mass], 0.0), Scheme.leapfrog(), step)
}

// A unit mass that feels no force, whatever its potential says, in steps of 1.
pub fn coasting_through(take potential: Potential) -> Integrator {
  Integrator(System([1.0], potential, no_force), Scheme.leapfrog(), 1.0)
}

// A unit mass under a force that its potential leaves out, in steps of 1.
pub fn driven_by(take force: Force) -> Integrator {
  Integrator(System([1.0], no_energy, force), Scheme.leapfrog(), 1.0)
}

// A unit mass with no force on it, which comes round at these ends.
pub fn free_body(low: F64, high: F64) -> System {
  System.new([1.0], no_energy, no_force, [Range { coordinate: 0, low, high }])
}

pub fn coasting_within(low: F64, high: F64, step: F64 = 1.0) -> Integrator {
  Integrator(free_body(low, high), Scheme.leapfrog(), step)
}

pub fn insist_within(positions: [F64], low: F64, high: F64) {
  if not (low <= positions[0] < high) { panic("{positions[0]} isn't from {low} up to {high}") }
}

fn fussy_energy(positions: [F64], low: F64, high: F64, push: F64) -> F64 {
  insist_within(positions, low, high)
  -push * positions[0]
}

fn fussy_force(positions: [F64], edit forces: [F64], low: F64, high: F64, push: F64) {
  insist_within(positions, low, high)
  forces[0] = push
}

// A unit mass under a steady push, whose force and potential panic outside its range.
pub fn fussy_body(low: F64, high: F64, push: F64 = 0.0) -> System {
  (potential, force) = (fussy_energy(_, low, high, push), fussy_force(_, _, low, high, push))
  System.new([1.0], potential, force, [Range { coordinate: 0, low, high }])
}

fn pendulum_energy(angles: [F64]) -> F64 {
  insist_within(angles, -pi, pi)
  1.0 - angles[0].cos()
}

fn pendulum_force(angles: [F64], edit forces: [F64]) {
  insist_within(angles, -pi, pi)
  forces[0] = -angles[0].sin()
}

// README.md's pendulum, with its angle kept from -pi to pi. It panics if it's shown any other.
pub fn pendulum() -> System {
  System.new([1.0], pendulum_energy, pendulum_force, [Range { coordinate: 0, low: -pi, high: pi }])
}

pub fn raised_energy(positions: [F64], offset: F64) -> F64 {
  spring_energy(positions, 1.0) + offset
}

// A unit spring with a constant added to its potential, which changes nothing about its motion.
pub fn raised_spring(offset: F64) -> System {
  System.new([1.0], raised_energy(_, offset), spring_force(_, _, 1.0))
}

// A unit mass on a soft spring and a stiff one, which together swing at 20 radians a unit of time.
pub fn two_springs(substeps: Count, fast_scheme: Scheme = Scheme.leapfrog()) -> System {
  (soft, stiff) = (spring_force(_, _, 1.0), spring_force(_, _, 399.0))
  System.split([1.0], spring_energy(_, 400.0), soft, stiff, substeps, fast_scheme)
}

fn hanging_energy(positions: [F64], stiffness: F64, weight: F64) -> F64 {
  spring_energy(positions[..1], stiffness) - weight * positions[0]
}

fn hanging_force(positions: [F64], edit forces: [F64], stiffness: F64, weight: F64) {
  forces[0] = weight - stiffness * positions[0]
}

// The first mass hangs on a spring, and rests at `weight / stiffness`. Any others are free.
pub fn hanging(masses: [F64], stiffness: F64, weight: F64) -> System {
  System.new(masses, hanging_energy(_, stiffness, weight), hanging_force(_, _, stiffness, weight))
}

// A unit mass under a constant force of -2. From position 1 at rest, it's at 1 - t^2.
pub fn dropped_weight() -> System { hanging([1.0], 0.0, -2.0) }

pub fn falling(step: F64) -> Integrator { Integrator(dropped_weight(), Scheme.leapfrog(), step) }

// Two numbers for events to watch.
pub fn above(state: State, level: F64) -> F64 { state.positions[0] - level }
pub fn momentum_of(state: State) -> F64 { state.momenta[0] }

pub fn point(position: F64, momentum: F64) -> State {
  State { positions: [position], momenta: [momentum] }
}

// A point that's counted in units.
pub fn counted(position: Int, momentum: Int, unit: F64 = 1.0) -> IntState {
  IntState { grid: Grid(unit, unit), positions: [position], momenta: [momentum] }
}

// A potential that's finite everywhere, but whose jump at 0 is too large for a float.
pub fn cliff(positions: [F64]) -> F64 { F64.max_value().copysign(positions[0]) }

fn gravity_energy(positions: [F64]) -> F64 { -1.0 / positions[0].hypot(positions[1]) }

fn gravity_force(positions: [F64], edit forces: [F64]) {
  cube = positions[0].hypot(positions[1]).powi(3)
  for at, x in positions { forces[at] = -x / cube }
}

// A planet in a plane, around a fixed sun.
pub fn kepler() -> System { System.new([1.0, 1.0], gravity_energy, gravity_force) }

// The start of an orbit whose period is 2 pi, and whose energy is -1/2.
pub fn perihelion(eccentricity: F64) -> State {
  speed = ((1.0 + eccentricity) / (1.0 - eccentricity)).sqrt()
  State { positions: [1.0 - eccentricity, 0.0], momenta: [0.0, speed] }
}

pub fn distance(a: State, b: State) -> F64 {
  others = b.positions + b.momenta
  var total = 0.0
  for at, value in a.positions + a.momenta { total = total.hypot(value - others[at]) }
  total
}
