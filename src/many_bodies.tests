// Systems of several bodies, for the tests of the checks on a grid.

import ./mechanics { State, System }
import ./range { Range }

// A system, and where it starts.
pub type Scene = (System, State)

// A sun, a planet and an asteroid in a plane, and the first coordinates of each pair of them.
const sky_masses = [1.0, 1.0, 1e-3, 1e-3, 1e-13, 1e-13]
const sky_pairs = [(0, 2), (0, 4), (2, 4)]

fn sky_energy(positions: [F64]) -> F64 {
  sky_pairs.sum(((a, b)) => {
    gap = (positions[b] - positions[a]).hypot(positions[b + 1] - positions[a + 1])
    -sky_masses[a] * sky_masses[b] / gap
  })
}

fn sky_force(positions: [F64], edit forces: [F64]) {
  for (a, b) in sky_pairs {
    gap = [positions[b] - positions[a], positions[b + 1] - positions[a + 1]]
    strength = sky_masses[a] * sky_masses[b] / gap[0].hypot(gap[1]).powi(3)
    for axis, part in gap {
      forces[a + axis] += strength * part
      forces[b + axis] -= strength * part
    }
  }
}

pub fn sky() -> System { System(sky_masses, sky_energy, sky_force) }

// A part of a potential that depends on just one coordinate.
pub type Term = pendulum(F64) | sine | spring(F64, F64) | slope(F64)

fn Term.energy_and_force(self, x: F64) -> (F64, F64) {
  match self {
    :pendulum(weight) => (weight * (1.0 - x.cos()), -weight * x.sin())
    :sine => (x.sin(), -x.cos())
    :spring(stiffness, balance) =>
      (stiffness * (x - balance).powi(2) / 2.0, stiffness * (balance - x))
    :slope(push) => (-push * x, push)
  }
}

fn terms_energy(positions: [F64], terms: List<Term>) -> F64 {
  var energy = 0.0
  for at, term in terms { energy += term.energy_and_force(positions[at]).0 }
  energy
}

fn terms_force(positions: [F64], edit forces: [F64], terms: List<Term>) {
  for at, term in terms { forces[at] = term.energy_and_force(positions[at]).1 }
}

// A body of one coordinate, which acts on no other.
pub data Loner {
  term: Term = :slope(0.0),
  position: F64 = 0.0,
  momentum: F64 = 0.0,
  mass: F64 = 1.0,
}

pub fn loners(bodies: [Loner], ranges: [Range] = []) -> Scene {
  (terms, masses) = (bodies.map(body => body.term), bodies.map(body => body.mass))
  (positions, momenta) = (bodies.map(body => body.position), bodies.map(body => body.momentum))
  system = System(masses, terms_energy(_, terms), terms_force(_, _, terms), ranges)
  (system, State { positions, momenta })
}

// A row of unit masses, each on a spring from the one before it. The first spring is tied at 0.
pub data Link { stiffness: F64, length: F64 }

fn stretch(positions: [F64], links: [Link], at: Size) -> F64 {
  positions[at] - (if at == 0 { 0.0 } else { positions[at - 1] }) - links[at].length
}

pub fn chain_energy(positions: [F64], links: List<Link>) -> F64 {
  var energy = 0.0
  for at, link in links {
    energy += link.stiffness * stretch(positions, links, at).powi(2) / 2.0
  }

  energy
}

pub fn chain_force(positions: [F64], edit forces: [F64], links: List<Link>) {
  for at, link in links {
    tension = link.stiffness * stretch(positions, links, at)
    forces[at] -= tension
    if at > 0 { forces[at - 1] += tension }
  }
}

pub table Terrain | sign: F64 {
  hilltop         | -1.0
  valley          | 1.0
  level           | 0.0
}

pub type Axes = Int where 1 <= it <= 3

// A body at its point of balance. Its own coordinates act on each other.
pub data Balanced { terrain: Terrain, axes: Axes, place: u8, steepness: u8 }
pub type Landscape = List<Balanced> where it.size <= 4

pub fn Balanced.balance(self, axis: Int) -> F64 { F64(@place) / F64(7 + 2 * axis) }

// Returns the energy, and adds the forces. Coordinate 0 is pushed, and 1 is free. Then come all the
// bodies' first axes, and so on, with the axes that a body doesn't use left free.
fn survey(positions: [F64], edit forces: [F64], bodies: [Balanced], push: F64) -> F64 {
  var energy = -push * positions[0]
  forces[0] += push
  for index, body in bodies {
    height = body.terrain.sign * (1.0 + F64(body.steepness)) / 64.0
    own = List.filled_by(body.axes, axis => 2 + axis * bodies.size + index)
    offsets = List.filled_by(body.axes, axis => positions[own[axis]] - body.balance(axis))
    for axis, offset in offsets {
      energy += height * (1.0 - offset.cos())
      forces[own[axis]] -= height * (offset.sin() + offsets.sum().sin())
    }

    energy += height * (1.0 - offsets.sum().cos())
  }

  energy
}

fn landscape_energy(positions: [F64], bodies: List<Balanced>, push: F64) -> F64 {
  var forces = List.filled(positions.size, 0.0)
  survey(positions, edit forces, bodies, push)
}

fn landscape_force(positions: [F64], edit forces: [F64], bodies: List<Balanced>, push: F64) {
  _ = survey(positions, edit forces, bodies, push)
}

// What's beside the balanced bodies: one of this mass that's pushed, and one that coasts.
pub data Company { push: F64 = 0.0, mass: F64 = 1.0, speed: F64 = 0.0 }

pub fn landscape(bodies: [Balanced], company: Company = Company {}) -> Scene {
  var positions: List<F64> = [0.0, 0.0]
  for axis in 0..3 { positions += bodies.map(body => body.balance(axis)) }
  var masses = positions.map(_ => 1.0), momenta = positions.map(_ => 0.0)
  masses[0] = company.mass
  momenta[1] = company.speed

  potential = landscape_energy(_, copy bodies, company.push)
  system = System(masses, potential, landscape_force(_, _, copy bodies, company.push))
  (system, State { positions, momenta })
}
