import math { pi }
import ./grid { Grid }
import ./known_systems { hanging, point, spring_energy }
import ./mechanics { System }
import ./range { Range }
import ./scheme { Scheme }
import ./search { Search, Tolerance }

// The step that an integer search chooses, or none if it says that the grid is too coarse.
fn step_for(
  system: System,
  start: State,
  unit: F64,
  trial_span: F64,
  allowed_error: F64,
  scheme: Scheme = Scheme.leapfrog(),
) -> F64? {
  search = Search { tolerance: :absolute(allowed_error), trial_span }
  choice = search.choose_step_int(
    system,
    scheme,
    Grid(unit, unit).snap(start),
  ) catch :grid_too_coarse {
    return none
  }

  choice.integrator.step
}

// A sun, a planet and an asteroid in a plane, and the first coordinates of each pair of them.
const sky_masses = [1.0, 1.0, 1e-3, 1e-3, 1e-13, 1e-13]
const sky_pairs = [(0, 2), (0, 4), (2, 4)]

fn sky_energy(positions: [F64]) -> F64 {
  sky_pairs.sum(((a, b)) => {
    gap = (positions[b] - positions[a]).hypot(positions[b + 1] - positions[a + 1])
    -sky_masses[a] * sky_masses[b] / gap
  })
}

fn sky_force(positions: [F64], edit forces: [F64]) {
  for (a, b) in sky_pairs {
    gap = [positions[b] - positions[a], positions[b + 1] - positions[a + 1]]
    strength = sky_masses[a] * sky_masses[b] / gap[0].hypot(gap[1]).powi(3)
    for axis, part in gap {
      forces[a + axis] += strength * part
      forces[b + axis] -= strength * part
    }
  }
}

test "a grid on which an asteroid would ignore gravity is refused" {
  (sky, scheme) = (System(sky_masses, sky_energy, sky_force), Scheme.suzuki4())
  start = State {
    positions: [0.0, 0.0, 1.0, 0.0, -4.0, 0.0],
    momenta: [0.0, -1e-3, 0.0, 1e-3, 0.0, -0.5e-13],
  }

  expect step_for(sky, start, 1e-15, 25.0, 1e-12, scheme) is none
  expect step_for(sky, start, 1e-18, 25.0, 1e-12, scheme) == 25.0 / 288.0
  end = Integrator(sky, scheme, 25.0 / 288.0).advance_int(Grid(1e-18, 1e-18).snap(start), 288)
  positions = end.to_floats().positions
  expect (positions[4] - 3.995).hypot(positions[5] + 0.05) < 0.01
}

test "lost kicks may come to one unit, or a hundredth of the momentum, and no more" {
  (force, momentum, step) = each<(F64, F64, F64?)>(
    (0.5, 799.0, none),
    (0.5, 800.0, 1.0),
    (0.125, 10.0, none),
    (0.0625, 10.0, 1.0),
  )

  (body, start) = (hanging([1.0], 0.0, each(force, -force)), point(0.0, each(momentum, -momentum)))
  expect step_for(body, start, 1.0, 16.0, 1e6) == step
}

// A body that coasts under two steady forces. Those are in eighths of a unit.
type Push = Int where -20 <= it <= 20
type Speed = Int where 1 <= it <= 2000
data Coaster { slow: Push, fast: Push, speed: Speed }
type Coasters = List<Coaster> where it.size <= 4

fn steady(_positions: [F64], edit forces: [F64], pushes: List<F64>) {
  for at, push in pushes { forces[at] = push }
}

test "a grid is refused just if some body would coast on, though its forces should turn it" (
  coasters: Coasters,
) {
  (unit, sign) = (each(1.0, 0.03125), each(1.0, -1.0))
  slow = steady(_, _, coasters.map(body => F64(body.slow) / 8.0 * unit))
  fast = steady(_, _, coasters.map(body => F64(body.fast) / 8.0 * unit))
  system = System.split(coasters.map(_ => 1.0), spring_energy(_, 0.0), slow, fast, 2)
  start = State {
    positions: coasters.map(_ => 0.0),
    momenta: coasters.map(body => sign * F64(body.speed) * unit),
  }

  // A slow kick lasts half a step, and a fast one a quarter.
  is_wrong = coasters.any(body => {
    change = 2 * (body.slow + body.fast).abs()
    body.slow.abs() < 8 and body.fast.abs() < 16 and change > 1 and 100 * change > body.speed
  })

  expect step_for(system, start, unit, 16.0, 1e9) == if is_wrong { none } else { some(1.0) }
}

fn stepped_force(positions: [F64], edit forces: [F64], place: F64, beyond: F64) {
  forces[0] = if positions[0] < place { 0.5 } else { beyond }
}

test "lost kicks count even if they cancel by the trial's end" {
  system = System([1.0], spring_energy(_, 0.0), stepped_force(_, _, 80.0, -0.5))
  expect step_for(system, point(0.0, 10.0), 1.0, 16.0, 1e6) is none
}

test "one kick that's felt excuses the lost ones, if it comes within the trial" {
  (place, step) = each<(F64, F64?)>((160.0, 1.0), (161.0, none))
  system = System([1.0], spring_energy(_, 0.0), stepped_force(_, _, place, 1.0))
  expect step_for(system, point(0.0, 10.0), 1.0, 16.0, 1e6) == step
}

test "kicks are added up over the whole span, even if the trial's steps round short of it" {
  // A sixteenth of either span rounds to two ticks, and each such step loses a sixteenth of a unit.
  tick = 5e-324
  (ticks, step) = each<(F64, F64?)>((32.0, 2.0 * tick), (39.0, none))
  body = hanging([F64(1).ldexp(-73)], 0.0, F64(1).ldexp(1009))
  grid = Grid(F64(1).ldexp(-1060), F64(1).ldexp(-60))
  start = grid.snap(point(0.0, 10.0 * grid.momentum_unit))
  search = Search { tolerance: :absolute(1.0), trial_span: ticks * tick }
  choice = search.choose_step_int(body, Scheme.leapfrog(), start) catch :grid_too_coarse {
    expect step is none
    return
  }

  expect choice.integrator.step == step
}

// A part of a potential that depends on just one coordinate.
type Term = pendulum(F64) | sine | spring(F64, F64) | slope(F64)

fn Term.energy_and_force(self, x: F64) -> (F64, F64) {
  match self {
    :pendulum(weight) => (weight * (1.0 - x.cos()), -weight * x.sin())
    :sine => (x.sin(), -x.cos())
    :spring(stiffness, balance) =>
      (stiffness * (x - balance).powi(2) / 2.0, stiffness * (balance - x))
    :slope(push) => (-push * x, push)
  }
}

fn terms_energy(positions: [F64], terms: List<Term>) -> F64 {
  var energy = 0.0
  for at, term in terms { energy += term.energy_and_force(positions[at]).0 }
  energy
}

fn terms_force(positions: [F64], edit forces: [F64], terms: List<Term>) {
  for at, term in terms { forces[at] = term.energy_and_force(positions[at]).1 }
}

// Searches over 20, with each term's coordinate let go from its position. A mass is 1 unless it's
// given.
fn step_from_still(
  bodies: [(Term, F64)],
  unit: F64,
  allowed_error: F64,
  masses: [F64] = [],
) -> F64? {
  terms = bodies.map(body => body.0)
  all_masses = List.filled_by(terms.size, at => masses.get(at) else 1.0)
  system = System(all_masses, terms_energy(_, terms), terms_force(_, _, terms))
  start = State { positions: bodies.map(body => body.1), momenta: bodies.map(_ => 0.0) }
  step_for(system, start, unit, 20.0, allowed_error)
}

test "an upright pendulum doesn't hide a body that's frozen on a slope" {
  bodies: List<(Term, F64)> = [(:pendulum(1.0), each(0.0, pi)), (:slope(1e-4), 0.0)]
  expect step_from_still(bodies, 1e-3, 1e-7) is none
  expect step_from_still(bodies, 1e-9, 1e-7) == 1.25

  terms = bodies.map(body => body.0)
  system = System([1.0, 1.0], terms_energy(_, terms), terms_force(_, _, terms))
  start = Grid(1e-9, 1e-9).snap(State { positions: [pi, 0.0], momenta: [0.0, 0.0] })
  end = Integrator(system, Scheme.leapfrog(), 1.25).advance_int(start, 16)
  expect end.positions[1] == 20_000_000
}

test "a trial of many steps is checked for a frozen body to its end" {
  bodies: List<(Term, F64)> = [(:spring(1.0, 0.0), 1.0), (:slope(3e-5), 0.0)]
  expect step_from_still(bodies, 1e-6, 1e-4, [1.0, 1e-3]) is none
  expect step_from_still(bodies, 1e-12, 1e-4, [1.0, 1e-3]) == 20.0 / 736.0
}

table Terrain | sign: F64 {
  hilltop     | -1.0
  valley      | 1.0
  level       | 0.0
}

type Axes = Int where 1 <= it <= 3
type Digits = Int where 3 <= it <= 15
type ToleranceDigits = Int where 1 <= it <= 12

// A body at its point of balance. Its own coordinates act on each other.
data Balanced { terrain: Terrain, axes: Axes, place: u8, steepness: u8 }
type Landscape = List<Balanced> where it.size <= 4

fn Balanced.balance(self, axis: Int) -> F64 { F64(@place) / F64(7 + 2 * axis) }

// Returns the energy, and adds the forces. Coordinate 0 is pushed, and 1 is free. Then come all the
// bodies' first axes, and so on, with the axes that a body doesn't use left free.
fn survey(positions: [F64], edit forces: [F64], bodies: [Balanced], push: F64) -> F64 {
  var energy = -push * positions[0]
  forces[0] += push
  for index, body in bodies {
    height = body.terrain.sign * (1.0 + F64(body.steepness)) / 64.0
    own = List.filled_by(body.axes, axis => 2 + axis * bodies.size + index)
    offsets = List.filled_by(body.axes, axis => positions[own[axis]] - body.balance(axis))
    for axis, offset in offsets {
      energy += height * (1.0 - offset.cos())
      forces[own[axis]] -= height * (offset.sin() + offsets.sum().sin())
    }

    energy += height * (1.0 - offsets.sum().cos())
  }

  energy
}

fn landscape_energy(positions: [F64], bodies: List<Balanced>, push: F64) -> F64 {
  var forces = List.filled(positions.size, 0.0)
  survey(positions, edit forces, bodies, push)
}

fn landscape_force(positions: [F64], edit forces: [F64], bodies: List<Balanced>, push: F64) {
  _ = survey(positions, edit forces, bodies, push)
}

// What's beside the balanced bodies: one of this mass that's pushed, and one that coasts.
data Company { push: F64 = 0.0, mass: F64 = 1.0, speed: F64 = 0.0 }

fn step_in_landscape(bodies: [Balanced], company: Company, unit: F64, allowed_error: F64) -> F64? {
  var positions: List<F64> = [0.0, 0.0]
  for axis in 0..3 { positions += bodies.map(body => body.balance(axis)) }
  var masses = positions.map(_ => 1.0), momenta = positions.map(_ => 0.0)
  masses[0] = company.mass
  momenta[1] = company.speed

  potential = landscape_energy(_, copy bodies, company.push)
  system = System(masses, potential, landscape_force(_, _, copy bodies, company.push))
  step_for(system, State { positions, momenta }, unit, 20.0, allowed_error)
}

test "no bodies on hilltops hide a frozen body, whether or not they topple" (
  bodies: Landscape,
  digits: Digits,
  tolerance_digits: ToleranceDigits,
) {
  (unit, allowed_error) = (F64(10).powi(-digits), F64(10).powi(-tolerance_digits))

  // At the lighter mass, the pushed body should gain twice the tolerance. The heavier one only
  // counts as frozen because nothing else moves.
  light = unit * unit / allowed_error
  (mass, speed) = each((light, 0.0), (light, 1.0), (100.0 * light, 0.0))
  company = Company { push: unit / 10.0, mass, speed }
  hilltops = bodies.map(body => Balanced { ..body, terrain: :hilltop })
  expect step_in_landscape([], company, unit, allowed_error) is none
  expect step_in_landscape(hilltops, company, unit, allowed_error) is none
}

test "a body that's exactly on a hilltop doesn't bring a frozen one within reach of its balance" {
  weight: (Term, F64) = (:spring(0.01, 0.6), 0.0)
  expect step_from_still([weight], 1.0, 1.0) is none
  expect step_from_still([weight, (:spring(-1.0, 0.0), 0.0)], 1.0, 1.0) is none
}

test "one body on a hilltop and one in a valley are a system at rest" {
  bodies = each<List<(Term, F64)>>(
    [(:sine, pi / 2.0), (:sine, -pi / 2.0)],
    [(:pendulum(1.0), pi), (:spring(2.0, 1.0 / 3.0), 1.0 / 3.0)],
  )

  expect step_from_still(bodies, each(1e-3, 1e-6, 1e-9, 1e-12, 1e-15), 1e-6) == 1.25
}

test "no mix of bodies on hilltops, in valleys and on level ground is refused" (
  bodies: Landscape,
  digits: Digits,
  tolerance_digits: ToleranceDigits,
) {
  (unit, allowed_error) = (F64(10).powi(-digits), F64(10).powi(-tolerance_digits))
  on_lines = bodies.map(body => Balanced { ..body, axes: 1 })
  expect step_in_landscape(on_lines, Company {}, unit, allowed_error) is not none

  // Coordinates that act on each other count as frozen if snapping lifted them by more than the
  // tolerance. For one of these bodies, that's at most 6 square units.
  lift = 6.0 * unit * unit
  expect step_in_landscape(bodies, Company {}, unit, max(allowed_error, lift)) is not none
}

test "bodies that each rest in a valley aren't refused for their number" {
  bodies = List.filled(each(1, 40), Balanced { terrain: :valley, axes: 2, place: 3, steepness: 0 })
  expect step_in_landscape(bodies, Company {}, 1e-3, 1e-8) == 1.25
}

test "a hilltop, a valley and a body on a slope aren't a system at rest" {
  bodies: List<(Term, F64)> = [(:sine, pi / 2.0), (:sine, -pi / 2.0), (:slope(1e-4), 0.0)]
  expect step_from_still(bodies, 1e-3, each(1e-7, 1.0)) is none
}

test "a hilltop at a range's low end counts as one, whichever way that end was rounded" {
  unit = F64(10).powi(-each(2..=15))
  (push, step) = each<(F64, F64?)>((0.0, 1.25), (unit / 10.0, none))
  terms: List<Term> = [:pendulum(1.0), :sine, :slope(push)]
  ranges = [Range { coordinate: 0, low: -pi, high: pi }]
  masses = [1.0, 1.0, 1e6 * unit * unit]  // The pushed body should gain twice the tolerance.
  system = System(masses, terms_energy(_, terms), terms_force(_, _, terms), ranges)
  start = State { positions: [-pi, -pi / 2.0, 0.0], momenta: [0.0, 0.0, 0.0] }
  expect step_for(system, start, unit, 20.0, 1e-6) == step
}

test "a valley can hide a body on a gentler slope, but only within the tolerance" {
  bodies: List<(Term, F64)> = [(:sine, -pi / 2.0), (:slope(1e-7), 0.0)]
  expect step_from_still(bodies, 1e-6, 1e-6) == 1.25
  expect step_from_still(bodies, 1e-6, 1e-12) is none
}

// Like `step_from_still`, with a free body beside the others.
fn choose_beside_free(
  bodies: [(Term, F64)],
  masses: [F64],
  momentum: F64,
  unit: F64,
  tolerance: Tolerance,
) -> F64 {
  terms = bodies.map(body => body.0)
  system = System(masses + [1.0], terms_energy(_, terms), terms_force(_, _, terms))
  start = Grid(unit, unit).snap(State {
    positions: bodies.map(body => body.1) + [0.0],
    momenta: bodies.map(_ => 0.0) + [momentum],
  })

  search = Search { tolerance, trial_span: 20.0 }
  search.choose_step_int(system, Scheme.leapfrog(), start).integrator.step
}

test "a body that snapping lifted in its valley is let off only if the whole system is at rest" {
  lifted: (Term, F64) = (:spring(1.0, 1.0 / 3.0), 1.0 / 3.0)
  expect choose_beside_free([lifted], [1.0], 0.0, 0.1, :absolute(1e-6)) == 1.25
  expect choose_beside_free([lifted], [1.0], 1.0, 0.1, :absolute(1e-6)) fails :grid_too_coarse
}

test "a body that topples on the grid doesn't excuse a frozen one" {
  // The body on the slope never moves, though it should gain an energy of 20.
  bodies: List<(Term, F64)> = [(:pendulum(2.0), pi), (:slope(1e-4), 0.0)]
  expect choose_beside_free(bodies, [1.0, 1e-7], 1.0, 1e-3, :absolute(19.0)) fails :grid_too_coarse
  expect choose_beside_free(bodies, [1.0, 1e-7], 1.0, 1e-3, :absolute(21.0)) == 1.25
}

// The first coordinate is on a summit at 0 until the second moves. The third is a pendulum.
fn knocked_energy(positions: [F64]) -> F64 {
  [x, y, z] = positions else panic("there are three coordinates")
  -x * x / 2.0 - 1e-5 * x * y + 1.0 - z.cos()
}

fn knocked_force(positions: [F64], edit forces: [F64]) {
  forces[0] = positions[0] + 1e-5 * positions[1]
  forces[1] = 1e-5 * positions[0]
  forces[2] = -positions[2].sin()
}

test "a body on a summit is frozen if another should knock it off" {
  (momentum, step) = each<(F64, F64?)>((0.0, 1.25), (1.0, none))
  system = System([1.0, 1.0, 1.0], knocked_energy, knocked_force)
  start = State { positions: [0.0, 0.0, pi], momenta: [0.0, momentum, 0.0] }
  expect step_for(system, start, 1e-3, 20.0, 1e-6) == step
}

test "a relative tolerance grows with a hilltop's energy, and so can let a frozen body pass" {
  down: List<(Term, F64)> = [(:pendulum(1.0), 0.0), (:slope(1e-4), 0.0)]
  up: List<(Term, F64)> = [(:pendulum(1.0), pi), (:slope(1e-4), 0.0)]
  expect choose_beside_free(down, [1.0, 1.0], 1.0, 1e-3, :relative(1e-6)) fails :grid_too_coarse
  expect choose_beside_free(up, [1.0, 1.0], 1.0, 1e-3, :relative(1e-6)) == 1.25
  either = each(down, up)
  expect choose_beside_free(either, [1.0, 1.0], 1.0, 1e-3, :relative(1e-7)) fails :grid_too_coarse
}
