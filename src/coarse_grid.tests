// The checks on a grid, tested through the integer search, rule by rule.

import math { pi, tau }
import ./grid { Grid }
import ./known_systems { fussy_body, hanging, point, spring_energy, spring_force, springs }
import ./many_bodies {
  Balanced, Landscape, Link, Term, chain_energy, chain_force, landscape_energy, landscape_force,
  sky_energy, sky_force, sky_masses, terms_energy, terms_force,
}
import ./mechanics { System }
import ./range { Range }
import ./scheme { Scheme }
import ./search { Choice, NoStepFound, Search, Tolerance }

type Digits = Int where 3 <= it <= 15
type ToleranceDigits = Int where 1 <= it <= 12

// The step that an integer search chooses, or none if it says that the grid is too coarse.
fn step_for(
  system: System,
  start: State,
  unit: F64,
  trial_span: F64,
  allowed_error: F64,
  scheme: Scheme = Scheme.leapfrog(),
) -> F64? {
  search = Search { tolerance: :absolute(allowed_error), trial_span }
  choice = search.choose_step_int(
    system,
    scheme,
    Grid(unit, unit).snap(start),
  ) catch :grid_too_coarse {
    return none
  }

  choice.integrator.step
}

fn choose_on_grid(stiffness: F64, grid: Grid, start: State, allowed_error: F64 = 1.0) -> Choice {
  search = Search { tolerance: :absolute(allowed_error), trial_span: 1.0 }
  search.choose_step_int(springs([1.0], stiffness), Scheme.leapfrog(), grid.snap(start))
}

// A weight is let go at `position`, and a body coasts beside it.
fn choose_beside_coaster(system: System, grid: Grid, position: F64, momentum: F64) -> Choice {
  start = grid.snap(State { positions: [position, 0.0], momenta: [0.0, momentum] })
  search = Search { tolerance: :absolute(0.125), trial_span: 1.0 }
  search.choose_step_int(system, Scheme.leapfrog(), start)
}

// Searches over 20, with each term's coordinate let go from its position. A mass is 1 unless it's
// given.
fn step_from_still(
  bodies: [(Term, F64)],
  unit: F64,
  allowed_error: F64,
  masses: [F64] = [],
) -> F64? {
  terms = bodies.map(body => body.0)
  all_masses = List.filled_by(terms.size, at => masses.get(at) else 1.0)
  system = System(all_masses, terms_energy(_, terms), terms_force(_, _, terms))
  start = State { positions: bodies.map(body => body.1), momenta: bodies.map(_ => 0.0) }
  step_for(system, start, unit, 20.0, allowed_error)
}

// Like `step_from_still`, with a free body beside the others.
fn choose_beside_free(
  bodies: [(Term, F64)],
  masses: [F64],
  momentum: F64,
  unit: F64,
  tolerance: Tolerance,
) -> F64 {
  terms = bodies.map(body => body.0)
  system = System(masses + [1.0], terms_energy(_, terms), terms_force(_, _, terms))
  start = Grid(unit, unit).snap(State {
    positions: bodies.map(body => body.1) + [0.0],
    momenta: bodies.map(_ => 0.0) + [momentum],
  })

  search = Search { tolerance, trial_span: 20.0 }
  search.choose_step_int(system, Scheme.leapfrog(), start).integrator.step
}

// What's beside the balanced bodies: one of this mass that's pushed, and one that coasts.
data Company { push: F64 = 0.0, mass: F64 = 1.0, speed: F64 = 0.0 }

fn step_in_landscape(bodies: [Balanced], company: Company, unit: F64, allowed_error: F64) -> F64? {
  var positions: List<F64> = [0.0, 0.0]
  for axis in 0..3 { positions += bodies.map(body => body.balance(axis)) }
  var masses = positions.map(_ => 1.0), momenta = positions.map(_ => 0.0)
  masses[0] = company.mass
  momenta[1] = company.speed

  potential = landscape_energy(_, copy bodies, company.push)
  system = System(masses, potential, landscape_force(_, _, copy bodies, company.push))
  step_for(system, State { positions, momenta }, unit, 20.0, allowed_error)
}

// A system is frozen if nothing moves, though something should: `freezes_system`.

test "a step that keeps the energy only by freezing the state is refused" {
  (spring, grid) = (springs([1.0], 1.0), Grid(0.01, 0.01))
  search = Search { tolerance: :absolute(1e-9), trial_span: tau }
  (stretched, resting) = (grid.snap(point(1.0, 0.0)), grid.snap(point(0.0, 0.0)))
  expect search.choose_step_int(spring, Scheme.leapfrog(), stretched) fails :grid_too_coarse
  expect search.choose_step_int(spring, Scheme.leapfrog(), resting).trials.size == 1
}

test "a grid is too coarse if it loses the only thing that would move" {
  // A coasting body only changes its position. One this far out, on so weak a spring, only changes
  // its momentum.
  expect choose_on_grid(0.0, Grid(1.0, 1.0), point(0.0, each(1.0, -1.0))) fails :grid_too_coarse
  expect choose_on_grid(1e-18, Grid(1.0, 1.0), point(1e18, 0.0), 128.0) fails :grid_too_coarse
}

test "a grid isn't too coarse if just a position or just a momentum moves" {
  expect choose_on_grid(0.0, Grid(1e-6, 1.0), point(0.0, 1.0)) succeeds
  expect choose_on_grid(1.0, Grid(1.0, 1e-6), point(1.0, 0.0)) succeeds
}

test "a body that's exactly on a hilltop doesn't bring a frozen one within reach of its balance" {
  weight: (Term, F64) = (:spring(0.01, 0.6), 0.0)
  expect step_from_still([weight], 1.0, 1.0) is none
  expect step_from_still([weight, (:spring(-1.0, 0.0), 0.0)], 1.0, 1.0) is none
}

// Part of a system is frozen if it should move with more than the tolerance: `freezes_part`.

test "a step that freezes a spring is refused, though a body coasts beside it" {
  start = Grid(0.01, 0.01).snap(State { positions: [1.0, 0.0], momenta: [0.0, 1.0] })
  search = Search { tolerance: :absolute(1e-9), trial_span: tau }
  system = hanging([1.0, 1.0], 1.0, 0.0)
  expect search.choose_step_int(system, Scheme.leapfrog(), start) fails :grid_too_coarse
}

fn one_spring_energy(positions: [F64], at: Size) -> F64 { positions[at].powi(2) / 2.0 }

fn one_spring_force(positions: [F64], edit forces: [F64], at: Size) { forces[at] = -positions[at] }

type Speeds = List<i8> where it.size <= 2

test "with any step that's chosen, a spring swings, whatever coasts or rests beside it" (
  before: Speeds,
  after: Speeds,
  fineness: u8,
  tolerance_digits: Digits,
) {
  (at, size) = (before.size, before.size + 1 + after.size)
  system = System(List.filled(size, 1.0), one_spring_energy(_, at), one_spring_force(_, _, at))
  momenta = (before + [i8(0)] + after).map(speed => F64(speed))
  unit = F64(10).pow(-1.0 - F64(fineness) / 32.0)
  start = Grid(unit, unit).snap(State { positions: List.filled(size, 1.0), momenta })

  finest = F64.epsilon() * system.energy(start.to_floats())
  allowed_error = max(F64(10).powi(-tolerance_digits), finest)
  search = Search { tolerance: :absolute(allowed_error), trial_span: tau, most_steps: 1024 }
  choice = search.choose_step_int(system, Scheme.leapfrog(), start) catch problem {
    expect problem is InputError(:grid_too_coarse) | NoStepFound(_)
    expect unit > 1e-7 or allowed_error < 1e-4
    return
  }

  half_swing = choice.integrator.steps_to_cover(tau / 2.0)
  expect choice.integrator.advance_int(start, half_swing).positions[at] < 0
}

test "a coordinate may stand still if its kinetic energy is within the tolerance, and no more" {
  // The weight lands on a point of this grid at each of 16 or 17 steps. The coaster is too slow.
  weight = 2.0 * F64(16 * 17).powi(2)
  (falling, grid) = (hanging([1.0, 4.0], 0.0, weight), Grid(1.0, 1.0 / 1024.0))
  expect choose_beside_coaster(falling, grid, 0.0, each(0.0, 0.001, 1.0)) succeeds
  expect choose_beside_coaster(falling, grid, 0.0, 1.001) fails :grid_too_coarse
}

test "a body is frozen even if it would only pass the tolerance at the trial's last step" {
  // In floats, the first body's kinetic energy reaches 0.5. The second coasts.
  system = hanging([1.0, 1.0], 0.0, 1.0)
  start = Grid(1.0, 1.0).snap(State { positions: [0.0, 0.0], momenta: [0.0, 32.0] })
  tight = Search { tolerance: :absolute(0.49), trial_span: 1.0 }
  loose = Search { ..tight, tolerance: :absolute(0.51) }
  expect tight.choose_step_int(system, Scheme.leapfrog(), start) fails :grid_too_coarse
  expect loose.choose_step_int(system, Scheme.leapfrog(), start).integrator.step == 0.0625
}

test "a body is frozen even if it would be at rest again by the trial's end" {
  // In floats, the weight drops for half a swing, and its kinetic energy peaks at 0.5 on the way.
  (system, steps) = (hanging([1.0, 1.0], 1.0, 1.0), each(16, 25, 64))
  start = Grid(4.0, 1.0).snap(State { positions: [0.0, 0.0], momenta: [0.0, 256.0] })
  tight = Search { tolerance: :absolute(0.48), trial_span: tau / 2.0, fewest_steps: steps }
  loose = Search { ..tight, tolerance: :absolute(0.51) }
  expect tight.choose_step_int(system, Scheme.leapfrog(), start) fails :grid_too_coarse
  expect loose.choose_step_int(system, Scheme.leapfrog(), start).trials.size == 1
}

test "a trial of many steps is checked for a frozen body to its end" {
  bodies: List<(Term, F64)> = [(:spring(1.0, 0.0), 1.0), (:slope(3e-5), 0.0)]
  expect step_from_still(bodies, 1e-6, 1e-4, [1.0, 1e-3]) is none
  expect step_from_still(bodies, 1e-12, 1e-4, [1.0, 1e-3]) == 20.0 / 736.0
}

test "a coordinate isn't frozen if it's only slow to start" {
  (falling, grid) = (hanging([1.0, 1.0], 0.0, 1.0), Grid(0.01, 1e-9))
  start = grid.snap(State { positions: [0.0, 0.0], momenta: [0.0, 1.0] })
  integrator = choose_beside_coaster(falling, grid, 0.0, 1.0).integrator
  expect integrator.advance_int(start, 1).positions[0] == 0
}

test "a weight at rest gets a step that's unstable in floats, or even breaks down in them" {
  (system, speed) = (hanging([each(1e-3, 1e-30), 1.0], 7.0, 9.81), each(0.0, 1.0))
  expect choose_beside_coaster(system, Grid(1e-9, 1e-9), 9.81 / 7.0, speed).trials.size == 1
}

test "a stiff spring at rest doesn't hide a weak one that's frozen" {
  links: List<Link> = [
    Link { stiffness: 10.0, length: 0.3 },
    Link { stiffness: 1e-3, length: 100.0 },
  ]
  system = System([1.0, 1.0], chain_energy(_, links), chain_force(_, _, links))
  start = Grid(1.0, 1.0).snap(State { positions: [0.0, 1000.0], momenta: [0.0, 0.0] })
  search = Search { tolerance: :absolute(1.0), trial_span: 4.0, fewest_steps: 64 }
  expect search.choose_step_int(system, Scheme.leapfrog(), start) fails :grid_too_coarse
}

test "a valley can hide a body on a gentler slope, but only within the tolerance" {
  bodies: List<(Term, F64)> = [(:sine, -pi / 2.0), (:slope(1e-7), 0.0)]
  expect step_from_still(bodies, 1e-6, 1e-6) == 1.25
  expect step_from_still(bodies, 1e-6, 1e-12) is none
}

// A system at rest is let off: `Stance.is_at_rest`.

test "a weight that hangs at rest gets a step, though rounding leaves a force on it" {
  unit = each(1e-6, 1e-15)
  (system, start) = (hanging([1.0], 7.0, 9.81), Grid(unit, unit).snap(point(9.81 / 7.0, 0.0)))
  search = Search { tolerance: :absolute(1e-6), trial_span: 1.0 }
  expect search.choose_step_int(system, Scheme.leapfrog(), start).integrator.step == 1.0 / 16.0
}

test "a weight is at rest only at the point of the grid that's nearest to its balance" {
  (search, side) = (Search { tolerance: :absolute(9.0), trial_span: 1.0 }, each(1.0, -1.0))
  (near, far) = (hanging([1.0], 1.0, side * 0.49), hanging([1.0], 1.0, side * 0.51))
  start = Grid(1.0, 1.0).snap(point(0.0, 0.0))
  expect search.choose_step_int(near, Scheme.leapfrog(), start) succeeds
  expect search.choose_step_int(far, Scheme.leapfrog(), start) fails :grid_too_coarse
}

test "a body is at rest where its slow and fast forces cancel" {
  (pull, push) = (spring_force(_, _, 1.0), spring_force(_, _, -1.0))
  system = System.split([1.0], spring_energy(_, 0.0), pull, push, 2)
  search = Search { tolerance: :absolute(1.0), trial_span: 1.0 }
  start = Grid(1.0, 1.0).snap(point(1.0, 0.0))
  expect search.choose_step_int(system, Scheme.leapfrog(), start) succeeds
}

type ChainShape = List<(u8, u8)> where it.size <= 12

// With a negative sign on its stiffness, the chain is balanced on a hilltop.
fn step_for_resting_chain(shape: ChainShape, sign: F64, is_split: Bool, grid: Grid) -> F64 {
  links = shape.map(((stiffness, length)) => {
    Link { stiffness: sign * (1.0 + F64(stiffness)) / 64.0, length: (1.0 + F64(length)) / 7.0 }
  })

  (masses, potential) = (List.filled(links.size, 1.0), chain_energy(_, links))
  system = if is_split {
    System.split(masses, potential, spring_force(_, _, 0.0), chain_force(_, _, links), 2)
  } else {
    System(masses, potential, chain_force(_, _, links))
  }

  rest = State {
    positions: List.filled_by(links.size, at => links[..at + 1].sum(link => link.length)),
    momenta: List.filled(links.size, 0.0),
  }

  search = Search { tolerance: :absolute(1e-3), trial_span: 1.0 }
  search.choose_step_int(system, Scheme.leapfrog(), grid.snap(rest)).integrator.step
}

test "any chain at rest gets the first step that's tried, on any grid" (
  shape: ChainShape,
  position_digits: Digits,
  momentum_digits: Digits,
) {
  grid = Grid(F64(10).powi(-position_digits), F64(10).powi(-momentum_digits))
  expect step_for_resting_chain(shape, each(1.0, -1.0), each(false, true), grid) == 1.0 / 16.0
}

test "a chain on a hilltop gets a step, though in floats rounding would tip it off" {
  shape: ChainShape = [(185, 165), (193, 95), (241, 0), (251, 88)]
  expect step_for_resting_chain(shape, -1.0, each(false, true), Grid(1e-3, 1e-3)) == 1.0 / 16.0
}

test "one body on a hilltop and one in a valley are a system at rest" {
  bodies = each<List<(Term, F64)>>(
    [(:sine, pi / 2.0), (:sine, -pi / 2.0)],
    [(:pendulum(1.0), pi), (:spring(2.0, 1.0 / 3.0), 1.0 / 3.0)],
  )

  expect step_from_still(bodies, each(1e-3, 1e-6, 1e-9, 1e-12, 1e-15), 1e-6) == 1.25
}

test "no mix of bodies on hilltops, in valleys and on level ground is refused" (
  bodies: Landscape,
  digits: Digits,
  tolerance_digits: ToleranceDigits,
) {
  (unit, allowed_error) = (F64(10).powi(-digits), F64(10).powi(-tolerance_digits))
  on_lines = bodies.map(body => Balanced { ..body, axes: 1 })
  expect step_in_landscape(on_lines, Company {}, unit, allowed_error) is not none

  // Coordinates that act on each other count as frozen if snapping lifted them by more than the
  // tolerance. For one of these bodies, that's at most 6 square units.
  lift = 6.0 * unit * unit
  expect step_in_landscape(bodies, Company {}, unit, max(allowed_error, lift)) is not none
}

test "bodies that each rest in a valley aren't refused for their number" {
  bodies = List.filled(each(1, 40), Balanced { terrain: :valley, axes: 2, place: 3, steepness: 0 })
  expect step_in_landscape(bodies, Company {}, 1e-3, 1e-8) == 1.25
}

test "a hilltop, a valley and a body on a slope aren't a system at rest" {
  bodies: List<(Term, F64)> = [(:sine, pi / 2.0), (:sine, -pi / 2.0), (:slope(1e-4), 0.0)]
  expect step_from_still(bodies, 1e-3, each(1e-7, 1.0)) is none
}

test "a body that snapping lifted in its valley is let off only if the whole system is at rest" {
  lifted: (Term, F64) = (:spring(1.0, 1.0 / 3.0), 1.0 / 3.0)
  expect choose_beside_free([lifted], [1.0], 0.0, 0.1, :absolute(1e-6)) == 1.25
  expect choose_beside_free([lifted], [1.0], 1.0, 0.1, :absolute(1e-6)) fails :grid_too_coarse
}

// A body on a hilltop excuses no other: `Stance.perched`, `teetering` and `is_hidden_by_toppling`.

test "an upright pendulum doesn't hide a body that's frozen on a slope" {
  bodies: List<(Term, F64)> = [(:pendulum(1.0), each(0.0, pi)), (:slope(1e-4), 0.0)]
  expect step_from_still(bodies, 1e-3, 1e-7) is none
  expect step_from_still(bodies, 1e-9, 1e-7) == 1.25

  terms = bodies.map(body => body.0)
  system = System([1.0, 1.0], terms_energy(_, terms), terms_force(_, _, terms))
  start = Grid(1e-9, 1e-9).snap(State { positions: [pi, 0.0], momenta: [0.0, 0.0] })
  end = Integrator(system, Scheme.leapfrog(), 1.25).advance_int(start, 16)
  expect end.positions[1] == 20_000_000
}

test "no bodies on hilltops hide a frozen body, whether or not they topple" (
  bodies: Landscape,
  digits: Digits,
  tolerance_digits: ToleranceDigits,
) {
  (unit, allowed_error) = (F64(10).powi(-digits), F64(10).powi(-tolerance_digits))

  // At the lighter mass, the pushed body should gain twice the tolerance. The heavier one only
  // counts as frozen because nothing else moves.
  light = unit * unit / allowed_error
  (mass, speed) = each((light, 0.0), (light, 1.0), (100.0 * light, 0.0))
  company = Company { push: unit / 10.0, mass, speed }
  hilltops = bodies.map(body => Balanced { ..body, terrain: :hilltop })
  expect step_in_landscape([], company, unit, allowed_error) is none
  expect step_in_landscape(hilltops, company, unit, allowed_error) is none
}

test "a body that topples on the grid doesn't excuse a frozen one" {
  // The body on the slope never moves, though it should gain an energy of 20.
  bodies: List<(Term, F64)> = [(:pendulum(2.0), pi), (:slope(1e-4), 0.0)]
  expect choose_beside_free(bodies, [1.0, 1e-7], 1.0, 1e-3, :absolute(19.0)) fails :grid_too_coarse
  expect choose_beside_free(bodies, [1.0, 1e-7], 1.0, 1e-3, :absolute(21.0)) == 1.25
}

// The first coordinate is on a summit at 0 until the second moves. The third is a pendulum.
fn knocked_energy(positions: [F64]) -> F64 {
  [x, y, z] = positions else panic("there are three coordinates")
  -x * x / 2.0 - 1e-5 * x * y + 1.0 - z.cos()
}

fn knocked_force(positions: [F64], edit forces: [F64]) {
  forces[0] = positions[0] + 1e-5 * positions[1]
  forces[1] = 1e-5 * positions[0]
  forces[2] = -positions[2].sin()
}

test "a body on a summit is frozen if another should knock it off" {
  (momentum, step) = each<(F64, F64?)>((0.0, 1.25), (1.0, none))
  system = System([1.0, 1.0, 1.0], knocked_energy, knocked_force)
  start = State { positions: [0.0, 0.0, pi], momenta: [0.0, momentum, 0.0] }
  expect step_for(system, start, 1e-3, 20.0, 1e-6) == step
}

test "a relative tolerance grows with a hilltop's energy, and so can let a frozen body pass" {
  down: List<(Term, F64)> = [(:pendulum(1.0), 0.0), (:slope(1e-4), 0.0)]
  up: List<(Term, F64)> = [(:pendulum(1.0), pi), (:slope(1e-4), 0.0)]
  expect choose_beside_free(down, [1.0, 1.0], 1.0, 1e-3, :relative(1e-6)) fails :grid_too_coarse
  expect choose_beside_free(up, [1.0, 1.0], 1.0, 1e-3, :relative(1e-6)) == 1.25
  either = each(down, up)
  expect choose_beside_free(either, [1.0, 1.0], 1.0, 1e-3, :relative(1e-7)) fails :grid_too_coarse
}

// Both kinds of freezing allow for ranges.

test "a body that comes round to where it was at every step isn't frozen" {
  // In floats it misses its place by a rounding error.
  (search, laps) = (Search { tolerance: :absolute(1e-6), trial_span: 1.0 }, each(1.0, -1.0, 3.0))
  start = Grid(0.1, 0.1).snap(point(0.1, 160.0 * laps))
  integrator = search.choose_step_int(fussy_body(0.0, 10.0), Scheme.leapfrog(), start).integrator
  expect integrator.step == 0.0625 and integrator.advance_int(start, 1) == start
}

test "nor is it frozen beside a body that moves" {
  system = springs([1.0, 1.0], 0.0, [Range { coordinate: 1, low: 0.0, high: 10.0 }])
  expect choose_beside_coaster(system, Grid(1.0, 1.0), 0.0, 160.0) succeeds

  start = Grid(1.0, 1.0).snap(State { positions: [0.0, 0.0], momenta: [16.0, 160.0] })
  search = Search { tolerance: :absolute(0.125), trial_span: 1.0 }
  expect search.choose_step_int(system, Scheme.leapfrog(), start) succeeds
}

test "a body in a range is frozen if it's too slow, or only steps over the end and back" {
  (search, body) = (Search { tolerance: :absolute(1e-6), trial_span: 1.0 }, fussy_body(0.0, 10.0))
  expect search.choose_step_int(
    body,
    Scheme.leapfrog(),
    Grid(1.0, 1.0).snap(point(0.0, -1.0)),
  ) fails :grid_too_coarse

  // These drifts round to 1, -2 and 1 units.
  (zigzag, start) =
    (Scheme.composed([3.0, -5.0, 3.0]), Grid(1.0, 1.0).snap(point(each(0.0, 9.0), 6.0)))
  expect search.choose_step_int(body, zigzag, start) fails :grid_too_coarse
}

test "the checks on a grid never show the force a position outside its range" {
  // The push is too weak for this grid. At either end, it or its reverse points out of the range.
  body = fussy_body(0.0, 10.0, push: each(1e-30, -1e-30))
  start = IntState { grid: Grid(1.0 / 1024.0, 1.0), positions: [each(0, 10_239)], momenta: [0] }
  search = Search { tolerance: :absolute(1e-6), trial_span: 1.0 }
  expect search.choose_step_int(body, Scheme.leapfrog(), start) fails :grid_too_coarse
}

test "a body at a low end that was rounded down isn't taken to move in floats" {
  start = Grid(0.5, 1e-30).snap(point(0.0, 0.0))
  links: List<Link> = [Link { stiffness: 1.0, length: 0.2 }]
  ranges = [Range { coordinate: 0, low: 0.2, high: 9.8 }]
  system = System([1.0], chain_energy(_, links), chain_force(_, _, links), ranges)
  search = Search { tolerance: :absolute(1e-6), trial_span: 1.0 }
  expect search.choose_step_int(system, Scheme.leapfrog(), start) succeeds
}

// This has a valley just under 0, which is also just under 100.
fn ripple_force(positions: [F64], edit forces: [F64]) {
  forces[0] = -((positions[0] + 3e-16) * tau / 100.0).sin()
}

test "a body can be at rest at its range's low end, with its balance just past it" {
  ranges = [Range { coordinate: 0, low: 0.0, high: 100.0 }]
  system = System([1.0], spring_energy(_, 0.0), ripple_force, ranges)
  start = Grid(each(1e-6, 1e-15), 1e-15).snap(point(0.0, 0.0))
  search = Search { tolerance: :absolute(1e-6), trial_span: 1.0 }
  expect search.choose_step_int(system, Scheme.leapfrog(), start) succeeds
}

test "a hilltop at a range's low end counts as one, whichever way that end was rounded" {
  unit = F64(10).powi(-each(2..=15))
  (push, step) = each<(F64, F64?)>((0.0, 1.25), (unit / 10.0, none))
  terms: List<Term> = [:pendulum(1.0), :sine, :slope(push)]
  ranges = [Range { coordinate: 0, low: -pi, high: pi }]
  masses = [1.0, 1.0, 1e6 * unit * unit]  // The pushed body should gain twice the tolerance.
  system = System(masses, terms_energy(_, terms), terms_force(_, _, terms), ranges)
  start = State { positions: [-pi, -pi / 2.0, 0.0], momenta: [0.0, 0.0, 0.0] }
  expect step_for(system, start, unit, 20.0, 1e-6) == step
}

// A body that moves has to feel its force: `loses_kicks`.

test "a grid on which an asteroid would ignore gravity is refused" {
  (sky, scheme) = (System(sky_masses, sky_energy, sky_force), Scheme.suzuki4())
  start = State {
    positions: [0.0, 0.0, 1.0, 0.0, -4.0, 0.0],
    momenta: [0.0, -1e-3, 0.0, 1e-3, 0.0, -0.5e-13],
  }

  expect step_for(sky, start, 1e-15, 25.0, 1e-12, scheme) is none
  expect step_for(sky, start, 1e-18, 25.0, 1e-12, scheme) == 25.0 / 288.0
  end = Integrator(sky, scheme, 25.0 / 288.0).advance_int(Grid(1e-18, 1e-18).snap(start), 288)
  positions = end.to_floats().positions
  expect (positions[4] - 3.995).hypot(positions[5] + 0.05) < 0.01
}

test "lost kicks may come to one unit, or a hundredth of the momentum, and no more" {
  (force, momentum, step) = each<(F64, F64, F64?)>(
    (0.5, 799.0, none),
    (0.5, 800.0, 1.0),
    (0.125, 10.0, none),
    (0.0625, 10.0, 1.0),
  )

  (body, start) = (hanging([1.0], 0.0, each(force, -force)), point(0.0, each(momentum, -momentum)))
  expect step_for(body, start, 1.0, 16.0, 1e6) == step
}

// A body that coasts under two steady forces. Those are in eighths of a unit.
type Push = Int where -20 <= it <= 20
type Speed = Int where 1 <= it <= 2000
data Coaster { slow: Push, fast: Push, speed: Speed }
type Coasters = List<Coaster> where it.size <= 4

fn steady(_positions: [F64], edit forces: [F64], pushes: List<F64>) {
  for at, push in pushes { forces[at] = push }
}

test "a grid is refused just if some body would coast on, though its forces should turn it" (
  coasters: Coasters,
) {
  (unit, sign) = (each(1.0, 0.03125), each(1.0, -1.0))
  slow = steady(_, _, coasters.map(body => F64(body.slow) / 8.0 * unit))
  fast = steady(_, _, coasters.map(body => F64(body.fast) / 8.0 * unit))
  system = System.split(coasters.map(_ => 1.0), spring_energy(_, 0.0), slow, fast, 2)
  start = State {
    positions: coasters.map(_ => 0.0),
    momenta: coasters.map(body => sign * F64(body.speed) * unit),
  }

  // A slow kick lasts half a step, and a fast one a quarter.
  is_wrong = coasters.any(body => {
    change = 2 * (body.slow + body.fast).abs()
    body.slow.abs() < 8 and body.fast.abs() < 16 and change > 1 and 100 * change > body.speed
  })

  expect step_for(system, start, unit, 16.0, 1e9) == if is_wrong { none } else { some(1.0) }
}

fn stepped_force(positions: [F64], edit forces: [F64], place: F64, beyond: F64) {
  forces[0] = if positions[0] < place { 0.5 } else { beyond }
}

test "lost kicks count even if they cancel by the trial's end" {
  system = System([1.0], spring_energy(_, 0.0), stepped_force(_, _, 80.0, -0.5))
  expect step_for(system, point(0.0, 10.0), 1.0, 16.0, 1e6) is none
}

test "one kick that's felt excuses the lost ones, if it comes within the trial" {
  (place, step) = each<(F64, F64?)>((160.0, 1.0), (161.0, none))
  system = System([1.0], spring_energy(_, 0.0), stepped_force(_, _, place, 1.0))
  expect step_for(system, point(0.0, 10.0), 1.0, 16.0, 1e6) == step
}

test "kicks are added up over the whole span, even if the trial's steps round short of it" {
  // A sixteenth of either span rounds to two ticks, and each such step loses a sixteenth of a unit.
  tick = 5e-324
  (ticks, step) = each<(F64, F64?)>((32.0, 2.0 * tick), (39.0, none))
  body = hanging([F64(1).ldexp(-73)], 0.0, F64(1).ldexp(1009))
  grid = Grid(F64(1).ldexp(-1060), F64(1).ldexp(-60))
  start = grid.snap(point(0.0, 10.0 * grid.momentum_unit))
  search = Search { tolerance: :absolute(1.0), trial_span: ticks * tick }
  choice = search.choose_step_int(body, Scheme.leapfrog(), start) catch :grid_too_coarse {
    expect step is none
    return
  }

  expect choice.integrator.step == step
}
