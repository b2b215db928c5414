// The checks on a grid, tested through the integer search, rule by rule.

import math { pi, tau }
import ./grid { Grid }
import ./known_systems { fussy_body, hanging, point, spring_energy, spring_force, springs }
import ./many_bodies {
  Balanced, Company, Landscape, Link, Loner, Scene, chain_energy, chain_force, landscape, loners,
  sky,
}
import ./mechanics { System }
import ./range { Range }
import ./scheme { Scheme }
import ./search { NoStepFound, Search }

type Digits = Int where 3 <= it <= 15
type ToleranceDigits = Int where 1 <= it <= 12

// The step that an integer search chooses, or none if it says that the grid is too coarse.
fn chosen_step(
  scene: Scene,
  grid: Grid,
  search: Search,
  scheme: Scheme = Scheme.leapfrog(),
) -> F64? {
  (system, start) = (scene.0, grid.snap(scene.1))
  choice = search.choose_step_int(system, scheme, start) catch :grid_too_coarse { return none }
  choice.integrator.step
}

fn units(unit: F64) -> Grid { Grid(unit, unit) }

fn over(trial_span: F64, allowed_error: F64) -> Search {
  Search { tolerance: :absolute(allowed_error), trial_span }
}

// The first step that a search over a span of 1 tries.
const first_step = 1.0 / 16.0

// One body is let go at `position`, and another coasts from 0 beside it.
fn beside_coaster(position: F64, momentum: F64) -> State {
  State { positions: [position, 0.0], momenta: [0.0, momentum] }
}

const on_hilltop = Loner { term: :sine, position: pi / 2.0 }
const in_valley = Loner { term: :sine, position: -pi / 2.0 }
const on_slope = Loner { term: :slope(1e-4) }
const upright = Loner { term: :pendulum(1.0), position: pi }
const coaster = Loner { momentum: 1.0 }

// A system is frozen if nothing moves, though something should: `freezes_system`.

test "a step that keeps the energy only by freezing the state is refused" {
  (spring, search) = (springs([1.0], 1.0), over(tau, 1e-9))
  expect chosen_step((spring, point(1.0, 0.0)), units(0.01), search) is none
  expect chosen_step((spring, point(0.0, 0.0)), units(0.01), search) == tau / 16.0
}

test "a grid is too coarse if it loses the only thing that would move" {
  // A coasting body only changes its position. One this far out, on so weak a spring, only changes
  // its momentum.
  (free, weak) = (springs([1.0], 0.0), springs([1.0], 1e-18))
  expect chosen_step((free, point(0.0, each(1.0, -1.0))), units(1.0), over(1.0, 1.0)) is none
  expect chosen_step((weak, point(1e18, 0.0)), units(1.0), over(1.0, 128.0)) is none
}

test "a grid isn't too coarse if just a position or just a momentum moves" {
  (free, spring) = (springs([1.0], 0.0), springs([1.0], 1.0))
  expect chosen_step((free, point(0.0, 1.0)), Grid(1e-6, 1.0), over(1.0, 1.0)) is not none
  expect chosen_step((spring, point(1.0, 0.0)), Grid(1.0, 1e-6), over(1.0, 1.0)) is not none
}

// Part of a system is frozen if it should move with more than the tolerance: `freezes_part`.

test "a step that freezes a spring is refused, though a body coasts beside it" {
  scene = (hanging([1.0, 1.0], 1.0, 0.0), beside_coaster(1.0, 1.0))
  expect chosen_step(scene, units(0.01), over(tau, 1e-9)) is none
}

fn one_spring_energy(positions: [F64], at: Size) -> F64 { positions[at].powi(2) / 2.0 }

fn one_spring_force(positions: [F64], edit forces: [F64], at: Size) { forces[at] = -positions[at] }

type Speeds = List<i8> where it.size <= 2

test "with any step that's chosen, a spring swings, whatever coasts or rests beside it" (
  before: Speeds,
  after: Speeds,
  fineness: u8,
  tolerance_digits: Digits,
) {
  (at, size) = (before.size, before.size + 1 + after.size)
  system = System(List.filled(size, 1.0), one_spring_energy(_, at), one_spring_force(_, _, at))
  momenta = (before + [i8(0)] + after).map(speed => F64(speed))
  unit = F64(10).pow(-1.0 - F64(fineness) / 32.0)
  start = units(unit).snap(State { positions: List.filled(size, 1.0), momenta })

  finest = F64.epsilon() * system.energy(start.to_floats())
  allowed_error = max(F64(10).powi(-tolerance_digits), finest)
  search = Search { ..over(tau, allowed_error), most_steps: 1024 }
  choice = search.choose_step_int(system, Scheme.leapfrog(), start) catch problem {
    expect problem is InputError(:grid_too_coarse) | NoStepFound(_)
    expect unit > 1e-7 or allowed_error < 1e-4
    return
  }

  half_swing = choice.integrator.steps_to_cover(tau / 2.0)
  expect choice.integrator.advance_int(start, half_swing).positions[at] < 0
}

test "a coordinate may stand still if its kinetic energy is within the tolerance, and no more" {
  // The weight lands on a point of this grid at each of 16 or 17 steps. The coaster is too slow.
  weight = 2.0 * F64(16 * 17).powi(2)
  (falling, grid) = (hanging([1.0, 4.0], 0.0, weight), Grid(1.0, 1.0 / 1024.0))
  (within, beyond) = (beside_coaster(0.0, each(0.0, 0.001, 1.0)), beside_coaster(0.0, 1.001))
  expect chosen_step((falling, within), grid, over(1.0, 0.125)) is not none
  expect chosen_step((falling, beyond), grid, over(1.0, 0.125)) is none
}

test "a body is frozen even if it would only pass the tolerance at the trial's last step" {
  // In floats, the first body's kinetic energy reaches 0.5.
  scene = (hanging([1.0, 1.0], 0.0, 1.0), beside_coaster(0.0, 32.0))
  expect chosen_step(scene, units(1.0), over(1.0, 0.49)) is none
  expect chosen_step(scene, units(1.0), over(1.0, 0.51)) == first_step
}

test "a body is frozen even if it would be at rest again by the trial's end" {
  // In floats, the weight drops for half a swing, and its kinetic energy peaks at 0.5 on the way.
  scene = (hanging([1.0, 1.0], 1.0, 1.0), beside_coaster(0.0, 256.0))
  (grid, fewest_steps) = (Grid(4.0, 1.0), each(16, 25, 64))
  tight = Search { ..over(pi, 0.48), fewest_steps }
  loose = Search { ..over(pi, 0.51), fewest_steps }
  expect chosen_step(scene, grid, tight) is none
  expect chosen_step(scene, grid, loose) == pi / F64(fewest_steps)
}

test "a trial of many steps is checked for a frozen body to its end" {
  swinging = Loner { term: :spring(1.0, 0.0), position: 1.0 }
  scene = loners([swinging, Loner { term: :slope(3e-5), mass: 1e-3 }])
  expect chosen_step(scene, units(1e-6), over(20.0, 1e-4)) is none
  expect chosen_step(scene, units(1e-12), over(20.0, 1e-4)) == 20.0 / 736.0
}

test "a coordinate isn't frozen if it's only slow to start" {
  (falling, start) = (hanging([1.0, 1.0], 0.0, 1.0), beside_coaster(0.0, 1.0))
  grid = Grid(0.01, 1e-9)
  step = chosen_step((falling, start), grid, over(1.0, 0.125)) else panic("it gets a step")
  integrator = Integrator(falling, Scheme.leapfrog(), step)
  expect integrator.advance_int(grid.snap(start), 1).positions[0] == 0
}

test "a weight at rest gets a step that's unstable in floats, or even breaks down in them" {
  system = hanging([each(1e-3, 1e-30), 1.0], 7.0, 9.81)
  start = beside_coaster(9.81 / 7.0, each(0.0, 1.0))
  expect chosen_step((system, start), units(1e-9), over(1.0, 0.125)) == first_step
}

test "a stiff spring at rest doesn't hide a weak one that's frozen" {
  links: List<Link> = [
    Link { stiffness: 10.0, length: 0.3 },
    Link { stiffness: 1e-3, length: 100.0 },
  ]
  system = System([1.0, 1.0], chain_energy(_, links), chain_force(_, _, links))
  start = State { positions: [0.0, 1000.0], momenta: [0.0, 0.0] }
  search = Search { ..over(4.0, 1.0), fewest_steps: 64 }
  expect chosen_step((system, start), units(1.0), search) is none
}

test "a valley can hide a body on a gentler slope, but only within the tolerance" {
  scene = loners([in_valley, Loner { term: :slope(1e-7) }])
  expect chosen_step(scene, units(1e-6), over(20.0, 1e-6)) == 1.25
  expect chosen_step(scene, units(1e-6), over(20.0, 1e-12)) is none
}

// A system at rest is let off: `Stance.is_at_rest`.

test "a weight that hangs at rest gets a step, though rounding leaves a force on it" {
  scene = (hanging([1.0], 7.0, 9.81), point(9.81 / 7.0, 0.0))
  expect chosen_step(scene, units(each(1e-6, 1e-15)), over(1.0, 1e-6)) == first_step
}

test "a weight is at rest only at the point of the grid that's nearest to its balance" {
  side = each(1.0, -1.0)
  (near, far) = (hanging([1.0], 1.0, side * 0.49), hanging([1.0], 1.0, side * 0.51))
  expect chosen_step((near, point(0.0, 0.0)), units(1.0), over(1.0, 9.0)) is not none
  expect chosen_step((far, point(0.0, 0.0)), units(1.0), over(1.0, 9.0)) is none
}

test "a body is at rest where its slow and fast forces cancel" {
  (pull, push) = (spring_force(_, _, 1.0), spring_force(_, _, -1.0))
  system = System.split([1.0], spring_energy(_, 0.0), pull, push, 2)
  expect chosen_step((system, point(1.0, 0.0)), units(1.0), over(1.0, 1.0)) is not none
}

type ChainShape = List<(u8, u8)> where it.size <= 12

// With a negative sign on its stiffness, the chain is balanced on a hilltop.
fn resting_chain(shape: ChainShape, sign: F64, is_split: Bool) -> Scene {
  links = shape.map(((stiffness, length)) => {
    Link { stiffness: sign * (1.0 + F64(stiffness)) / 64.0, length: (1.0 + F64(length)) / 7.0 }
  })

  (masses, potential) = (List.filled(links.size, 1.0), chain_energy(_, links))
  system = if is_split {
    System.split(masses, potential, spring_force(_, _, 0.0), chain_force(_, _, links), 2)
  } else {
    System(masses, potential, chain_force(_, _, links))
  }

  rest = State {
    positions: List.filled_by(links.size, at => links[..at + 1].sum(link => link.length)),
    momenta: List.filled(links.size, 0.0),
  }

  (system, rest)
}

test "any chain at rest gets the first step that's tried, on any grid" (
  shape: ChainShape,
  position_digits: Digits,
  momentum_digits: Digits,
) {
  grid = Grid(F64(10).powi(-position_digits), F64(10).powi(-momentum_digits))
  chain = resting_chain(shape, each(1.0, -1.0), each(false, true))
  expect chosen_step(chain, grid, over(1.0, 1e-3)) == first_step
}

test "a chain on a hilltop gets a step, though in floats rounding would tip it off" {
  shape: ChainShape = [(185, 165), (193, 95), (241, 0), (251, 88)]
  chain = resting_chain(shape, -1.0, each(false, true))
  expect chosen_step(chain, units(1e-3), over(1.0, 1e-3)) == first_step
}

test "one body on a hilltop and one in a valley are a system at rest" {
  relaxed = Loner { term: :spring(2.0, 1.0 / 3.0), position: 1.0 / 3.0 }
  scene = loners(each([on_hilltop, in_valley], [upright, relaxed]))
  expect chosen_step(scene, units(each(1e-3, 1e-6, 1e-9, 1e-12, 1e-15)), over(20.0, 1e-6)) == 1.25
}

test "no mix of bodies on hilltops, in valleys and on level ground is refused" (
  bodies: Landscape,
  digits: Digits,
  tolerance_digits: ToleranceDigits,
) {
  (unit, allowed_error) = (F64(10).powi(-digits), F64(10).powi(-tolerance_digits))
  on_lines = bodies.map(body => Balanced { ..body, axes: 1 })
  expect chosen_step(landscape(on_lines), units(unit), over(20.0, allowed_error)) is not none

  // Coordinates that act on each other count as frozen if snapping lifted them by more than the
  // tolerance. For one of these bodies, that's at most 6 square units.
  search = over(20.0, max(allowed_error, 6.0 * unit * unit))
  expect chosen_step(landscape(bodies), units(unit), search) is not none
}

test "bodies that each rest in a valley aren't refused for their number" {
  bodies = List.filled(each(1, 40), Balanced { terrain: :valley, axes: 2, place: 3, steepness: 0 })
  expect chosen_step(landscape(bodies), units(1e-3), over(20.0, 1e-8)) == 1.25
}

test "a hilltop, a valley and a body on a slope aren't a system at rest" {
  scene = loners([on_hilltop, in_valley, on_slope])
  expect chosen_step(scene, units(1e-3), over(20.0, each(1e-7, 1.0))) is none
}

test "a body that snapping lifted in its valley is let off only if the whole system is at rest" {
  lifted = Loner { term: :spring(1.0, 1.0 / 3.0), position: 1.0 / 3.0 }
  expect chosen_step(loners([lifted, Loner {}]), units(0.1), over(20.0, 1e-6)) == 1.25
  expect chosen_step(loners([lifted, coaster]), units(0.1), over(20.0, 1e-6)) is none
}

// A body on a hilltop excuses no other: `Stance.perched`, `teetering` and `is_hidden_by_toppling`.

test "an upright pendulum doesn't hide a body that's frozen on a slope" {
  scene = loners([Loner { ..upright, position: each(0.0, pi) }, on_slope])
  expect chosen_step(scene, units(1e-3), over(20.0, 1e-7)) is none
  expect chosen_step(scene, units(1e-9), over(20.0, 1e-7)) == 1.25

  (system, start) = loners([upright, on_slope])
  end = Integrator(system, Scheme.leapfrog(), 1.25).advance_int(units(1e-9).snap(start), 16)
  expect end.positions[1] == 20_000_000
}

test "no bodies on hilltops hide a frozen body, whether or not they topple" (
  bodies: Landscape,
  digits: Digits,
  tolerance_digits: ToleranceDigits,
) {
  (unit, allowed_error) = (F64(10).powi(-digits), F64(10).powi(-tolerance_digits))

  // At the lighter mass, the pushed body should gain twice the tolerance. The heavier one only
  // counts as frozen because nothing else moves.
  light = unit * unit / allowed_error
  (mass, speed) = each((light, 0.0), (light, 1.0), (100.0 * light, 0.0))
  company = Company { push: unit / 10.0, mass, speed }
  hilltops = bodies.map(body => Balanced { ..body, terrain: :hilltop })
  expect chosen_step(landscape([], company), units(unit), over(20.0, allowed_error)) is none
  expect chosen_step(landscape(hilltops, company), units(unit), over(20.0, allowed_error)) is none
}

test "a body that's exactly on a hilltop doesn't bring a frozen one within reach of its balance" {
  (weight, on_summit) = (Loner { term: :spring(0.01, 0.6) }, Loner { term: :spring(-1.0, 0.0) })
  expect chosen_step(loners([weight]), units(1.0), over(20.0, 1.0)) is none
  expect chosen_step(loners([weight, on_summit]), units(1.0), over(20.0, 1.0)) is none
}

test "a body that topples on the grid doesn't excuse a frozen one" {
  // The body on the slope never moves, though it should gain an energy of 20.
  toppling = Loner { ..upright, term: :pendulum(2.0) }
  scene = loners([toppling, Loner { ..on_slope, mass: 1e-7 }, coaster])
  expect chosen_step(scene, units(1e-3), over(20.0, 19.0)) is none
  expect chosen_step(scene, units(1e-3), over(20.0, 21.0)) == 1.25
}

// The first coordinate is on a summit at 0 until the second moves. The third is a pendulum.
fn knocked_energy(positions: [F64]) -> F64 {
  [x, y, z] = positions else panic("there are three coordinates")
  -x * x / 2.0 - 1e-5 * x * y + 1.0 - z.cos()
}

fn knocked_force(positions: [F64], edit forces: [F64]) {
  forces[0] = positions[0] + 1e-5 * positions[1]
  forces[1] = 1e-5 * positions[0]
  forces[2] = -positions[2].sin()
}

test "a body on a summit is frozen if another should knock it off" {
  (momentum, step) = each<(F64, F64?)>((0.0, 1.25), (1.0, none))
  system = System([1.0, 1.0, 1.0], knocked_energy, knocked_force)
  start = State { positions: [0.0, 0.0, pi], momenta: [0.0, momentum, 0.0] }
  expect chosen_step((system, start), units(1e-3), over(20.0, 1e-6)) == step
}

test "a relative tolerance grows with a hilltop's energy, and so can let a frozen body pass" {
  down = loners([Loner { ..upright, position: 0.0 }, on_slope, coaster])
  up = loners([upright, on_slope, coaster])
  loose = Search { tolerance: :relative(1e-6), trial_span: 20.0 }
  tight = Search { ..loose, tolerance: :relative(1e-7) }
  expect chosen_step(down, units(1e-3), loose) is none
  expect chosen_step(up, units(1e-3), loose) == 1.25
  expect chosen_step(each(down, up), units(1e-3), tight) is none
}

// Both kinds of freezing allow for ranges.

test "a body that comes round to where it was at every step isn't frozen" {
  // In floats it misses its place by a rounding error.
  (grid, laps) = (units(0.1), each(1.0, -1.0, 3.0))
  (body, start) = (fussy_body(0.0, 10.0), point(0.1, 160.0 * laps))
  expect chosen_step((body, start), grid, over(1.0, 1e-6)) == first_step

  integrator = Integrator(body, Scheme.leapfrog(), first_step)
  expect integrator.advance_int(grid.snap(start), 1) == grid.snap(start)
}

test "nor is it frozen beside a body that moves" {
  system = springs([1.0, 1.0], 0.0, [Range { coordinate: 1, low: 0.0, high: 10.0 }])
  start = State { positions: [0.0, 0.0], momenta: [each(0.0, 16.0), 160.0] }
  expect chosen_step((system, start), units(1.0), over(1.0, 0.125)) is not none
}

test "a body in a range is frozen if it's too slow, or only steps over the end and back" {
  (body, search) = (fussy_body(0.0, 10.0), over(1.0, 1e-6))
  expect chosen_step((body, point(0.0, -1.0)), units(1.0), search) is none

  // These drifts round to 1, -2 and 1 units.
  zigzag = Scheme.composed([3.0, -5.0, 3.0])
  expect chosen_step((body, point(each(0.0, 9.0), 6.0)), units(1.0), search, zigzag) is none
}

test "the checks on a grid never show the force a position outside its range" {
  // The push is too weak for this grid. At either end, it or its reverse points out of the range.
  body = fussy_body(0.0, 10.0, push: each(1e-30, -1e-30))
  (unit, count) = (1.0 / 1024.0, each(0.0, 10_239.0))
  expect chosen_step((body, point(count * unit, 0.0)), Grid(unit, 1.0), over(1.0, 1e-6)) is none
}

test "a body at a low end that was rounded down isn't taken to move in floats" {
  links: List<Link> = [Link { stiffness: 1.0, length: 0.2 }]
  ranges = [Range { coordinate: 0, low: 0.2, high: 9.8 }]
  system = System([1.0], chain_energy(_, links), chain_force(_, _, links), ranges)
  expect chosen_step((system, point(0.0, 0.0)), Grid(0.5, 1e-30), over(1.0, 1e-6)) is not none
}

// This has a valley just under 0, which is also just under 100.
fn ripple_force(positions: [F64], edit forces: [F64]) {
  forces[0] = -((positions[0] + 3e-16) * tau / 100.0).sin()
}

test "a body can be at rest at its range's low end, with its balance just past it" {
  ranges = [Range { coordinate: 0, low: 0.0, high: 100.0 }]
  system = System([1.0], spring_energy(_, 0.0), ripple_force, ranges)
  grid = Grid(each(1e-6, 1e-15), 1e-15)
  expect chosen_step((system, point(0.0, 0.0)), grid, over(1.0, 1e-6)) is not none
}

test "a hilltop at a range's low end counts as one, whichever way that end was rounded" {
  unit = F64(10).powi(-each(2..=15))
  (push, step) = each<(F64, F64?)>((0.0, 1.25), (unit / 10.0, none))

  // The pushed body should gain twice the tolerance.
  pushed = Loner { term: :slope(push), mass: 1e6 * unit * unit }
  ranges = [Range { coordinate: 0, low: -pi, high: pi }]
  scene = loners([Loner { ..upright, position: -pi }, in_valley, pushed], ranges)
  expect chosen_step(scene, units(unit), over(20.0, 1e-6)) == step
}

// A body that moves has to feel its force: `loses_kicks`.

test "a grid on which an asteroid would ignore gravity is refused" {
  (system, scheme) = (sky(), Scheme.suzuki4())
  start = State {
    positions: [0.0, 0.0, 1.0, 0.0, -4.0, 0.0],
    momenta: [0.0, -1e-3, 0.0, 1e-3, 0.0, -0.5e-13],
  }

  expect chosen_step((system, start), units(1e-15), over(25.0, 1e-12), scheme) is none
  expect chosen_step((system, start), units(1e-18), over(25.0, 1e-12), scheme) == 25.0 / 288.0
  end = Integrator(system, scheme, 25.0 / 288.0).advance_int(Grid(1e-18, 1e-18).snap(start), 288)
  positions = end.to_floats().positions
  expect (positions[4] - 3.995).hypot(positions[5] + 0.05) < 0.01
}

test "lost kicks may come to one unit, or a hundredth of the momentum, and no more" {
  (force, momentum, step) = each<(F64, F64, F64?)>(
    (0.5, 799.0, none),
    (0.5, 800.0, 1.0),
    (0.125, 10.0, none),
    (0.0625, 10.0, 1.0),
  )

  (body, start) = (hanging([1.0], 0.0, each(force, -force)), point(0.0, each(momentum, -momentum)))
  expect chosen_step((body, start), units(1.0), over(16.0, 1e6)) == step
}

// A body that coasts under two steady forces. Those are in eighths of a unit.
type Push = Int where -20 <= it <= 20
type Speed = Int where 1 <= it <= 2000
data Pushed { slow: Push, fast: Push, speed: Speed }
type PushedBodies = List<Pushed> where it.size <= 4

fn steady(_positions: [F64], edit forces: [F64], pushes: List<F64>) {
  for at, push in pushes { forces[at] = push }
}

test "a grid is refused just if some body would coast on, though its forces should turn it" (
  bodies: PushedBodies,
) {
  (unit, sign) = (each(1.0, 0.03125), each(1.0, -1.0))
  slow = steady(_, _, bodies.map(body => F64(body.slow) / 8.0 * unit))
  fast = steady(_, _, bodies.map(body => F64(body.fast) / 8.0 * unit))
  system = System.split(bodies.map(_ => 1.0), spring_energy(_, 0.0), slow, fast, 2)
  start = State {
    positions: bodies.map(_ => 0.0),
    momenta: bodies.map(body => sign * F64(body.speed) * unit),
  }

  // A slow kick lasts half a step, and a fast one a quarter.
  is_wrong = bodies.any(body => {
    change = 2 * (body.slow + body.fast).abs()
    body.slow.abs() < 8 and body.fast.abs() < 16 and change > 1 and 100 * change > body.speed
  })

  expect chosen_step((system, start), units(unit), over(16.0, 1e9))
    == if is_wrong { none } else { some(1.0) }
}

fn stepped_force(positions: [F64], edit forces: [F64], place: F64, beyond: F64) {
  forces[0] = if positions[0] < place { 0.5 } else { beyond }
}

test "lost kicks count even if they cancel by the trial's end" {
  system = System([1.0], spring_energy(_, 0.0), stepped_force(_, _, 80.0, -0.5))
  expect chosen_step((system, point(0.0, 10.0)), units(1.0), over(16.0, 1e6)) is none
}

test "one kick that's felt excuses the lost ones, if it comes within the trial" {
  (place, step) = each<(F64, F64?)>((160.0, 1.0), (161.0, none))
  system = System([1.0], spring_energy(_, 0.0), stepped_force(_, _, place, 1.0))
  expect chosen_step((system, point(0.0, 10.0)), units(1.0), over(16.0, 1e6)) == step
}

test "kicks are added up over the whole span, even if the trial's steps round short of it" {
  // A sixteenth of either span rounds to two ticks, and each such step loses a sixteenth of a unit.
  tick = 5e-324
  (ticks, step) = each<(F64, F64?)>((32.0, 2.0 * tick), (39.0, none))
  body = hanging([F64(1).ldexp(-73)], 0.0, F64(1).ldexp(1009))
  grid = Grid(F64(1).ldexp(-1060), F64(1).ldexp(-60))
  start = point(0.0, 10.0 * grid.momentum_unit)
  expect chosen_step((body, start), grid, over(ticks * tick, 1.0)) == step
}
