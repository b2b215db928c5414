import ./errors { Breakdown }
import ./grid { Grid }
import ./integrator { Integrator }
import ./known_systems {
  coasting, counted, distance, driven_by, kepler, perihelion, point, spring_energy, springs,
  two_springs,
}
import ./scheme { Scheme }

test "one step matches a step worked by hand" {
  // The kicks of -2.5 and -4.75 round to -3 and -5, and the drift of 9.25 rounds to 9.
  integrator = Integrator(springs([2.0], 1.0), Scheme.leapfrog(), 0.5)
  expect integrator.advance_int(counted(10, 40), 1) == counted(19, 32)
  expect integrator.advance_int(counted(19, 32), 1, :backward) == counted(10, 40)
}

test "the integer form follows the same path as floating point" {
  (system, start) = each(
    (kepler(), perihelion(0.5)),
    (springs([3.0], 2.0), point(1.0, 2.0)),
    (two_springs(4), point(1.0, 0.0)),
    (two_springs(2, Scheme.new([:drift(0.5), :kick(1.0), :drift(0.5)])), point(1.0, 0.0)),
  )

  integrator = Integrator(system, Scheme.yoshida4(), 0.05)
  ints = integrator.run_int(Grid(1e-15, 3e-14).snap(start), 100, 10)
  floats = integrator.run(start, 100, 10)
  expect distance(ints.end.to_floats(), floats.end) < 1e-10
  expect ints.energy.wobble.is_near(floats.energy.wobble, 1e-9)
}

// Swings a spring whose numbers are all scaled by these powers of 2, which rounds none of them.
fn swing_in_units(length: i8, mass: i8, time: i8) -> List<Int> {
  system = springs([F64(3).ldexp(mass)], F64(2).ldexp(Int(mass) - 2 * Int(time)))
  grid = Grid(F64(1e-15).ldexp(length), F64(3e-14).ldexp(Int(mass) + length - time))
  start = IntState { grid, positions: [1 << 50], momenta: [1 << 44] }
  end = Integrator(system, Scheme.yoshida4(), F64(0.3).ldexp(time)).advance_int(start, 10)
  end.positions + end.momenta
}

test "the integers don't depend on the units of length, mass and time" (
  length: i8,
  mass: i8,
  time: i8,
) {
  expect swing_in_units(length, mass, time) == swing_in_units(0, 0, 0)
}

// Changing a position's last bit changes this force completely, so no error can stay small.
fn scrambled(positions: [F64], edit forces: [F64], seed: u64) {
  var hash = seed
  for x in positions { hash = (hash ^ x.bits()) *% 0x9e37_79b9_7f4a_7c15 }
  for edit force in forces {
    hash = (hash ^ (hash >> 31)) *% 0x9e37_79b9_7f4a_7c15
    force += F64(hash >> 11).ldexp(-52) - 1.0
  }
}

data Particle { mass: u8, position: i32, momentum: i32 }
type FewSteps = Int where 0 <= it <= 20

fn flipped(state: IntState) -> IntState {
  IntState { ..state, momenta: state.momenta.map(momentum => -momentum) }
}

test "any run is undone by going back, or by flipping the momenta" (
  particles: List<Particle>,
  seed: u64,
  steps: FewSteps,
  is_split: Bool,
  is_far: Bool,
) {
  masses = particles.map(particle => 0.1 + F64(particle.mass))
  (potential, force) = (spring_energy(_, 0.0), scrambled(_, _, seed))
  system = if is_split {
    System.split(masses, potential, force, scrambled(_, _, ~seed), 3)
  } else {
    System(masses, potential, force)
  }

  // Far from 0, the integers have more bits than a float can hold.
  offset = if is_far { 1 << 62 } else { 0 }
  start = IntState {
    grid: Grid(1e-9, 7e-8),
    positions: particles.map(particle => offset + particle.position),
    momenta: particles.map(particle => Int(particle.momentum)),
  }

  integrator = Integrator(system, Scheme.yoshida4(), 0.3)
  end = integrator.advance_int(start, steps)
  expect integrator.advance_int(end, steps, :backward) == start
  expect integrator.advance_int(integrator.advance_int(start, steps, :backward), steps) == start
  expect integrator.advance_int(flipped(end), steps) == flipped(start)
}

test "a long orbit goes back through the very same samples" {
  integrator = Integrator(kepler(), Scheme.leapfrog(), 0.125)
  out = integrator.run_int(Grid(1e-17, 1e-17).snap(perihelion(0.4)), 40_000, 10_000)
  back = integrator.run_int(out.end, 40_000, 10_000, :backward)
  expect back.samples.map(sample => sample.state)
    == out.samples.reversed().map(sample => sample.state)
  expect back.samples.map(sample => sample.time) == [0.0, -1250.0, -2500.0, -3750.0, -5000.0]
}

const top = Int.max_value()
const bottom = Int.min_value()

fn steady(_positions: [F64], edit forces: [F64], force: F64) { forces.fill(force) }

fn pushed(force: F64) -> Integrator { driven_by(steady(_, _, force)) }

test "a position can reach either limit of 64 bits, and overflows one step later" {
  (start, direction, end) = each(
    (counted(top - 3, 1), Direction.forward, top),
    (counted(top - 3, -1), Direction.backward, top),
    (counted(bottom + 3, -1), Direction.forward, bottom),
    (counted(bottom + 3, 1), Direction.backward, bottom),
  )

  expect pushed(0.0).advance_int(start, 3, direction).positions == [end]
  expect pushed(0.0).advance_int(start, 9, direction) fails Breakdown { step: 4, cause: :overflow }
  expect pushed(0.0).run_int(start, 9, 9, direction) fails Breakdown { step: 4, cause: :overflow }
}

test "a momentum or a kick that doesn't fit is an overflow" {
  (force, momentum) = each((2.0, top), (-2.0, bottom), (1e30, 0), (F64.infinity(), 0))
  expect pushed(force).advance_int(counted(0, momentum), 1) fails Breakdown {
    step: 1,
    cause: :overflow,
  }
}

fn step_on_grid(integrator: Integrator, position_unit: F64, momentum_unit: F64) -> IntState {
  grid = Grid(position_unit, momentum_unit)
  integrator.advance_int(IntState { grid, positions: [top], momenta: [1 << 60] }, 1)
}

test "a body that would leave the grid in one step can't just stand still" {
  // It should move by about 100 units, but the ratio of these units underflows to 0.
  expect step_on_grid(coasting(1e100, mass: 1e-208), 1e162, 1e-162) fails :bad_unit
}

// Every power of 2 that can be a unit.
type UnitPower = Int where -1074 <= it <= 960

fn check_coasting(position_power: UnitPower, momentum_power: UnitPower, momentum: i32) {
  gap = position_power - momentum_power
  grid = Grid(F64(1).ldexp(position_power), F64(1).ldexp(momentum_power)) catch :bad_unit {
    expect gap.abs() > 1022
    return
  }

  // With this mass, each unit of momentum moves it by two units of position in a step.
  step_power = min(gap / 2, momentum_power + 1024)
  integrator = coasting(F64(1).ldexp(step_power), mass: F64(1).ldexp(step_power - gap - 1))
  start = IntState { grid, positions: [0], momenta: [Int(momentum)] }
  expect integrator.advance_int(start, 1).positions == [2 * Int(momentum)]
}

test "a body can coast on any grid that's accepted" (
  position_power: UnitPower,
  momentum_power: UnitPower,
  momentum: i32,
) {
  check_coasting(position_power, momentum_power, momentum)
}

test "a body can coast where the units are as far apart as they can be" {
  check_coasting(-512, 511, 7)
  check_coasting(511, -511, 7)
}

test "a force that's NaN is an error" {
  expect pushed(F64.nan()).advance_int(counted(0, 0), 1) fails Breakdown {
    step: 1,
    cause: :not_finite,
  }
}

test "a state has to fit the system" {
  expect pushed(0.0).advance_int(IntState { ..counted(0, 0), momenta: [] }, 1) fails :wrong_size
  expect pushed(0.0).advance_int(IntState { ..counted(0, 0), positions: [] }, 1) fails :wrong_size
}
