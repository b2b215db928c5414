import ./grid { Grid }
import ./int_motion { Direction }
import ./known_systems {
  coasting, distance, driven_by, point, spring, spring_energy, spring_force, springs,
}
import ./mechanics { System }
import ./scheme { Scheme }
import ./watch { Watch }

// Starts from position 1 at rest.
fn states_at(integrator: Integrator, steps: Size, times: [F64]) -> List<State> {
  readings = Watch { times }.run(integrator, point(1.0, 0.0), steps, 1).readings
  expect readings.map(reading => reading.time) == times
  readings.map(reading => reading.state)
}

test "each time gets a state, in the order given and with repeats" {
  states = states_at(spring(0.5), 4, [0.75, 0.0, 2.0, 0.75, 1e-320])
  (between, last) = (point(0.73046875, -0.66943359375), point(-0.435546875, -0.87158203125))
  expect states[..4] == [between, point(1.0, 0.0), last, between]
  expect distance(states[4], point(1.0, 0.0)) <= 1e-300 and states[4].momenta[0] < 0.0
}

test "times are negative in a run into the past" {
  expect states_at(spring(-0.5), 4, [-0.75]) == [point(0.73046875, 0.66943359375)]
  expect states_at(spring(-0.5), 4, [0.75]) fails :bad_time(0)
}

test "the first time that a run can't reach is refused" {
  bad = each(2.25, -0.25, -5e-324, 1e300, F64.nan(), F64.infinity(), -F64.infinity())
  sign = each(1.0, -1.0)
  expect states_at(spring(sign * 0.5), 4, [sign * bad]) fails :bad_time(0)
  expect states_at(spring(sign * 0.5), 4, [sign, sign * bad, F64.nan()]) fails :bad_time(1)
}

test "a time is refused before any step, and even if the run would stop short of it" {
  watch = Watch { times: [0.5, 99.0], energy_limit: :absolute(0.007) }
  expect watch.run(spring(0.5), point(1.0, 0.0), 4, 1) fails :bad_time(1)
  expect Watch { times: [1e101] }.run(spring(1e100), point(1e100, 0.0), 4, 1) fails :bad_time(0)
}

test "a run of no steps has just the time 0" {
  integrator = spring(each(0.5, -0.5))
  expect states_at(integrator, 0, [0.0, -0.0]) == [point(1.0, 0.0), point(1.0, 0.0)]
  expect states_at(integrator, 0, [F64(1e-320).copysign(integrator.step)]) fails :bad_time(0)
}

test "each sample's time gives that sample's state" {
  integrator = Integrator(springs([1.0], 1.0), Scheme.yoshida4(), each(0.1, 0.3, -0.7, 1e-300))
  samples = integrator.run(point(1.0, 0.0), 300, 1).samples
  expect states_at(integrator, 300, samples.map(sample => sample.time))
    == samples.map(sample => sample.state)
}

test "a time that's a rounding error past the last step is covered" {
  // Three steps of 0.3 come to 0.8999999999999999.
  [state] = states_at(spring(0.3), each(3, 4), [0.9]) else panic("there's one time")
  expect distance(state, point(0.6189355, -0.776555325)) <= 1e-12
  third = spring(0.3).advance(point(1.0, 0.0), 3)
  expect state == spring(0.9 - 3.0 * 0.3).advance(third, 1)
  expect states_at(spring(0.3), 3, [0.91]) fails :bad_time(0)
}

test "a stop leaves out just the times that the run no longer covers" {
  watch = Watch { times: [0.91, 0.9, 3.0, 0.1], energy_limit: :absolute(0.005) }
  watched = watch.run(spring(0.3), point(1.0, 0.0), 10, 1)
  expect watched.steps == 3 and watched.readings.map(reading => reading.time) == [0.9, 0.1]
}

test "between the steps of an integer run, a state is worked out in floats" {
  // Each step rounds to a move of 1.
  start = Grid(1.0, 1.0).snap(point(0.0, 1.0))
  (direction, sign) = each((Direction.forward, 1.0), (Direction.backward, -1.0))
  watch = Watch { times: [sign * 0.5, sign * 0.75, sign] }
  expect watch.run_int(coasting(0.75), start, 2, 1, direction).readings
      .map(reading => reading.state)
    == [point(sign * 0.5, 1.0), point(sign, 1.0), point(sign * 1.25, 1.0)]
  expect watch.run_int(coasting(0.75), start, 2, 1, direction.opposite()) fails :bad_time(0)
}

fn split_energy(positions: [F64]) -> F64 { spring_energy(positions, 1.0) + 2.0 * positions[0] }

fn pull(_positions: [F64], edit forces: [F64]) { forces[0] = -2.0 }

test "a shorter step is split as the run's steps are" {
  system = System.split([1.0], split_energy, pull, spring_force(_, _, 1.0), 2)
  states = states_at(Integrator(system, Scheme.leapfrog(), 1.0), 1, [0.5])
  expect states == [point(0.634765625, -1.415283203125)]
  expect states == [Integrator(system, Scheme.leapfrog(), 0.5).advance(point(1.0, 0.0), 1)]
}

// No force, but for an infinite one at position 1.5, which whole steps of 1 never meet.
fn thorn(positions: [F64], edit forces: [F64]) {
  if positions[0] == 1.5 { forces[0] = F64.infinity() }
}

test "a shorter step that isn't finite breaks the run down at its step" {
  expect Watch { times: [1.25] }.run(driven_by(thorn), point(0.0, 1.0), 5, 1) succeeds
  expect Watch { times: [1.5] }.run(driven_by(thorn), point(0.0, 1.0), 5, 1) fails Breakdown {
    step: 2,
    cause: :not_finite,
  }
}

test "a step's own time takes no shorter step, even one of length 0" {
  start = point(1.5, 1.0)
  expect Watch { times: [0.0] }.run(driven_by(thorn), start, 0, 1).readings[0].state == start
}
