import ./grid { Grid }
import ./known_systems { cliff, point, spring_force, springs }
import ./mechanics { System }
import ./scheme { Scheme }

fn spring(step: F64) -> Integrator { Integrator(springs([1.0], 1.0), Scheme.leapfrog(), step) }

fn at_rest() -> State { point(1.0, 0.0) }

test "an empty watch gives an ordinary run" (steps: u8, sample_every: Count) {
  watched = Watch {}.run(spring(0.5), at_rest(), steps, sample_every)
  expect watched.run == spring(0.5).run(at_rest(), steps, sample_every)
  expect watched.steps == steps and watched.ending == :took_all_steps
}

test "an energy limit stops a run at the first step that's over it" {
  (limit, steps, ending) = each(
    (Tolerance.absolute(0.007), 1, Ending.energy_limit),
    (Tolerance.absolute(0.00732421875), 2, Ending.energy_limit),
    (Tolerance.absolute(0.04), 100, Ending.took_all_steps),
    (Tolerance.relative(0.014), 1, Ending.energy_limit),
    (Tolerance.relative(0.0146484375), 2, Ending.energy_limit),
  )

  sample_every = each(1, 2, 7)
  watched = Watch { energy_limit: limit }.run(spring(0.5), at_rest(), 100, sample_every)
  expect watched.steps == steps and watched.ending == ending
  expect watched.run == spring(0.5).run(at_rest(), steps, sample_every)
}

test "an energy limit that's passed in the last step is still the reason" {
  watched = Watch { energy_limit: :absolute(0.007) }.run(spring(0.5), at_rest(), 1, 1)
  expect watched.steps == 1 and watched.ending == :energy_limit
}

test "an integer run that its energy limit stops still goes back to its start" {
  (start, direction) = (Grid(1e-15, 1e-15).snap(at_rest()), each(Direction.all))
  watched = Watch { energy_limit: :absolute(0.01) }.run_int(spring(0.5), start, 100, 7, direction)
  expect watched.steps == 2 and watched.ending == :energy_limit
  expect watched.run == spring(0.5).run_int(start, 2, 7, direction)
  expect spring(0.5).advance_int(watched.run.end, 2, direction.opposite()) == start
}

test "an energy limit is refused as a search's tolerance is" {
  limit = each(
    Tolerance.relative(1e-16),
    Tolerance.absolute(1e-16),
    Tolerance.absolute(0.0),
    Tolerance.absolute(-1.0),
    Tolerance.absolute(F64.nan()),
    Tolerance.relative(F64.infinity()),
  )

  watch = Watch { energy_limit: limit }
  expect watch.run(spring(0.5), at_rest(), each(0, 100), 1) fails :bad_tolerance
  expect watch.run_int(spring(0.5), Grid(1.0, 1.0).snap(at_rest()), 9, 1) fails :bad_tolerance
}

test "an energy limit needs a starting energy that it can be measured from" {
  watch = Watch { energy_limit: :relative(0.1) }
  expect watch.run(spring(0.5), point(0.0, 0.0), 9, 1) fails :relative_to_zero
  expect watch.run(spring(0.5), point(1e200, 0.0), 9, 1) fails :energy_not_finite
  expect Watch {}.run(spring(0.5), point(1e200, 0.0), 9, 1) fails Breakdown {
    step: 0,
    cause: :not_finite,
  }
}

test "an energy error that's too large for a float is a breakdown, and not a stop" {
  coasting = Integrator(System([1.0], cliff, spring_force(_, _, 0.0)), Scheme.leapfrog(), 1.0)
  expect Watch { energy_limit: :relative(0.1) }.run(
    coasting,
    point(2.5, -1.0),
    9,
    9,
  ) fails Breakdown { step: 3, cause: :not_finite }
}

test "a watched run's state has to fit the system" {
  (watch, short) = (Watch { energy_limit: :relative(0.1) }, State { positions: [1.0], momenta: [] })
  expect watch.run(spring(0.5), short, 1, 1) fails :wrong_size
  expect watch.run_int(spring(0.5), Grid(1.0, 1.0).snap(short), 1, 1) fails :wrong_size
}
