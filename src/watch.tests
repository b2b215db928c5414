import math { pi }
import ./grid { Grid }
import ./known_systems {
  above, cliff, coasting, coasting_through, distance, falling, point, spring, springs,
}
import ./mechanics { System }
import ./scheme { Scheme }

// The body is let go from position 1.
fn released() -> State { point(1.0, 0.0) }

test "an empty watch gives an ordinary run" (steps: u8, sample_every: Count) {
  watched = Watch {}.run(spring(0.5), released(), steps, sample_every)
  expect watched.run == spring(0.5).run(released(), steps, sample_every)
  expect watched.steps == steps and watched.ending == :took_all_steps
}

test "an energy limit stops a run at the first step that's over it" {
  (limit, steps, ending) = each(
    (Tolerance.absolute(0.007), 1, Ending.energy_limit),
    (Tolerance.absolute(0.00732421875), 2, Ending.energy_limit),
    (Tolerance.absolute(0.04), 100, Ending.took_all_steps),
    (Tolerance.relative(0.014), 1, Ending.energy_limit),
    (Tolerance.relative(0.0146484375), 2, Ending.energy_limit),
  )

  sample_every = each(1, 2, 7)
  watched = Watch { energy_limit: limit }.run(spring(0.5), released(), 100, sample_every)
  expect watched.steps == steps and watched.ending == ending
  expect watched.run == spring(0.5).run(released(), steps, sample_every)
}

test "an energy limit that's passed in the last step is still the reason" {
  watched = Watch { energy_limit: :absolute(0.007) }.run(spring(0.5), released(), 1, 1)
  expect watched.steps == 1 and watched.ending == :energy_limit
}

test "an integer run that its energy limit stops still goes back to its start" {
  (start, direction) = (Grid(1e-15, 1e-15).snap(released()), each(Direction.all))
  watched = Watch { energy_limit: :absolute(0.01) }.run_int(spring(0.5), start, 100, 7, direction)
  expect watched.steps == 2 and watched.ending == :energy_limit
  expect watched.run == spring(0.5).run_int(start, 2, 7, direction)
  expect spring(0.5).advance_int(watched.run.end, 2, direction.opposite()) == start
}

test "an energy limit is refused as a search's tolerance is" {
  limit = each(
    Tolerance.relative(1e-16),
    Tolerance.absolute(1e-16),
    Tolerance.absolute(0.0),
    Tolerance.absolute(-1.0),
    Tolerance.absolute(F64.nan()),
    Tolerance.relative(F64.infinity()),
  )

  watch = Watch { energy_limit: limit }
  expect watch.run(spring(0.5), released(), each(0, 100), 1) fails :bad_tolerance
  expect watch.run_int(spring(0.5), Grid(1.0, 1.0).snap(released()), 9, 1) fails :bad_tolerance
}

test "an energy limit needs a starting energy that it can be measured from" {
  watch = Watch { energy_limit: :relative(0.1) }
  expect watch.run(spring(0.5), point(0.0, 0.0), 9, 1) fails :relative_to_zero
  expect watch.run(spring(0.5), point(1e200, 0.0), 9, 1) fails :energy_not_finite
  expect Watch {}.run(spring(0.5), point(1e200, 0.0), 9, 1) fails Breakdown {
    step: 0,
    cause: :not_finite,
  }
}

test "an energy error that's too large for a float is a breakdown, and not a stop" {
  expect Watch { energy_limit: :relative(0.1) }.run(
    coasting_through(cliff),
    point(2.5, -1.0),
    9,
    9,
  ) fails Breakdown { step: 3, cause: :not_finite }
}

test "a watched run's state has to fit the system" {
  (watch, short) = (Watch { energy_limit: :relative(0.1) }, State { positions: [1.0], momenta: [] })
  expect watch.run(spring(0.5), short, 1, 1) fails :wrong_size
  expect watch.run_int(spring(0.5), Grid(1.0, 1.0).snap(short), 1, 1) fails :wrong_size
}

test "a watched run checks its start, then its times, and then its energy limit" {
  watch = Watch { times: [1.0, 5.0], energy_limit: :absolute(-1.0) }
  expect watch.run(coasting(1.0), point(F64.nan(), 1.0), 4, 1) fails :state_not_finite
  expect watch.run(coasting(1.0), point(0.0, 1.0), 4, 1) fails :bad_time(1)

  timely = Watch { ..watch, times: [1.0] }
  expect timely.run(coasting(1.0), point(0.0, 1.0), 4, 1) fails :bad_tolerance
}

fn stops_at(level: F64) -> Event { Event { number: above(_, level), stop_at: 1 } }

test "an event stops the run, which finishes that step and keeps all of its crossings" {
  landing = Event { number: above(_, 0.0), counts: :falling, stop_at: 1 }
  watch = Watch {
    times: [1.1, 1.5, 0.5],
    events: [landing, Event { number: above(_, -0.21) }, Event { number: above(_, 0.0975) }],
  }

  WatchedRun { run, readings, crossings, steps, ending } =
    watch.run(falling(0.3), released(), 10, 3)
  expect steps == 4 and ending == :event(0) and distance(run.end, point(-0.44, -2.4)) < 1e-11
  expect run.samples.map(sample => sample.step) == [0, 3, 4] and run.samples[2].state == run.end

  expect crossings.map(crossing => (crossing.event, crossing.step)) == [(2, 4), (0, 4), (1, 4)]
  for at, time in [0.95, 1.0, 1.1] { expect crossings[at].time.is_near(time, 1e-11) }
  expect distance(crossings[1].state, point(0.0, -2.0)) < 1e-11
  expect crossings[1].state.positions[0] <= 0.0

  expect readings.map(reading => reading.time) == [1.1, 0.5]
  expect distance(readings[0].state, point(-0.21, -2.2)) < 1e-11
  expect distance(readings[1].state, point(0.75, -1.0)) < 1e-11
}

test "an integer run stops at the second rising crossing, either way, and still goes back" {
  (direction, steps, times) = each(
    (Direction.forward, 44, [1.5 * pi, 3.5 * pi]),
    (Direction.backward, 32, [-0.5 * pi, -2.5 * pi]),
  )

  integrator = Integrator(springs([1.0], 1.0), Scheme.kahan_li8(), 0.25)
  start = Grid(1e-15, 1e-15).snap(released())
  watch = Watch { events: [Event { number: above(_, 0.0), counts: :rising, stop_at: 2 }] }
  watched = watch.run_int(integrator, start, 1000, 10, direction)
  expect watched.steps == steps and watched.ending == :event(0) and watched.crossings.size == 2
  for at, crossing in watched.crossings {
    expect crossing.rose and crossing.time.is_near(times[at], 1e-9)
    expect crossing.state.momenta[0].is_near(1.0, 1e-9)
  }

  expect integrator.advance_int(watched.run.end, steps, direction.opposite()) == start
}

test "of several crossings that stop one step, the first that's listed is the reason" {
  // The stop is the reason even in the last step, and the steps that are left cost nothing.
  steps = each(4, 10, 1 << 56)
  watch = Watch { events: [stops_at(-0.21), stops_at(0.0), stops_at(0.0)] }
  watched = watch.run(falling(0.3), released(), steps, 1)
  expect watched.steps == 4 and watched.ending == :event(1) and watched.crossings.size == 3
}

test "the energy limit wins over an event, whose crossing is still listed" {
  watch = Watch { events: [stops_at(0.9)], energy_limit: :absolute(0.007) }
  watched = watch.run(spring(0.5), released(), 100, 1)
  expect watched.steps == 1 and watched.ending == :energy_limit
  [crossing] = watched.crossings else panic("there's one crossing")
  expect not crossing.rose and crossing.step == 1 and crossing.time.is_near(F64(0.2).sqrt(), 1e-11)
}

fn root_above(state: State, level: F64) -> F64 { above(state, level).sqrt() }

test "a breakdown wins over a stop in its own step, and can't happen after one" {
  same_step = Watch { events: [stops_at(0.0), Event { number: root_above(_, -0.3) }] }
  expect same_step.run(falling(0.3), released(), 10, 1) fails Breakdown { step: 4, .. }
  next_step = Watch { events: [stops_at(0.0), Event { number: root_above(_, -0.5) }] }
  expect next_step.run(falling(0.3), released(), 10, 1).steps == 4
}
