import math { tau }
import ./energy { EnergyMeter }
import ./grid { Grid }
import ./known_systems {
  cliff, coasting, coasting_through, distance, kepler, perihelion, point, spring, spring_energy,
  springs, two_springs,
}

test "one leapfrog step matches a step worked by hand" {
  // The momentum goes from 4 to 3, the position from 1 to 1.75, and the momentum on to 1.25.
  integrator = Integrator(springs([2.0], 4.0), Scheme.leapfrog(), 0.5)
  expect integrator.advance(point(1.0, 4.0), 1) == point(1.75, 1.25)
  expect integrator.advance(point(1.0, 4.0), 0) == point(1.0, 4.0)
}

test "each mass swings at its own frequency" {
  integrator = Integrator(springs([1.0, 4.0], 1.0), Scheme.yoshida6(), 0.01)
  end = integrator.advance(State { positions: [1.0, 1.0], momenta: [0.0, 0.0] }, 200)
  exact = State {
    positions: [F64(2).cos(), F64(1).cos()],
    momenta: [-F64(2).sin(), -2.0 * F64(1).sin()],
  }

  expect distance(end, exact) < 1e-12
}

fn error_after_one_orbit(scheme: Scheme, steps: Size) -> F64 {
  start = perihelion(0.3)
  distance(Integrator(kepler(), scheme, tau / F64(steps)).advance(start, steps), start)
}

test "halving the step shrinks the error by each scheme's order" {
  (scheme, order, steps) = each(
    (Scheme.leapfrog(), 2.0, 200),
    (Scheme.new([:drift(0.5), :kick(1.0), :drift(0.5)]), 2.0, 200),
    (Scheme.yoshida4(), 4.0, 200),
    (Scheme.suzuki4(), 4.0, 200),
    (Scheme.yoshida6(), 6.0, 200),
    (Scheme.kahan_li8(), 8.0, 40),
  )

  ratio = error_after_one_orbit(scheme, steps) / error_after_one_orbit(scheme, 2 * steps)
  expect ratio.log2().is_near(order, 0.1)
}

fn stiff_spring_error(system: System, scheme: Scheme, steps: Size) -> F64 {
  end = Integrator(system, scheme, 1.0 / F64(steps)).advance(point(1.0, 0.0), steps)
  distance(end, point(F64(20).cos(), -20.0 * F64(20).sin()))
}

test "splitting follows a stiff spring at a step where the whole force is unstable" {
  expect stiff_spring_error(springs([1.0], 400.0), Scheme.leapfrog(), 9) > 1000.0

  // Many substeps approach the stiff spring's exact swing, between half kicks of the soft one.
  (step, frequency) = (1.0 / 9.0, F64(399).sqrt())
  (sin, cos) = ((frequency * step).sin(), (frequency * step).cos())
  var x = 1.0, p = 0.0
  for _ in 0..9 {
    p -= x * step / 2.0
    (x, p) = (x * cos + p * sin / frequency, p * cos - x * sin * frequency)
    p -= x * step / 2.0
  }

  split = Integrator(two_springs(100, Scheme.yoshida6()), Scheme.leapfrog(), step)
  expect distance(split.advance(point(1.0, 0.0), 9), point(x, p)) < 1e-9
}

test "a split system keeps its scheme's order" {
  (scheme, order) =
    each((Scheme.leapfrog(), 2.0), (Scheme.yoshida4(), 4.0), (Scheme.yoshida6(), 6.0))
  system = two_springs(3)
  ratio = stiff_spring_error(system, scheme, 100) / stiff_spring_error(system, scheme, 200)
  expect ratio.log2().is_near(order, 0.1)
}

test "a negative step retraces a run, apart from rounding" {
  end = Integrator(kepler(), Scheme.yoshida4(), 0.1).advance(perihelion(0.5), 100)
  back = Integrator(kepler(), Scheme.yoshida4(), -0.1).advance(end, 100)
  expect distance(back, perihelion(0.5)) < 1e-11
}

fn no_ranges() -> FloatRanges { FloatRanges { come_round_at: [] } }

test "a shorter step is exactly a step of an integrator of that length" {
  system = each(springs([3.0], 2.0), two_springs(3), two_springs(2, Scheme.yoshida4()))
  drift_first = Scheme.new([:drift(0.5), :kick(1.0), :drift(0.5)])
  scheme = each(Scheme.leapfrog(), Scheme.kahan_li8(), drift_first)
  (start, time) = (point(1.0, 0.5), each(0.07, -0.013, 1e-20))
  expect Integrator(system, scheme, 0.1).shorter_step(start, time, no_ranges())
    == Integrator(system, scheme, time).advance(start, 1)
}

test "a shorter step can be too short for an integrator" {
  integrator = coasting(0.1)
  expect integrator.shorter_step(point(0.0, 2.0), 5e-324, no_ranges()) == point(1e-323, 2.0)
}

test "a step has to be finite, and can't be 0" {
  step = each(0.0, F64.nan(), F64.infinity())
  expect Integrator(kepler(), Scheme.leapfrog(), step) fails :bad_step
}

test "a step is refused if a float can't hold its ratio to a mass" {
  sign = each(1.0, -1.0)
  expect Integrator(springs([1.0, 1e170], 0.0), Scheme.leapfrog(), sign * 1e-170) fails :bad_step
  expect coasting(sign * 1e170, mass: 1e-170) fails :bad_step
}

test "a very heavy body still moves in a very short step" {
  integrator = coasting(-1e-150, mass: 1e150)
  expect integrator.advance(point(0.0, 1e200), 1).positions[0].is_near(-1e-100, 1e-115)
}

// Every power of 2 that a float can hold.
type Power = Int where -1074 <= it <= 1023

test "a body coasts as far as it should, with any step and mass that are accepted" (
  step_power: Power,
  mass_power: Power,
) {
  (sign, at, gap) = (each(1.0, -1.0), each(0, 1), step_power - mass_power)
  var masses = List.filled(2, F64(1).ldexp(step_power))
  masses[at] = F64(1).ldexp(mass_power)
  step = sign * F64(1).ldexp(step_power)
  integrator = Integrator(springs(masses, 0.0), Scheme.leapfrog(), step) catch :bad_step {
    expect not (-1022 <= gap <= 1023)
    return
  }

  var start = State { positions: [0.0, 0.0], momenta: [0.0, 0.0] }
  start.momenta[at] = F64(3).ldexp(-gap / 2)
  end = integrator.advance(start, 1)
  expect end.positions[at] == sign * start.momenta[at].ldexp(gap) and end.positions[1 - at] == 0.0
}

test "a step's ratio to a mass can be any normal float, and nothing beyond" {
  (lowest, highest) = (F64.smallest_normal(), F64.max_value())
  sign = each(1.0, -1.0)
  expect coasting(sign * each(lowest, highest)) succeeds
  expect coasting(sign * lowest.nextafter(0.0)) fails :bad_step
  expect coasting(sign * highest, mass: F64(1).nextafter(0.0)) fails :bad_step
}

test "a state has to fit the system, and be finite" {
  integrator = spring(0.1)
  expect integrator.advance(State { positions: [1.0], momenta: [] }, 1) fails :wrong_size
  expect integrator.advance(State { positions: [], momenta: [1.0] }, 1) fails :wrong_size
  expect integrator.advance(point(F64.nan(), 0.0), 0) fails :state_not_finite
}

test "a run that blows up says at which step" {
  integrator = coasting(1.0)
  expect integrator.advance(point(0.0, 5e307), 9) fails Breakdown { step: 4, cause: :not_finite }
}

test "a run samples its start, its end and each interval" (steps: u8, sample_every: Count) {
  system = springs([2.0], 3.0)
  (integrator, start) = (Integrator(system, Scheme.yoshida4(), 0.25), point(1.0, 0.5))
  run = integrator.run(start, steps, sample_every)

  var expected = List<Sample<State>>(), state = start
  for step in 0..=Int(steps) {
    if step > 0 { state = integrator.advance(state, 1) }
    if step == steps or step / sample_every * sample_every == step {
      expected.push(Sample { step, time: F64(step) / 4.0, state, energy: system.energy(state) })
    }
  }

  expect run.samples == expected and run.end == state
  expect run.energy == integrator.run(start, steps, 1).energy
}

test "the report is the fit of every step's energy, each at its own step" (steps: u8) {
  run = Integrator(kepler(), Scheme.leapfrog(), 0.05).run(perihelion(0.5), steps, 1)
  var meter = EnergyMeter(run.samples[0].energy)
  for sample in run.samples[1..] { meter.record(sample.step, sample.energy) }
  expect run.energy == meter.report()
}

test "an integer run's times follow both its step's sign and its direction" {
  (step, direction, time) = each(
    (0.5, Direction.forward, 0.5),
    (0.5, Direction.backward, -0.5),
    (-0.5, Direction.forward, -0.5),
    (-0.5, Direction.backward, 0.5),
  )

  // A unit mass that coasts from 0 at unit speed is a clock.
  integrator = coasting(step)
  samples = integrator.run_int(Grid(0.5, 1.0).snap(point(0.0, 1.0)), 3, 2, direction).samples
  expect samples.map(sample => sample.time) == [0.0, 2.0 * time, 3.0 * time]
  expect samples.all(sample => sample.state.to_floats().positions == [sample.time])
}

test "a spring's energy wobbles by just what theory says" {
  // From rest, leapfrog's energy falls by h^2 / 8 times the square of a sine.
  depth = 0.1 * 0.1 / 8.0
  integrator = spring(0.1)
  report = integrator.run(point(1.0, 0.0), 20_000, 20_000).energy
  expect report.initial == 0.5 and report.largest_error.is_near(depth, 1e-9)
  expect report.wobble.is_near(depth / F64(8).sqrt(), depth / 1000.0)
  expect report.drift.abs() < depth / 100.0
}

test "part of one wobble looks like a drift, and two whole ones don't" {
  // The energy wobbles twice in each swing, so once in about 314 steps.
  integrator = spring(0.01)
  expect integrator.run(point(1.0, 0.0), 200, 200).energy.is_drifting()

  (phase, steps) = (F64(each(0..8)) * tau / 16.0, each(629, 700, 800, 900))
  expect not integrator.run(point(phase.cos(), phase.sin()), steps, steps).energy.is_drifting()
}

test "five hundred orbits neither gain nor lose energy" {
  integrator = Integrator(kepler(), Scheme.leapfrog(), tau / 200.0)
  long = integrator.run(perihelion(0.5), 100_000, 100_000).energy
  short = integrator.run(perihelion(0.5), 400, 400).energy
  expect not long.is_drifting() and long.largest_error < 1.01 * short.largest_error
}

// A spring, and a slight push around the origin, which no potential can stand for.
fn whirlpool(positions: [F64], edit forces: [F64]) {
  forces[0] = -positions[0] - 1e-5 * positions[1]
  forces[1] = -positions[1] + 1e-5 * positions[0]
}

test "a force that feeds energy in is reported as drift" {
  system = System.new([1.0, 1.0], spring_energy(_, 1.0), whirlpool)
  report = Integrator(system, Scheme.yoshida4(), 0.1).run(perihelion(0.0), 1000, 1000).energy
  expect report.is_drifting() and report.drift.is_near(1e-3, 1e-5)
}

fn logarithm(positions: [F64]) -> F64 { positions[0].ln() }

test "an energy that isn't finite is an error, even between samples" {
  integrator = coasting_through(logarithm)
  expect integrator.run(point(3.0, -1.0), 9, 9) fails Breakdown { step: 3, cause: :not_finite }
  expect integrator.run(point(-3.0, 0.0), 9, 9) fails Breakdown { step: 0, cause: :not_finite }
}

test "a change in energy that's too large for a float is an error" {
  integrator = coasting_through(cliff)
  expect integrator.run(point(2.5, -1.0), 9, 9) fails Breakdown { step: 9, cause: :not_finite }
}

test "a time that's too large for a float is an error, even between samples" {
  resting = coasting(each(1e308, -1e308))
  (start, sample_every) = (point(0.0, 0.0), each(1, 3))
  (int_start, direction) = (Grid(1.0, 1.0).snap(start), each(Direction.all))
  expect resting.run(start, 1, sample_every).samples[1].time == resting.step
  expect resting.run(start, 3, sample_every) fails Breakdown { step: 2, cause: :not_finite }
  expect resting.run_int(int_start, 3, sample_every, direction) fails Breakdown {
    step: 2,
    cause: :not_finite,
  }
}

test "a span is covered by the fewest whole steps" {
  steps = each(1..200)
  integrator = Integrator(kepler(), Scheme.leapfrog(), each(tau, -tau) / F64(steps))
  expect integrator.steps_to_cover(1000.0 * tau) == 1000 * steps
  expect integrator.steps_to_cover(tau + 1e-9) == steps + 1
  expect integrator.steps_to_cover(tau + 2e-14) == steps + 1
  expect integrator.steps_to_cover(5e-324) == 1
}

test "a span to cover has to be positive and finite" {
  span = each(0.0, -1.0, F64.nan(), F64.infinity())
  expect Integrator(kepler(), Scheme.leapfrog(), 0.1).steps_to_cover(span) fails :bad_span
}

test "a long span doesn't lose its last steps" {
  integrator = Integrator(kepler(), Scheme.leapfrog(), each(1.0, -1.0))
  expect integrator.steps_to_cover(1e15) == 1_000_000_000_000_000
  expect integrator.steps_to_cover(2e15) == 2_000_000_000_000_000
  expect integrator.steps_to_cover(1e16) == 10_000_000_000_000_000
}

type Bits = Int where 1 <= it <= 56

test "a span of exactly so many steps takes that many, however long it is" (
  digits: u64,
  bits: Bits,
  power: i8,
) {
  (steps, step) = (F64((digits | (1 << 63)) >> (64 - bits)), F64(1).ldexp(power))
  integrator = Integrator(kepler(), Scheme.leapfrog(), each(step, -step))
  expect F64(integrator.steps_to_cover(steps * step)) == steps
}
