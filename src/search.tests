import math { tau }
import ./grid { Grid }
import ./known_systems {
  cliff, kepler, perihelion, point, raised_spring, spring_force, springs, two_springs,
}
import ./mechanics { Potential }

// Makes each trial's runs again in full, and checks what was said of it and which one was chosen.
fn check_choice(choice: Choice, allowed_error: F64, largest_error: fn(Count) -> F64) {
  var best = 0.0
  for trial in choice.trials {
    var error = largest_error(trial.steps)
    if error <= allowed_error { error = max(error, largest_error(trial.steps + 1)) }
    if error <= allowed_error {
      expect trial.outcome == :met(error)
      best = max(best, trial.step)
    } else {
      expect trial.outcome is :exceeded(first) and allowed_error < first <= error
    }
  }

  expect choice.integrator.step == best and choice.allowed_error == allowed_error
}

test "the chosen step is the largest whose trial met the tolerance" {
  (system, start) = each((kepler(), perihelion(0.7)), (two_springs(8), point(1.0, 0.0)))
  (scheme, share) = each((Scheme.leapfrog(), 1e-2), (Scheme.yoshida4(), 1e-5))
  search = Search { tolerance: :relative(share), trial_span: tau }
  choice = search.choose_step(system, scheme, start)
  expect choice.trials.all(trial => trial.step == tau / F64(trial.steps))
  check_choice(choice, share * system.energy(start).abs(), steps => {
    Integrator(system, scheme, tau / F64(steps)).run(start, steps, steps).energy.largest_error
  })
}

test "the integer form's trials are run on its grid" {
  (scheme, start) = (Scheme.yoshida4(), Grid(1e-7, 1e-7).snap(perihelion(0.5)))
  search = Search { tolerance: :absolute(1e-4), trial_span: tau }
  choice = search.choose_step_int(kepler(), scheme, start)
  check_choice(choice, 1e-4, steps => {
    Integrator(kepler(), scheme, tau / F64(steps)).run_int(start, steps, 1).energy.largest_error
  })
}

fn choose_for_spring(
  tolerance: Tolerance,
  trial_span: F64 = tau,
  start: State = point(1.0, 0.0),
) -> Choice {
  Search { tolerance, trial_span }.choose_step(springs([1.0], 1.0), Scheme.leapfrog(), start)
}

fn counts_of(trials: [Trial]) -> List<Int> { trials.map(trial => trial.steps) }

test "a spring's step is just under the largest that theory allows" {
  // Leapfrog's relative error reaches h^2 / 4.
  choice = choose_for_spring(:relative(1e-4))
  expect 0.0187 < choice.integrator.step <= 0.02 and choice.integrator.step == tau / 320.0
  expect counts_of(choice.trials) == [16, 32, 64, 128, 256, 512, 384, 320, 288, 304]
}

test "an error that equals the tolerance meets it, and the next float up doesn't" {
  expect choose_for_spring(:absolute(1.0)).trials is [Trial { outcome: :met(error), .. }]
    and choose_for_spring(:absolute(error)).integrator.step == tau / 16.0
    and choose_for_spring(:absolute(error.nextafter(0.0))).integrator.step < tau / 16.0
}

fn choose_in_form(
  search: Search,
  system: System,
  start: State,
  is_int: Bool,
  unit: F64 = 1e-12,
) -> Choice {
  if is_int {
    search.choose_step_int(system, Scheme.leapfrog(), Grid(unit, unit).snap(start))
  } else {
    search.choose_step(system, Scheme.leapfrog(), start)
  }
}

test "a step in time with the motion doesn't pass by luck" {
  // A step of 2 flips the spring between 1 and -1, where its energy is just what it was.
  (spring, start) = (springs([1.0], 1.0), point(1.0, 0.0))
  search = Search { tolerance: :relative(1e-3), trial_span: 32.0 }
  Choice { integrator, trials, .. } = choose_in_form(search, spring, start, each(false, true))
  expect integrator.step == 0.0625
  expect counts_of(trials) == [16, 32, 64, 128, 256, 512, 384, 448, 480, 496]
  expect counts_of(trials.filter(trial => trial.passed())) == [512]
  expect trials[0] is Trial { step, outcome: :exceeded(error), .. }
    and step == 2.0
    and error.to_fixed(4) == "0.1792"
  expect integrator.advance(start, 512).positions[0].to_fixed(4) == "0.8313"
}

// Round numbers are what put a step in time with the motion.
test "with the step that's chosen, any spring of round numbers follows its true motion" {
  (frequency, mass) = (each(0.5, 1.0, 2.0, 4.0), each(1.0, 4.0))
  (trial_span, fewest_steps) = (each(8.0, 10.0, 16.0, 32.0, 40.0, 64.0), each(5, 16))
  (spring, start) = (springs([mass], mass * frequency * frequency), point(1.0, 0.0))
  search = Search { tolerance: :relative(0.01), trial_span, fewest_steps }
  integrator = choose_in_form(search, spring, start, each(false, true)).integrator

  // Theory has leapfrog's phase gain a sixth of its relative energy error in each radian.
  for sample in integrator.run(start, integrator.steps_to_cover(trial_span), 1).samples {
    phase = frequency * sample.time
    expect sample.state.positions[0].is_near(phase.cos(), phase * 0.01 / 5.0)
  }
}

test "a trial's second run may go past most_steps, and isn't listed" {
  search = Search { tolerance: :relative(1e-3), trial_span: 32.0, most_steps: 16 }
  (spring, is_int) = (springs([1.0], 1.0), each(false, true))
  expect choose_in_form(search, spring, point(1.0, 0.0), is_int) fails NoStepFound { trials }
    and counts_of(trials) == [16]
}

test "a tolerance that can't be met is an error, which lists the trials" {
  expect choose_for_spring(:relative(F64.epsilon())) fails NoStepFound { trials }
    and counts_of(trials) == List.filled_by(17, doublings => 16 << doublings)
}

test "a tolerance that a large energy would round away is refused" {
  (spring, start, is_int) = (raised_spring(each(9e16, -9e16)), point(1.0, 0.0), each(false, true))
  fine = Search { tolerance: :absolute(each(1e-9, 19.0)), trial_span: 6.25 }
  coarse = Search { ..fine, tolerance: :absolute(20.0) }
  expect choose_in_form(fine, spring, start, is_int) fails :bad_tolerance
  expect choose_in_form(coarse, spring, start, is_int).integrator.step == 0.390625
}

fn choose_briefly(tolerance: Tolerance, position: F64, is_int: Bool) -> Choice {
  search = Search { tolerance, trial_span: 6.0, most_steps: 64 }
  choose_in_form(search, springs([1.0], 1.0), point(position, 0.0), is_int)
}

test "the finest tolerance is 2^-52 of the starting energy" {
  (finest, is_int) = (F64(1).ldexp(-52), each(false, true))
  expect choose_briefly(:relative(1e-16), 1.0, is_int) fails :bad_tolerance
  expect choose_briefly(:relative(finest.nextafter(0.0)), 1.0, is_int) fails :bad_tolerance
  expect choose_briefly(:relative(finest), 1.0, is_int) fails NoStepFound
  expect choose_briefly(:absolute(1e-300), 0.0, is_int).integrator.step == 0.375
}

// Every power of 2 that a float can hold, apart from the last.
type EnergyPower = Int where -1074 <= it <= 1022

test "at any energy, a tolerance under the gap to the next float is refused, and two gaps aren't" (
  power: EnergyPower,
  fraction: u32,
) {
  size = (1.0 + F64(fraction).ldexp(-32)).ldexp(power)
  gap = size.nextafter(F64.infinity()) - size
  (fine, coarse) = each(
    (Tolerance.absolute(gap.nextafter(0.0)), Tolerance.absolute(2.0 * gap)),
    (Tolerance.relative(0.49 * (gap / size)), Tolerance.relative(2.0 * (gap / size))),
  )

  (spring, rest) = (raised_spring(each(size, -size)), point(0.0, 0.0))
  (search, is_int) = (Search { tolerance: fine, trial_span: 1.0 }, each(false, true))
  expect choose_in_form(search, spring, rest, is_int) fails :bad_tolerance
  expect choose_in_form(Search { ..search, tolerance: coarse }, spring, rest, is_int) succeeds
}

test "a search that makes no sense is refused" {
  bad = each(0.0, -1.0, F64.nan(), F64.infinity())
  expect choose_for_spring(:relative(bad)) fails :bad_tolerance
  expect choose_for_spring(:absolute(bad)) fails :bad_tolerance
  expect choose_for_spring(:absolute(1.0), trial_span: bad) fails :bad_span
  expect choose_for_spring(:absolute(1.0), start: point(1e200, 0.0)) fails :energy_not_finite

  empty = Search { tolerance: :absolute(1.0), trial_span: 1.0, fewest_steps: 5, most_steps: 4 }
  expect empty.choose_step(kepler(), Scheme.leapfrog(), perihelion(0.0)) fails :no_steps_to_try
}

test "a search fails if it comes to a step that's refused, even in a trial's second run" {
  (rest, is_int) = (point(0.0, 0.0), each(false, true))
  (light, heavy) = (springs([1e-170], 0.0), springs([1.0 / F64.smallest_normal()], 0.0))
  long = Search { tolerance: :absolute(1.0), trial_span: 1e170 }
  expect choose_in_form(long, light, rest, is_int) fails :bad_step

  // The heavy body's smallest step is 1.
  expect choose_in_form(Search { ..long, trial_span: 17.0 }, heavy, rest, is_int) succeeds
  short = Search { ..long, trial_span: each(15.0, 16.0) }
  expect choose_in_form(short, heavy, rest, is_int) fails :bad_step
}

test "a trial that fails its first run makes no second one" {
  // The second run's step would be refused.
  system = System([1.0 / F64.smallest_normal()], spike(_, 0.0, 2.0), spring_force(_, _, 0.0))
  search = Search { tolerance: :absolute(1.0), trial_span: 16.0, most_steps: 16 }
  expect search.choose_step(system, Scheme.leapfrog(), point(0.0, 1.0)) fails NoStepFound
}

test "a system with no energy needs an absolute tolerance" {
  expect choose_for_spring(:relative(0.1), start: point(0.0, 0.0)) fails :relative_to_zero
  expect choose_for_spring(:absolute(0.1), start: point(0.0, 0.0)).integrator.step == tau / 16.0
}

fn undefined_beyond_two(positions: [F64]) -> F64 {
  if positions[0].abs() < 2.0 { positions[0].powi(2) / 2.0 } else { F64.nan() }
}

test "a trial that blows up counts as failed, and the search goes on" {
  system = System([1.0], undefined_beyond_two, spring_force(_, _, 1.0))
  search = Search { tolerance: :relative(0.1), trial_span: 100.0 }
  choice = search.choose_step(system, Scheme.leapfrog(), point(1.0, 0.0))
  expect choice.trials[0].outcome == :broke_down(Breakdown { step: 1, cause: :not_finite })
  expect 0.59 < choice.integrator.step < 0.64
}

fn spike(positions: [F64], place: F64, height: F64) -> F64 {
  if positions[0] == place { height } else { 0.0 }
}

// Makes just one trial, in which a body coasts from position -1 to 71 whatever the potential is.
// Its first run is 8 steps of 9, and its second is 9 steps of 8.
fn coasting_outcome(take potential: Potential, is_int: Bool, allowed_error: F64 = 1.0) -> Outcome {
  search = Search {
    tolerance: :absolute(allowed_error),
    trial_span: 72.0,
    fewest_steps: 8,
    most_steps: 8,
  }

  (system, start) = (System([1.0], potential, spring_force(_, _, 0.0)), point(-1.0, 1.0))
  choice = choose_in_form(search, system, start, is_int, unit: 1.0) catch NoStepFound { trials } {
    return trials[0].outcome
  }

  choice.trials[0].outcome
}

test "a trial sees a gain or a loss at each step of both runs, and nothing beyond them" {
  length = each(9, 8)
  place = F64(each(1..=72 / length) * length - 1)
  (sign, is_int) = (each(1.0, -1.0), each(false, true))
  expect coasting_outcome(spike(_, place, sign * 2.0), is_int) == :exceeded(2.0)
  expect coasting_outcome(spike(_, place, sign * 0.5), is_int) == :met(0.5)
  expect coasting_outcome(spike(_, F64(71 + length), sign * 2.0), is_int) == :met(0.0)
}

test "both runs can step over a brief encounter" {
  expect coasting_outcome(spike(_, 30.0, 2.0), each(false, true)) == :met(0.0)
}

// The first run meets one spike at its 7th step, and the second run meets the other at its 2nd.
fn two_spikes(positions: [F64], first: F64, second: F64) -> F64 {
  spike(positions, 62.0, first) + spike(positions, 15.0, second)
}

test "a trial lists the largest error of both runs, or else the first failure" {
  (first, second, outcome) = each(
    (0.5, 0.25, Outcome.met(0.5)),
    (0.25, 0.5, Outcome.met(0.5)),
    (0.5, 3.0, Outcome.exceeded(3.0)),
    (2.0, 3.0, Outcome.exceeded(2.0)),
    (2.0, F64.nan(), Outcome.exceeded(2.0)),
    (0.5, F64.nan(), Outcome.broke_down(Breakdown { step: 2, cause: :not_finite })),
    (F64.nan(), 3.0, Outcome.broke_down(Breakdown { step: 7, cause: :not_finite })),
  )

  expect coasting_outcome(two_spikes(_, first, second), each(false, true)) == outcome
}

test "a trial whose error is too large for a float breaks down" {
  expect coasting_outcome(cliff, each(false, true), allowed_error: 1e300)
    == :broke_down(Breakdown { step: 1, cause: :not_finite })
}

fn trials_where(fewest_steps: Count, most_steps: Count, passes: fn(Count) -> Bool) -> List<Trial> {
  search = Search { tolerance: :absolute(1.0), trial_span: 1.0, fewest_steps, most_steps }
  search.run_trials(steps => {
    outcome: Outcome = if passes(steps) { :met(0.5) } else { :exceeded(2.0) }
    Trial { step: 1.0 / F64(steps), steps, outcome }
  })
}

fn counts_tried(fewest_steps: Count, most_steps: Count, needed: Count) -> List<Int> {
  counts_of(trials_where(fewest_steps, most_steps, steps => steps >= needed))
}

test "the search doubles, and then bisects" {
  expect counts_tried(16, 1000, 99) == [16, 32, 64, 128, 96, 112, 104, 100]
  expect counts_tried(1, 1000, 7) == [1, 2, 4, 8, 6, 7]
}

test "the search tries both of its limits, and nothing beyond them" {
  expect counts_tried(16, 1000, 1) == [16]
  expect counts_tried(1, 5, 5) == [1, 2, 4, 5]
  expect counts_tried(1, 5, 6) == [1, 2, 4, 5]
}

// Resonances can make a small step fail where a larger one passes.
test "any pattern of passes gives the largest step that passed" (
  fewest: u8,
  extra: u8,
  pattern: u64,
) {
  (low, high) = (Int(fewest) + 1, Int(fewest) + 1 + extra)
  trials = trials_where(low, high, steps => (pattern >> (steps % 64)) & 1 == 1)
  expect trials.all(trial => low <= trial.steps <= high)
  expect Set.of(trials.map(trial => trial.steps)).size == trials.size

  passing = trials.filter(trial => trial.passed()).map(trial => trial.steps)
  expect largest_passing_step(trials) == passing.min().map(steps => 1.0 / F64(steps))
}
