// Picks a fixed step from short trial runs.

part search_rules

import ./coarse_grid { is_too_coarse }
import ./errors { Breakdown, InputError }
import ./float_motion { FloatMotion }
import ./grid { IntState }
import ./int_motion { IntMotion }
import ./integrator { Integrator }
import ./mechanics { Count, State, System, is_positive }
import ./motion { Motion }
import ./scheme { Scheme }

// How many times the search halves the gap between a step that passed and one that failed. Four
// times leaves them about 6% apart.
const refinements = 4

// How far the energy may get from where it started: a share of that energy, or an amount. It has to
// come to at least 2^-52 of that energy's size.
pub type Tolerance = relative(F64) | absolute(F64)

// Each trial divides `trial_span` into a whole number of steps, so all cover the same stretch of
// motion. That should include the hardest part, such as an orbit's closest approach. A trial that
// keeps the tolerance has to keep it in a second run too, of one step more, even past `most_steps`.
pub data Search {
  tolerance: Tolerance,
  trial_span: F64,
  fewest_steps: Count = 16,
  most_steps: Count = 1 << 20,
}

// `met` holds the largest energy error of the trial's two runs. `exceeded` holds the first one that
// was over the tolerance, which is where that trial stopped. A breakdown's step is counted within
// its own run.
pub type Outcome = met(F64) | exceeded(F64) | broke_down(Breakdown)

// The step and the number of steps are those of the first run.
pub data Trial { step: F64, steps: Count, outcome: Outcome }

pub fn Trial.passed(self) -> Bool { @outcome is :met(_) }

// An integrator with the chosen step, the tolerance as an amount of energy, and the trials in the
// order that they were run.
pub data Choice { integrator: Integrator, allowed_error: F64, trials: List<Trial> }

pub data NoStepFound { trials: List<Trial> }

pub NoStepFound is Shown {
  fn text(self) -> Text {
    "no trial met the energy tolerance, so loosen it, raise most_steps or use a higher order"
  }
}

// Picks a step for runs in floating point.
pub fn Search.choose_step(self, system: System, scheme: Scheme, start: State) -> Choice
    fails InputError | NoStepFound {
  claim if succeeds {
    result.is_largest_that_met() and are_all_that_ran(result.trials)
  }

  claim if succeeds {
    identical(result.integrator, Integrator(system, scheme, result.integrator.step))
  }

  claim if succeeds {
    result.allowed_error == @tolerance.amount(system.energy(FloatMotion(system, start).state))
  }

  claim if succeeds or Search.run_trial.calls.size > 0 {
    @tolerance.is_resolved_in(system.energy(FloatMotion(system, start).state))
  }

  claim if succeeds {
    @are_fair(result.trials, system, scheme, FloatMotion(system, start))
  }

  claim if fails NoStepFound { trials } {
    are_all_that_ran(trials) and not trials.any(trial => trial.passed())
  }

  claim if fails NoStepFound { trials } {
    @are_fair(trials, system, scheme, FloatMotion(system, start))
  }

  @choose(system, scheme, FloatMotion(system, start))
}

// Picks a step for runs in integer form. The trials use the state's grid, so its rounding counts.
pub fn Search.choose_step_int(self, system: System, scheme: Scheme, start: IntState) -> Choice
    fails InputError | NoStepFound | Breakdown {
  claim if succeeds {
    result.is_largest_that_met() and are_all_that_ran(result.trials)
  }

  claim if succeeds {
    identical(result.integrator, Integrator(system, scheme, result.integrator.step))
  }

  claim if succeeds {
    result.allowed_error
      == @tolerance.amount(system.energy(IntMotion(system, start, :forward).shown()))
  }

  claim if succeeds or Search.run_trial.calls.size > 0 {
    @tolerance.is_resolved_in(system.energy(IntMotion(system, start, :forward).shown()))
  }

  claim if succeeds {
    @are_fair(result.trials, system, scheme, IntMotion(system, start, :forward))
  }

  claim if fails NoStepFound { trials } {
    are_all_that_ran(trials) and not trials.any(trial => trial.passed())
  }

  claim if fails NoStepFound { trials } {
    @are_fair(trials, system, scheme, IntMotion(system, start, :forward))
  }

  choice = @choose(system, scheme, IntMotion(system, start, :forward))

  // The grid is checked over the whole span. That takes the steps that the chosen trial lists,
  // unless the step is under the smallest normal float, where rounding can leave those well short.
  steps = choice.integrator.steps_to_cover(@trial_span)
  if is_too_coarse(choice.integrator, start, steps, choice.allowed_error) { fail :grid_too_coarse }
  choice
}

fn Search.choose<M: Motion>(self, system: System, scheme: Scheme, start: M) -> Choice
    fails InputError | NoStepFound {
  claim if succeeds { result.is_largest_that_met() }
  claim if succeeds { @are_fair(result.trials, system, scheme, start) }
  claim if succeeds or Search.run_trial.calls.size > 0 {
    start.energy(system) returns _ and @tolerance.is_resolved_in(start.energy(system))
  }

  claim if fails NoStepFound { trials } { not trials.any(trial => trial.passed()) }
  claim if fails NoStepFound { trials } { @are_fair(trials, system, scheme, start) }

  if not is_positive(@trial_span) { fail :bad_span }
  if @fewest_steps > @most_steps { fail :no_steps_to_try }
  allowed_error = @tolerance.allowed_error(start.energy(system))

  trials = @run_trials(steps => @run_trial(system, scheme, start, steps, allowed_error))
  step = largest_passing_step(trials) else fail NoStepFound { trials }
  Choice { integrator: Integrator(system, scheme, step), allowed_error, trials }
}

internal fn Tolerance.allowed_error(self, initial_energy: F64) -> F64 fails InputError {
  if not initial_energy.is_finite() { fail :energy_not_finite }
  allowed = match self {
    :relative(_) if initial_energy == 0.0 => fail :relative_to_zero
    :relative(share) => share * initial_energy.abs()
    :absolute(amount) => amount
  }

  if not is_positive(allowed) { fail :bad_tolerance }

  // A finer tolerance would be met by any error that rounds away.
  if allowed < F64.epsilon() * initial_energy.abs() { fail :bad_tolerance }
  allowed
}

// Doubles the number of steps until a trial passes, and then bisects between that trial and the one
// before it.
fn Search.run_trials<E>(self, run_trial: fn(Count) -> Trial fails E) -> List<Trial> fails E {
  claim if succeeds {
    every trial in result {
      any steps: Count { run_trial(steps) returns made and identical(made, trial) }
    }
  }

  var trials = List<Trial>(), too_few: Size = @fewest_steps - 1, enough: Count = @fewest_steps
  loop {
    decreases @most_steps - enough

    trial = run_trial(enough)
    trials.push(trial)
    if trial.passed() { break }
    if enough >= @most_steps { return trials }
    (too_few, enough) = (enough, min(2 * enough, @most_steps))
  }

  for _ in 0..refinements {
    if enough - too_few <= 1 { break }
    middle = (too_few + enough) / 2
    trial = run_trial(middle)
    trials.push(trial)
    if trial.passed() { enough = middle } else { too_few = middle }
  }

  trials
}

fn Search.run_trial<M: Motion>(
  self,
  system: System,
  scheme: Scheme,
  start: M,
  steps: Count,
  allowed_error: F64,
) -> Trial fails InputError {
  claim if succeeds and is_positive(allowed_error) {
    @is_fair(result, system, scheme, start, allowed_error)
      and result.outcome.agrees_with(allowed_error)
  }

  var outcome = @run_once(system, scheme, start, steps, allowed_error)

  // A step that's in time with the motion can keep the energy by luck. A slightly smaller one is
  // then out of time with it.
  if outcome is :met(first) {
    outcome = @run_once(system, scheme, start, steps + 1, allowed_error)
    if outcome is :met(second) { outcome = :met(max(first, second)) }
  }

  Trial { step: @step_for(steps), steps, outcome }
}

fn Search.run_once<M: Motion>(
  self,
  system: System,
  scheme: Scheme,
  start: M,
  steps: Count,
  allowed_error: F64,
) -> Outcome fails InputError {
  integrator = Integrator(system, scheme, @step_for(steps))
  judge(integrator, start, steps, allowed_error) catch breakdown { :broke_down(breakdown) }
}

fn Search.step_for(self, steps: Count) -> F64 { @trial_span / F64(steps) }

fn judge<M: Motion>(
  integrator: Integrator,
  take start: M,
  steps: Count,
  allowed_error: F64,
) -> Outcome fails Breakdown {
  claim if succeeds and allowed_error > 0.0 { result.agrees_with(allowed_error) }
  claim if succeeds and is_positive(allowed_error) {
    (result is :met(_)) == stays_within(integrator, old start, steps, allowed_error)
  }

  claim if fails and is_positive(allowed_error) {
    not stays_within(integrator, old start, steps, allowed_error)
  }

  var motion = take start, largest = 0.0
  initial = integrator.finite_energy(motion, 0)
  for step in 1..=steps {
    invariant identical(integrator.reaches(old start, step - 1), some(motion))
    invariant if is_positive(allowed_error) {
      stays_within(integrator, old start, step - 1, allowed_error)
    }

    prove if stays_within(integrator, old start, steps, allowed_error) {
      integrator.error_after(old start, step) is some(next) and next <= allowed_error
    }

    error = (integrator.measured_step(edit motion, step) - initial).abs()
    prove identical(integrator.error_after(old start, step), some(error))
    if not error.is_finite() { fail Breakdown { step, cause: :not_finite } }
    if error > allowed_error { return :exceeded(error) }
    if error > largest { largest = error }
  }

  :met(largest)
}

fn largest_passing_step(trials: [Trial]) -> F64? {
  claim (result is none) == (not trials.any(trial => trial.passed()))
  claim if result is some(step) and trials.all(trial => trial.step.is_finite()) {
    (any trial in trials { trial.passed() and trial.step == step }) and every trial in trials {
      if trial.passed() { trial.step <= step }
    }
  }

  trials.filter(trial => trial.passed()).max_by(trial => trial.step)?.step
}
