// Laws about several calls, each stated by a function that makes those calls as a user would. This
// file is only here for its proofs, and users can't import it.

import ./leapfrog {
  Choice, Count, Direction, IntState, Integrator, Scheme, Search, State, System, Trial, Watch,
}
import ./src/float_motion { FloatMotion }
import ./src/int_motion { IntMotion }

// After any number of steps in either direction, as many the other way don't fail, and end exactly
// at the start.
pub fn going_back_restores(
  integrator: Integrator,
  start: IntState,
  steps: Size,
  direction: Direction,
) -> ProofOnly<Bool> {
  claim succeeds and result

  end = integrator.advance_int(start, steps, direction) catch _ { return proof_only(true) }
  back = integrator.advance_int(end, steps, direction.opposite())
  proof_only(identical(back, start))
}

// Sampling doesn't change where a run ends, so the law above covers sampled runs too.
pub fn sampling_changes_nothing(
  integrator: Integrator,
  start: IntState,
  steps: Size,
  sample_every: Count,
  direction: Direction,
) -> ProofOnly<Bool> {
  claim succeeds and result

  run = integrator.run_int(start, steps, sample_every, direction) catch _ {
    return proof_only(true)
  }

  end = integrator.advance_int(start, steps, direction)
  proof_only(identical(end, run.end))
}

// Nor does sampling change where a run in floating point ends.
pub fn sampling_floats_changes_nothing(
  integrator: Integrator,
  start: State,
  steps: Size,
  sample_every: Count,
) -> ProofOnly<Bool> {
  claim succeeds and result

  run = integrator.run(start, steps, sample_every) catch _ { return proof_only(true) }
  end = integrator.advance(start, steps)
  proof_only(identical(end, run.end))
}

// If a watched run succeeds, so does an unwatched run of as many steps as it took, and their
// samples, last states and energy reports are the same bit for bit.
pub fn watching_floats_changes_nothing(
  watch: Watch,
  integrator: Integrator,
  start: State,
  steps: Size,
  sample_every: Count,
) -> ProofOnly<Bool> {
  claim succeeds and result

  watched = watch.run(integrator, start, steps, sample_every) catch _ { return proof_only(true) }
  run = integrator.run(start, watched.steps, sample_every)
  proof_only(identical(run, watched.run))
}

// The same holds in integer form, and so a run that stopped still goes back to its start.
pub fn watching_changes_nothing(
  watch: Watch,
  integrator: Integrator,
  start: IntState,
  steps: Size,
  sample_every: Count,
  direction: Direction,
) -> ProofOnly<Bool> {
  claim succeeds and result

  watched = watch.run_int(integrator, start, steps, sample_every, direction) catch _ {
    return proof_only(true)
  }

  run = integrator.run_int(start, watched.steps, sample_every, direction)
  end = integrator.advance_int(start, watched.steps, direction)
  back = integrator.advance_int(end, watched.steps, direction.opposite())
  proof_only(identical(run, watched.run) and identical(end, run.end) and identical(back, start))
}

// The chosen integrator can be run for any part of its trial. It doesn't break down, and its energy
// is within the tolerance that the caller gave.
pub fn chosen_step_keeps_tolerance(
  search: Search,
  system: System,
  scheme: Scheme,
  start: State,
  steps: Count,
) -> ProofOnly<Bool> {
  claim succeeds and result

  choice = search.choose_step(system, scheme, start) catch _ { return proof_only(true) }
  trial = chosen_trial(choice) else return proof_only(false)
  if steps > trial.steps { return proof_only(true) }
  spec first = FloatMotion(system, start)
  prove identical(trial.step, choice.integrator.step)
  prove choice.integrator.error_after(first, steps) is some(error) and error <= choice.allowed_error
  prove choice.integrator.is_for(system)
  prove choice.integrator.reaches(first, steps) is not none
  end = choice.integrator.advance(start, steps)
  (initial, final) = (system.energy(choice.integrator.advance(start, 0)), system.energy(end))
  proof_only((final - initial).abs() <= search.tolerance.amount(initial))
}

// The same holds in integer form.
pub fn chosen_int_step_keeps_tolerance(
  search: Search,
  system: System,
  scheme: Scheme,
  start: IntState,
  steps: Count,
) -> ProofOnly<Bool> {
  claim succeeds and result

  choice = search.choose_step_int(system, scheme, start) catch _ { return proof_only(true) }
  trial = chosen_trial(choice) else return proof_only(false)
  if steps > trial.steps { return proof_only(true) }
  spec first = IntMotion(system, start, :forward)
  prove identical(trial.step, choice.integrator.step)
  prove choice.integrator.error_after(first, steps) is some(error) and error <= choice.allowed_error
  prove choice.integrator.is_for(system)
  prove choice.integrator.reaches(first, steps) is not none
  end = choice.integrator.advance_int(start, steps)
  prove choice.integrator.reaches(first, steps) is some(last) and identical(last.state, end)
  (initial, final) = (system.energy(shown(system, start)), system.energy(shown(system, end)))
  prove identical(choice.integrator.error_after(first, steps), some((final - initial).abs()))
  proof_only((final - initial).abs() <= search.tolerance.amount(initial))
}

// An integer state as the potential sees it. That's `to_floats`, but for a position that would lie
// outside its range.
fn shown(system: System, state: IntState) -> State { IntMotion(system, state, :forward).shown() }

fn chosen_trial(choice: Choice) -> Trial? {
  choice.trials.first_where(trial => trial.passed() and trial.step == choice.integrator.step)
}
