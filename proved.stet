// Laws about several calls, each stated by a function that makes those calls as a user would. This
// file is only here for its proofs, and users can't import it.

import ./leapfrog { Count, Direction, IntState, Integrator }

// After any number of steps in either direction, as many the other way don't fail, and end exactly
// at the start.
pub fn going_back_restores(
  integrator: Integrator,
  start: IntState,
  steps: Size,
  direction: Direction,
) -> ProofOnly<Bool> {
  claim succeeds and result

  end = integrator.advance_int(start, steps, direction) catch _ { return proof_only(true) }
  back = integrator.advance_int(end, steps, direction.opposite())
  proof_only(identical(back, start))
}

// Sampling doesn't change where a run ends, so the law above covers sampled runs too.
pub fn sampling_changes_nothing(
  integrator: Integrator,
  start: IntState,
  steps: Size,
  sample_every: Count,
  direction: Direction,
) -> ProofOnly<Bool> {
  claim succeeds and result

  run = integrator.run_int(start, steps, sample_every, direction) catch _ {
    return proof_only(true)
  }

  end = integrator.advance_int(start, steps, direction)
  proof_only(identical(end, run.end))
}
