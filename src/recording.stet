// A run that's under way. It isn't told how many steps there will be, so it can end after any of
// them, with the same result as if that many had been asked for.

import ./energy { EnergyMeter }
import ./errors { Breakdown }
import ./integrator { Integrator, Run, Sample }
import ./mechanics { Count }
import ./motion { Motion }

pub type Recording<M: Motion> {
  pub readonly motion: M,
  // The steps that have been taken, and the time and the energy after them.
  pub readonly steps: Size,
  pub readonly time: F64,
  pub readonly energy: F64,
  step_time: F64,
  sample_every: Count,
  meter: EnergyMeter,
  samples: List<Sample<M.Snapshot>>,
}

pub fn Recording.new(
  integrator: Integrator,
  take start: M,
  step_time: F64,
  sample_every: Count,
) -> Recording<M> fails Breakdown {
  energy = integrator.finite_energy(start, 0)
  Recording {
    samples: [Sample { step: 0, time: 0.0, state: start.snapshot(), energy }],
    motion: start,
    steps: 0,
    time: 0.0,
    energy,
    step_time,
    sample_every,
    meter: EnergyMeter(energy),
  }
}

// The energy is measured at every step and not just at the samples, since samples that are a whole
// orbit apart would miss the wobble altogether.
pub fn Recording.take_step(edit self, integrator: Integrator) fails Breakdown {
  claim if succeeds and (old self).is_finite() { @is_finite() }
  claim @motion.has_ranges_of(old @motion)
  claim if succeeds and (old self).is_in_ranges_of(old @motion) { @is_in_ranges_of(old @motion) }

  @steps += 1
  @energy = integrator.measured_step(edit @motion, @steps)
  @meter.record(@steps, @energy)
  @time = F64(@steps) * @step_time
  if not @time.is_finite() { fail Breakdown { step: @steps, cause: :not_finite } }
  if @steps % @sample_every == 0 { @samples.push(@sample()) }
}

// The last state is always sampled.
pub fn Recording.finish(take self) -> Run<M.Snapshot> fails Breakdown {
  claim if succeeds and (old self).is_finite() {
    result.has_finite_measurements()
      and M.is_finite(result.end)
      and every sample in result.samples { M.is_finite(sample.state) }
  }

  claim if succeeds and (old self).is_in_ranges_of(old @motion) {
    keeps_ranges_of(old @motion, result)
  }

  report = @meter.report()
  if not report.is_finite() { fail Breakdown { step: @steps, cause: :not_finite } }
  if @steps % @sample_every != 0 { @samples.push(@sample()) }
  Run { end: @motion.snapshot(), energy: report, samples: take @samples }
}

fn Recording.sample(self) -> Sample<M.Snapshot> {
  Sample { step: @steps, time: @time, state: @motion.snapshot(), energy: @energy }
}

pub spec fn Recording.is_finite(self) -> Bool {
  M.is_finite(@motion.snapshot())
    and @time.is_finite()
    and @energy.is_finite()
    and every sample in @samples {
      M.is_finite(sample.state) and sample.time.is_finite() and sample.energy.is_finite()
    }
}

pub spec fn Recording.is_in_ranges_of(self, start: M) -> Bool {
  @motion.has_ranges_of(start)
    and start.has_in_range(@motion.snapshot())
    and every sample in @samples { start.has_in_range(sample.state) }
}

pub spec fn keeps_ranges_of<M: Motion>(start: M, run: Run<M.Snapshot>) -> Bool {
  start.has_in_range(run.end) and every sample in run.samples { start.has_in_range(sample.state) }
}

// The run that these steps make, or none if it breaks down.
pub spec fn recorded<M: Motion>(
  integrator: Integrator,
  start: M,
  step_time: F64,
  steps: Int,
  sample_every: Count,
) -> Run<M.Snapshot>? {
  if Recording(integrator, start, step_time, sample_every) returns first
      and first.after(integrator, steps) is some(last)
      and last.finish() returns run {
    run
  } else {
    none
  }
}

// The recording after some more steps, or none if one of them breaks down.
pub spec fn Recording.after(self, integrator: Integrator, steps: Int) -> Recording<M>? {
  if steps <= 0 { return self }
  before = try @after(integrator, steps - 1)
  if before.stepped(integrator) returns _ { before.stepped(integrator) } else { none }
}

fn Recording.stepped(self, integrator: Integrator) -> Recording<M>? {
  var next = copy self
  next.take_step(integrator) catch _ { return none }
  next
}

pub proof fn stays_broken<M: Motion>(
  first: Recording<M>,
  integrator: Integrator,
  steps: Int,
  later: Int,
) {
  require 0 <= steps <= later
  claim if first.after(integrator, steps) is none { first.after(integrator, later) is none }

  if later > steps { stays_broken(first, integrator, steps, later - 1) }
}
