// Runs a system with a scheme and a fixed step.

import ./energy { EnergyReport }
import ./errors { Breakdown, Cause, InputError }
import ./float_motion { FloatMotion }
import ./grid { Grid, IntState }
import ./int_motion {
  Direction, IntMotion, after_steps, can_start, steps_are_undone, steps_stay_failed,
}
import ./int_range { are_in_range, on_grid }
import ./mechanics { Count, State, System, is_positive }
import ./motion { Motion, reached }
import ./plan { Plan, for_each_update }
import ./range { FloatRanges, are_within }
import ./recording { Recording, keeps_ranges_of, recorded, stays_broken }
import ./scheme { Scheme }

// The state after some number of steps. Time is counted from the start of the run.
pub data Sample<S: Owned> { step: Size, time: F64, state: S, energy: F64 }

pub data Run<S: Owned> { samples: List<Sample<S>>, end: S, energy: EnergyReport }

// Nothing that a run gives beside its states is a NaN or an infinity.
pub spec fn Run.has_finite_measurements(self) -> Bool {
  @energy.is_finite()
    and every sample in @samples { sample.time.is_finite() and sample.energy.is_finite() }
}

pub spec fn has_finite_states(run: Run<State>) -> Bool {
  run.end.is_finite() and every sample in run.samples { sample.state.is_finite() }
}

// A system, a scheme and a step. It holds no state, so one can serve any number of runs.
pub type Integrator {
  pub readonly step: F64,
  internal readonly system: System,
  scheme: Scheme,
  internal readonly plan: Plan,
}
  claim @plan.masses.size == @system.masses.size
  // No integrator exists whose step overflows or loses digits when it's divided by a mass.
  claim every mass in @system.masses {
    F64.smallest_normal() <= @step.abs() / mass <= F64.max_value()
  }

// A negative step runs into the past.
pub fn Integrator.new(take system: System, scheme: Scheme, step: F64) -> Integrator
    fails InputError {
  if step == 0.0 or not step.is_finite() { fail :bad_step }

  // Every drift is scaled by this, so it mustn't overflow or lose its digits.
  for mass in system.masses {
    ratio = step.abs() / mass
    if ratio < F64.smallest_normal() or not ratio.is_finite() { fail :bad_step }
  }

  Integrator { step, plan: Plan(system, scheme, step), system, scheme }
}

// Returns the fewest steps that last at least as long as `span`.
pub fn Integrator.steps_to_cover(self, span: F64) -> Count fails InputError {
  // No whole step that fits in the span is left out.
  claim if succeeds { F64(result) >= (span / @step.abs()).floor() }

  if not is_positive(span) { fail :bad_span }

  // A span that's a whole number of steps mustn't get one more just because the division rounds up.
  // But in a long span, that allowance comes to whole steps.
  ratio = span / @step.abs()
  whole = ratio.floor().to_int() else fail :span_too_long
  covering = (ratio * (1.0 - 4.0 * F64.epsilon())).ceil().to_int() else fail :span_too_long
  Count.of(max(max(whole, covering), 1)) else fail :span_too_long
}

// Returns the state after some steps in floating point, and measures nothing on the way.
pub fn Integrator.advance(self, start: State, steps: Size) -> State fails InputError | Breakdown {
  claim if succeeds {
    result.is_finite() and are_within(result.positions, @system.given_ranges)
  }

  claim if FloatMotion(@system, start) returns first and @reaches(first, steps) is some(last) {
    succeeds and identical(result, last.state)
  }

  var motion = FloatMotion(@system, start)
  motion.advance(@plan, steps)
  motion.state
}

// Takes some steps in floating point. It samples the first state, the last, and one every
// `sample_every` steps.
pub fn Integrator.run(self, start: State, steps: Size, sample_every: Count) -> Run<State>
    fails InputError | Breakdown {
  claim if succeeds {
    has_finite_states(result) and result.has_finite_measurements()
  }

  claim if succeeds { @keeps_ranges(result) }

  @record(FloatMotion(@system, start), @step, steps, sample_every)
}

// Like `advance`, in integer form. As many steps in the other direction return exactly to `start`.
pub fn Integrator.advance_int(
  self,
  start: IntState,
  steps: Size,
  direction: Direction = :forward,
) -> IntState fails InputError | Breakdown {
  // It gives what unlimited integers would, and breaks down only where those leave 64 bits or an
  // amount isn't finite.
  claim if succeeds {
    identical(@exactly_after(start, steps, direction), some(result))
  }

  claim if fails Breakdown(_) { @exactly_after(start, steps, direction) is none }

  // From its result, the same rules lead back to the start.
  claim if succeeds {
    identical(@exactly_after(result, steps, direction.opposite()), some(start))
  }

  claim (fails InputError) == not @can_start(start)
  claim if succeeds { @can_start(result) }
  claim if IntMotion(@system, start, direction) returns first
      and @reaches(first, steps) is some(last) {
    succeeds and identical(result, last.state)
  }

  var motion = IntMotion(@system, start, direction)
  proof steps_stay_failed(@plan, motion.rounded_ranges, start, steps, direction)
  proof steps_are_undone(@plan, motion.rounded_ranges, start, steps, direction)
  motion.advance(@plan, steps)
  motion.state
}

// Like `run`, in integer form. Going backward, the samples' times count down from 0.
pub fn Integrator.run_int(
  self,
  start: IntState,
  steps: Size,
  sample_every: Count,
  direction: Direction = :forward,
) -> Run<IntState> fails InputError | Breakdown {
  claim if succeeds {
    identical(@exactly_after(start, steps, direction), some(result.end))
  }

  claim if succeeds { @can_start(start) and @can_start(result.end) }
  claim if succeeds { result.has_finite_measurements() }
  claim if succeeds { @keeps_int_ranges(result, start.grid) }

  @record(IntMotion(@system, start, direction), @step_time(direction), steps, sample_every)
}

// The time that passes in one step of an integer run.
internal fn Integrator.step_time(self, direction: Direction) -> F64 {
  if direction is :forward { @step } else { -@step }
}

// What the integer form's exact rules give, with the system's ranges on the state's grid.
spec fn Integrator.exactly_after(
  self,
  start: IntState,
  steps: Int,
  direction: Direction,
) -> IntState? {
  if on_grid(@system.given_ranges, start.grid) returns rounded_ranges {
    after_steps(@plan, rounded_ranges, start, steps, direction)
  } else {
    none
  }
}

spec fn Integrator.can_start(self, state: IntState) -> Bool { can_start(@system, state) }

// Every position of the samples and the last state is in its range.
pub spec fn Integrator.keeps_ranges(self, run: Run<State>) -> Bool {
  are_within(run.end.positions, @system.given_ranges)
    and every sample in run.samples { are_within(sample.state.positions, @system.given_ranges) }
}

// The same, with the ranges' ends rounded to this grid.
pub spec fn Integrator.keeps_int_ranges(self, run: Run<IntState>, grid: Grid) -> Bool {
  on_grid(@system.given_ranges, grid) returns rounded_ranges
    and are_in_range(run.end.positions, rounded_ranges)
    and every sample in run.samples { are_in_range(sample.state.positions, rounded_ranges) }
}

fn Integrator.record<M: Motion>(
  self,
  take start: M,
  step_time: F64,
  steps: Size,
  sample_every: Count,
) -> Run<M.Snapshot> fails Breakdown {
  spec whole = recorded(self, old start, step_time, steps, sample_every)
  spec starts_in_range = (old start).has_in_range((old start).snapshot())

  claim if succeeds { identical(whole, some(result)) } else { whole is none }
  claim if succeeds and starts_in_range { keeps_ranges_of(old start, result) }

  var recording = Recording(self, start, step_time, sample_every)
  spec first = recording
  for done in 0..steps {
    invariant recording.motion.is_after(@plan, old start, done)
    invariant identical(@reaches(old start, done), some(recording.motion))
    invariant if M.is_finite((old start).snapshot()) { recording.is_finite() }
    invariant if starts_in_range { recording.is_in_ranges_of(old start) }
    invariant identical(first.after(self, done), some(recording))

    proof stays_broken(first, self, done + 1, steps)
    recording.take_step(self)
  }

  recording.finish()
}

// Takes one step of another length in floating point, from a state that a run has reached. The
// result may not be finite. It makes no plan, since one with many substeps takes a lot of memory.
internal fn Integrator.shorter_step(
  self,
  take start: State,
  time: F64,
  float_ranges: FloatRanges,
) -> State fails Cause {
  claim if succeeds { are_within(result.positions, float_ranges.come_round_at) }

  var motion = FloatMotion.within(float_ranges.come_round_at, @system, start) catch _ {
    panic("a run's states are finite, and fit its system")
  }

  for_each_update(@system, @scheme, time, update => {
    invariant identical(motion.float_ranges().come_round_at, float_ranges.come_round_at)
      and motion.has_in_range(motion.state)

    motion.apply(@plan, update, float_ranges.confine_to)
  })

  motion.state
}

// Takes the step with this number.
internal inline fn Integrator.take_step(self, edit motion: any Motion, step: Size) fails Breakdown {
  motion.step(@plan) catch cause { fail Breakdown { step, cause } }
}

// The same, and returns the energy after it.
internal fn Integrator.measured_step(self, edit motion: any Motion, step: Size) -> F64
    fails Breakdown {
  @take_step(edit motion, step)
  @finite_energy(motion, step)
}

internal fn Integrator.finite_energy(self, motion: any Motion, step: Size) -> F64 fails Breakdown {
  energy = motion.energy(@system)
  if not energy.is_finite() { fail Breakdown { step, cause: :not_finite } }
  energy
}

// How far the energy is from where it started after some steps, or none if they break down.
pub spec fn Integrator.error_after<M: Motion>(self, start: M, steps: Int) -> F64? {
  end = try @reaches(start, steps)
  ((try @energy_of(end)) - (try @energy_of(start))).abs()
}

// The state after some steps, as it's shown, or none if they break down.
pub spec fn Integrator.shown_after<M: Motion>(self, start: M, steps: Int) -> State? {
  end = try @reaches(start, steps)
  if end.shown() returns _ { end.shown() } else { none }
}

pub spec fn Integrator.reaches<M: Motion>(self, start: M, steps: Int) -> M? {
  reached(start, @plan, steps)
}

// None if the energy isn't finite, or the potential panics or never returns.
pub spec fn Integrator.energy_of<M: Motion>(self, motion: M) -> F64? {
  if not (motion.energy(@system) returns _) { return none }
  energy = motion.energy(@system)
  if energy.is_finite() { energy } else { none }
}

pub spec fn Integrator.is_for(self, system: System) -> Bool { identical(@system, system) }
