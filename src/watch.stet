// Watches a run, and may stop it early. Watching only reads the motion, and never changes it.

part watch_rules

import ./errors { Breakdown, InputError }
import ./events { Crossing, Event, Lookout, are_all_within, has_counted, times_listed }
import ./float_motion { FloatMotion }
import ./grid { IntState }
import ./int_motion { Direction, IntMotion }
import ./integrator { Integrator, Run, has_finite_states }
import ./mechanics { Count, State }
import ./motion { Motion }
import ./range { Interval, are_within }
import ./recording { Recording, keeps_ranges_of, recorded }
import ./search { Tolerance }
import ./stride { Stride }
import ./timetable { Reading, Timetable }

// What to look out for during a run.
pub data Watch {
  // Each of these gets a state. They're counted as samples' times are, and can be in any order.
  times: List<F64> = [],
  events: List<Event> = [],
  // Stops the run at the first step whose energy error is over this.
  energy_limit: Tolerance? = none,
}

// Why a run ended. A stop is the reason even in the last step. If a step has several, the energy
// limit wins, or else the first listed crossing that stops the run, whose event's place is given.
pub type Ending = took_all_steps | energy_limit | event(Size)

pub data WatchedRun<S: Owned> {
  // Just what an unwatched run of `steps` steps returns.
  run: Run<S>,
  // The states at the times that the run covered, in the order that those were given.
  readings: List<Reading>,
  // The counted crossings in the order that the run met them, and ties in the events' order.
  crossings: List<Crossing>,
  steps: Size,
  ending: Ending,
}

// Like `integrator.run`, but watched.
pub fn Watch.run(
  self,
  integrator: Integrator,
  start: State,
  steps: Size,
  sample_every: Count,
) -> WatchedRun<State> fails InputError | Breakdown {
  claim if succeeds { result.is_finite() and has_finite_states(result.run) }
  claim if succeeds { integrator.keeps_ranges(result.run) }
  claim if succeeds { has_findings_within(result, integrator.system.given_ranges) }
  claim if succeeds {
    @has_ended_rightly(result, integrator, FloatMotion(integrator.system, start), steps)
  }

  claim if succeeds {
    @are_listed_once(
      result.crossings,
      integrator,
      FloatMotion(integrator.system, start),
      integrator.step,
      result.steps,
    )
  }

  motion = FloatMotion(integrator.system, start)
  @record(integrator, motion, integrator.step, steps, sample_every)
}

// Like `integrator.run_int`, but watched.
pub fn Watch.run_int(
  self,
  integrator: Integrator,
  start: IntState,
  steps: Size,
  sample_every: Count,
  direction: Direction = :forward,
) -> WatchedRun<IntState> fails InputError | Breakdown {
  claim if succeeds { result.is_finite() }
  claim if succeeds { integrator.keeps_int_ranges(result.run, start.grid) }
  claim if succeeds { has_findings_within(result, integrator.system.given_ranges) }
  claim if succeeds {
    @has_ended_rightly(result, integrator, IntMotion(integrator.system, start, direction), steps)
  }

  claim if succeeds {
    @are_listed_once(
      result.crossings,
      integrator,
      IntMotion(integrator.system, start, direction),
      if direction is :forward { integrator.step } else { -integrator.step },
      result.steps,
    )
  }

  motion = IntMotion(integrator.system, start, direction)
  @record(integrator, motion, integrator.step_time(direction), steps, sample_every)
}

fn Watch.record<M: Motion>(
  self,
  integrator: Integrator,
  take start: M,
  step_time: F64,
  steps: Size,
  sample_every: Count,
) -> WatchedRun<M.Snapshot> fails InputError | Breakdown {
  spec starts_in_range = (old start).has_in_range((old start).snapshot())

  claim if succeeds {
    result.steps <= steps
      and identical(
        recorded(integrator, old start, step_time, result.steps, sample_every),
        some(result.run),
      )
  }

  claim if succeeds and M.is_finite((old start).snapshot()) {
    result.is_finite()
      and M.is_finite(result.run.end)
      and every sample in result.run.samples { M.is_finite(sample.state) }
  }

  claim if succeeds {
    @are_listed_once(result.crossings, integrator, old start, step_time, result.steps)
  }

  claim if succeeds { @has_ended_rightly(result, integrator, old start, steps) }
  claim if succeeds and starts_in_range { keeps_ranges_of(old start, result.run) }
  claim if succeeds { has_findings_within(result, integrator.system.given_ranges) }

  var timetable = Timetable(@times, integrator, step_time, steps)
  allowed_error = @allowed_error(start.energy(integrator.system))
  var recording = Recording(integrator, start, step_time, sample_every)
  spec first = recording
  initial = recording.energy
  var stride = Stride(recording.motion, step_time)
  var lookout = Lookout(@events, stride.after.shown)
  timetable.observe(integrator, stride)

  var ending = Ending.took_all_steps
  for done in 0..steps {
    invariant recording.steps == done and identical(first.after(integrator, done), some(recording))
    invariant if M.is_finite((old start).snapshot()) { recording.is_finite() }
    invariant if starts_in_range { recording.is_in_ranges_of(old start) }
    invariant timetable.is_within(integrator.system.given_ranges)
    invariant are_all_within(lookout.crossings, integrator.system.given_ranges)
    invariant every crossing in lookout.crossings { crossing.is_finite() }
    invariant identical(integrator.reaches(old start, done), some(recording.motion))
    invariant identical(integrator.shown_after(old start, done), some(stride.after.shown))
    invariant stride.step == done and identical(stride.step_time, step_time)
    invariant identical(lookout.events, @events) and lookout.is_at(stride.after.shown)
    invariant @are_listed_once(lookout.crossings, integrator, old start, step_time, done)
    invariant ending is :took_all_steps
    invariant every step in 1..=done { not @is_over_limit(integrator, old start, step) }

    recording.take_step(integrator)

    // Saying where the run has got to, before the watching, keeps the proofs short.
    prove recording.steps == done + 1
      and identical(first.after(integrator, done + 1), some(recording))
    prove identical(integrator.reaches(old start, done + 1), some(recording.motion))
      and identical(integrator.energy_of(old start), some(initial))
      and identical(integrator.energy_of(recording.motion), some(recording.energy))
    stride.move_to(recording.time, recording.motion)
    timetable.observe(integrator, stride)
    lookout.observe(integrator, stride)
    error = (recording.energy - initial).abs()
    prove identical(integrator.error_after(old start, done + 1), some(error))
    prove (error > allowed_error) == @is_over_limit(integrator, old start, done + 1)
    if error > allowed_error {
      ending = :energy_limit
    } else if lookout.stopped_by is some(at) {
      ending = :event(at)
    }

    if ending is not :took_all_steps { break }
  }

  WatchedRun {
    steps: recording.steps,
    run: recording.finish(),
    readings: timetable.finish(),
    crossings: lookout.crossings,
    ending,
  }
}

fn Watch.allowed_error(self, initial_energy: F64) -> F64 fails InputError {
  limit = @energy_limit else return F64.infinity()
  limit.allowed_error(initial_energy)
}
