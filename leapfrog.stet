// Integrates frictionless motion over long spans, with symmetric compositions of leapfrog steps.

pub module

import ./src/energy
import ./src/errors
import ./src/events
import ./src/grid
import ./src/int_motion
import ./src/integrator
import ./src/mechanics
import ./src/range
import ./src/scheme
import ./src/search
import ./src/timetable
import ./src/watch as watching

pub type System = mechanics.System
pub type Force = mechanics.Force
pub type Potential = mechanics.Potential
pub type Range = range.Range
pub type State = mechanics.State
pub type Count = mechanics.Count

pub type Scheme = scheme.Scheme
pub type Stage = scheme.Stage

pub type Integrator = integrator.Integrator
pub type Run<S: Owned> = integrator.Run<S>
pub type Sample<S: Owned> = integrator.Sample<S>
pub type EnergyReport = energy.EnergyReport

pub type Grid = grid.Grid
pub type IntState = grid.IntState
pub type Direction = int_motion.Direction

pub type Search = search.Search
pub type Tolerance = search.Tolerance
pub type Choice = search.Choice
pub type Trial = search.Trial
pub type Outcome = search.Outcome

pub type Watch = watching.Watch
pub type Event = events.Event
pub type Sense = events.Sense
pub type WatchedRun<S: Owned> = watching.WatchedRun<S>
pub type Reading = timetable.Reading
pub type Crossing = events.Crossing
pub type Ending = watching.Ending

pub type InputError = errors.InputError
pub type SchemeError = scheme.SchemeError
pub type Breakdown = errors.Breakdown
pub type Cause = errors.Cause
pub type NoStepFound = search.NoStepFound

// The step that was chosen, and the run that used it.
pub data Integration { choice: Choice, run: Run<State> }

// Chooses a step, and then runs in floating point until `span` has passed. The step is never
// shortened, so the run may end up to one step late. The samples divide it into at most `intervals`
// parts, which are equal apart from the last.
pub fn integrate(
  system: System,
  scheme: Scheme,
  start: State,
  span: F64,
  step_search: Search,
  intervals: Count = 100,
) -> Integration fails InputError | NoStepFound | Breakdown {
  claim if succeeds { result.choice.is_largest_that_met() }
  claim if succeeds { search.are_all_that_ran(result.choice.trials) }
  claim if succeeds {
    identical(result.choice, step_search.choose_step(system, scheme, start))
  }

  claim if succeeds {
    integrator.has_finite_states(result.run) and result.run.has_finite_measurements()
  }

  if not mechanics.is_positive(span) { fail :bad_span }
  choice = step_search.choose_step(system, scheme, start)
  steps = choice.integrator.steps_to_cover(span)
  run = choice.integrator.run(start, steps, steps.ceil_div(intervals))
  Integration { choice, run }
}

// The step that was chosen, and the watched run that used it.
pub data WatchedIntegration { choice: Choice, watched: WatchedRun<State> }

// Like `integrate`, but the run is watched. Its samples are spaced for the whole span, even if it
// stops early.
pub fn integrate_watched(
  system: System,
  scheme: Scheme,
  start: State,
  span: F64,
  step_search: Search,
  watch: Watch,
  intervals: Count = 100,
) -> WatchedIntegration fails InputError | NoStepFound | Breakdown {
  claim if succeeds {
    identical(result.choice, step_search.choose_step(system, scheme, start))
  }

  claim if succeeds {
    result.watched.is_finite() and integrator.has_finite_states(result.watched.run)
  }

  if not mechanics.is_positive(span) { fail :bad_span }
  choice = step_search.choose_step(system, scheme, start)
  steps = choice.integrator.steps_to_cover(span)
  watched = watch.run(choice.integrator, start, steps, steps.ceil_div(intervals))
  WatchedIntegration { choice, watched }
}
