// What it means for a search to be right. search.stet makes its claims in these terms.

part of search

// The amount of energy that the caller means.
pub spec fn Tolerance.amount(self, initial_energy: F64) -> F64 {
  match self {
    :relative(share) => share * initial_energy.abs()
    :absolute(amount) => amount
  }
}

// It comes to at least 2^-52 of this energy's size, so a float of that size can show it.
pub spec fn Tolerance.is_resolved_in(self, initial_energy: F64) -> Bool {
  @amount(initial_energy) >= 2.220446049250313e-16 * initial_energy.abs()
}

pub spec fn Outcome.agrees_with(self, allowed_error: F64) -> Bool {
  match self {
    :met(error) => error.is_finite() and error <= allowed_error
    :exceeded(error) => error.is_finite() and error > allowed_error
    :broke_down(_) => true
  }
}

// The chosen step met the tolerance in its trial, and each larger one either exceeded it or broke
// down.
pub spec fn Choice.is_largest_that_met(self) -> Bool {
  (every trial in @trials { trial.outcome.agrees_with(@allowed_error) })
    and (any trial in @trials { trial.outcome is :met(_) and trial.step == @integrator.step })
    and every trial in @trials {
      if trial.outcome is :met(_) { trial.step <= @integrator.step }
    }
}

// These are all the trials that were run during this call, in order.
pub spec fn are_all_that_ran(trials: [Trial]) -> Bool {
  identical(Search.run_trial.calls.map(call => call.result), trials.map(trial => some(trial)))
}

// None of these steps breaks down, or leaves the energy more than this far from where it started.
spec fn stays_within<M: Motion>(
  integrator: Integrator,
  start: M,
  steps: Int,
  allowed_error: F64,
) -> Bool {
  every step in 1..=steps {
    integrator.error_after(start, step) is some(error) and error <= allowed_error
  }
}

// The trial covers the whole span. It passed just if each of its steps kept the tolerance, and so
// did each step of a second run, which divides that span into one step more.
spec fn Search.is_fair<M: Motion>(
  self,
  trial: Trial,
  system: System,
  scheme: Scheme,
  start: M,
  allowed_error: F64,
) -> Bool {
  identical(trial.step, @trial_span / F64(trial.steps))
    and Integrator(system, scheme, trial.step) returns integrator
    and if stays_within(integrator, start, trial.steps, allowed_error) {
      Integrator(system, scheme, @trial_span / F64(trial.steps + 1)) returns second
        and trial.passed() == stays_within(second, start, trial.steps + 1, allowed_error)
    } else {
      not trial.passed()
    }
}

// Every trial is fair, by the caller's own tolerance.
pub spec fn Search.are_fair<M: Motion>(
  self,
  trials: [Trial],
  system: System,
  scheme: Scheme,
  start: M,
) -> Bool {
  start.energy(system) returns _ and every trial in trials {
    @is_fair(trial, system, scheme, start, @tolerance.amount(start.energy(system)))
  }
}
