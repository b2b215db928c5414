// What it means for a watched run to be right. watch.stet makes its claims in these terms.

part of watch

// No finding, and nothing that the run gives beside its states, is a NaN or an infinity.
pub spec fn WatchedRun.is_finite(self) -> Bool {
  @run.has_finite_measurements()
    and (every reading in @readings { reading.is_finite() })
    and every crossing in @crossings { crossing.is_finite() }
}

pub spec fn has_findings_within<S: Owned>(
  watched: WatchedRun<S>,
  given_ranges: [Interval?],
) -> Bool {
  are_all_within(watched.crossings, given_ranges)
    and every reading in watched.readings { are_within(reading.state.positions, given_ranges) }
}

// In each of these steps, each event's crossing is listed once if it counts. Nothing else is
// listed.
pub spec fn Watch.are_listed_once<M: Motion>(
  self,
  crossings: [Crossing],
  integrator: Integrator,
  start: M,
  step_time: F64,
  steps: Int,
) -> Bool {
  every step: Int, at: Int {
    times_listed(crossings, step, at)
      == if 1 <= step <= steps and @counts_in(step, at, integrator, start, step_time) {
        1
      } else {
        0
      }
  }
}

spec fn Watch.counts_in<M: Motion>(
  self,
  step: Int,
  at: Int,
  integrator: Integrator,
  start: M,
  step_time: F64,
) -> Bool {
  integrator.shown_after(start, step - 1) is some(from)
    and integrator.shown_after(start, step) is some(to)
    and has_counted(@events, at, from, to, step_time)
}

// The run never went on past a step whose energy error was over the limit. It gives the limit as
// its reason just if its last step's was, and it only ends early for a reason.
pub spec fn Watch.has_ended_rightly<M: Motion>(
  self,
  watched: WatchedRun<M.Snapshot>,
  integrator: Integrator,
  start: M,
  steps: Int,
) -> Bool {
  (every step in 1..watched.steps { not @is_over_limit(integrator, start, step) })
    and (watched.ending is :energy_limit)
      == (watched.steps > 0 and @is_over_limit(integrator, start, watched.steps))
    and if watched.ending is :took_all_steps { watched.steps == steps }
}

spec fn Watch.is_over_limit<M: Motion>(self, integrator: Integrator, start: M, step: Int) -> Bool {
  @energy_limit is some(limit)
    and integrator.energy_of(start) is some(initial)
    and integrator.error_after(start, step) is some(error)
    and error > limit.amount(initial)
}
