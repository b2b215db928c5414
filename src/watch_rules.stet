// What it means for a watched run to be right. watch.stet makes its claims in these terms.

part of watch

// No finding, and nothing that the run gives beside its states, is a NaN or an infinity.
pub spec fn WatchedRun.is_finite(self) -> Bool {
  @run.has_finite_measurements()
    and (every reading in @readings { reading.is_finite() })
    and every crossing in @crossings { crossing.is_finite() }
}

// In each of these steps, each event's crossing is listed once if it counts. Nothing else is
// listed.
pub spec fn Watch.are_listed_once<M: Motion>(
  self,
  crossings: [Crossing],
  integrator: Integrator,
  start: M,
  step_time: F64,
  steps: Int,
) -> Bool {
  every step: Int, at: Int {
    times_listed(crossings, step, at)
      == if 1 <= step <= steps and @counts_in(step, at, integrator, start, step_time) {
        1
      } else {
        0
      }
  }
}

spec fn Watch.counts_in<M: Motion>(
  self,
  step: Int,
  at: Int,
  integrator: Integrator,
  start: M,
  step_time: F64,
) -> Bool {
  integrator.floats_after(start, step - 1) is some(from)
    and integrator.floats_after(start, step) is some(to)
    and has_counted(@events, at, from, to, step_time)
}
