// What a run needs from each form of arithmetic.

import ./errors { Breakdown, Cause }
import ./mechanics { System }
import ./plan { Plan }

// A state that's on its way.
pub trait Motion {
  type Snapshot: Owned + Copy

  snapshot(self) -> Self.Snapshot
  energy(self, system: System) -> F64

  // Takes one step. After a failure the state is part-way through it, and has to be thrown away.
  step(edit self, plan: Plan) fails Cause
}

pub fn Motion.advance(edit self, plan: Plan, steps: Size) fails Breakdown {
  for done in 0..steps {
    @step(plan) catch cause { fail Breakdown { step: done + 1, cause } }
  }
}
