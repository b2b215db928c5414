// Runs a system with a scheme and a fixed step.

import ./errors { Breakdown, InputError }
import ./float_motion { FloatMotion }
import ./mechanics { State, System }
import ./motion { Motion }
import ./plan { Plan }
import ./scheme { Scheme }

// A system, a scheme and a step. It holds no state, so one can serve any number of runs.
pub type Integrator { pub readonly step: F64, system: System, plan: Plan }

// A negative step runs into the past.
pub fn Integrator.new(take system: System, scheme: Scheme, step: F64) -> Integrator
    fails InputError {
  if step == 0.0 or not step.is_finite() { fail :bad_step }
  Integrator { step, plan: Plan(system, scheme, step), system }
}

// Returns the state after some steps in floating point, and measures nothing on the way.
pub fn Integrator.advance(self, start: State, steps: Size) -> State fails InputError | Breakdown {
  claim if succeeds { result.is_finite() }

  var motion = FloatMotion(@plan, start)
  motion.advance(@plan, steps)
  motion.state
}
