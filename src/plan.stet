// Turns a scheme and a step size into the updates that make one step.

import ./mechanics { System }
import ./scheme { Scheme }

// An update, and the time that it covers.
pub type Update = drift(F64) | kick(F64)

pub data Plan { system: System, updates: List<Update> }

pub fn Plan.new(take system: System, scheme: Scheme, step: F64) -> Plan {
  var updates = List<Update>()
  for stage in scheme.stages {
    match stage {
      :drift(weight) => updates.push(:drift(weight * step))
      :kick(weight) => updates.push(:kick(weight * step))
    }
  }

  Plan { system, updates }
}
