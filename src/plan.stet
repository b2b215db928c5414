// Turns a scheme and a step size into the updates that make one step.

import ./mechanics { Force, System }
import ./scheme { Scheme }

// An update, and the time that it covers.
pub type Update = drift(F64) | slow_kick(F64) | fast_kick(F64)

// All that it takes to make a step.
pub data Plan { masses: List<F64>, slow: Force, fast: Force, updates: List<Update> }

pub fn Plan.new(system: System, scheme: Scheme, step: F64) -> Plan {
  var updates = List<Update>()
  for_each_update(system, scheme, step, update => updates.push(update))
  Plan { masses: system.masses, slow: system.slow, fast: system.fast?.force else no_force, updates }
}

// Goes through the updates of one step in order, without storing them.
pub fn for_each_update<E>(system: System, scheme: Scheme, step: F64, visit: fn(Update) fails E)
    fails E {
  for stage in scheme.stages {
    match stage {
      :drift(weight) => between_slow_kicks(system, weight * step, visit)
      :kick(weight) => visit(:slow_kick(weight * step))
    }
  }
}

fn between_slow_kicks<E>(system: System, time: F64, visit: fn(Update) fails E) fails E {
  fast = system.fast else {
    visit(:drift(time))
    return
  }

  substep = time / F64(fast.substeps)
  for _ in 0..fast.substeps {
    for stage in fast.scheme.stages {
      match stage {
        :drift(weight) => visit(:drift(weight * substep))
        :kick(weight) => visit(:fast_kick(weight * substep))
      }
    }
  }
}

// The fast part of a system that isn't split.
fn no_force(_positions: [F64], edit _forces: [F64]) {}
