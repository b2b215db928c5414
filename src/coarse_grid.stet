// An update that's under half a unit rounds to 0. So with a small enough step, a body that should
// move stands still, and meets any tolerance. This tells that apart from a body that's at rest.

import math
import ./errors { Breakdown, InputError }
import ./grid { IntState }
import ./integrator { Integrator }
import ./mechanics { System }

// Whether a step moves nothing at all, though it should.
internal fn is_frozen(system: System, integrator: Integrator, start: IntState) -> Bool
    fails InputError | Breakdown {
  floats = start.to_floats()
  integrator.advance_int(start, 1) == start
    and integrator.advance(floats, 1) != floats
    and not is_at_rest(system, start)
}

// Snapping moves a body off its point of balance, so the force on one at rest is seldom 0. But that
// force turns round within the distance that rounding can have moved it: ahead of it in a valley,
// and behind it on a hilltop.
fn is_at_rest(system: System, state: IntState) -> Bool {
  if state.momenta.any(momentum => momentum != 0) { return false }
  positions = state.to_floats().positions
  forces = system.forces(positions)
  strength = length(forces)
  if strength == 0.0 { return true }

  heading = forces.map(force => force / strength)
  reach = length(positions.map(x => state.grid.position_unit / 2.0 + 4.0 * F64.epsilon() * x.abs()))
  [reach, -reach].any(shift => {
    nearby = List.filled_by(positions.size, at => positions[at] + shift * heading[at])
    math.dot(system.forces(nearby), heading) <= 0.0
  })
}

fn length(vector: [F64]) -> F64 {
  var total = 0.0
  for part in vector { total = total.hypot(part) }
  total
}
