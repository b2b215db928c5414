// An update that's under half a unit rounds to 0. So with a small enough step, a body that should
// move stands still, and meets any tolerance. This tells that apart from a body that's at rest.

import math
import ./errors { Breakdown, InputError }
import ./float_motion { FloatMotion }
import ./grid { IntState }
import ./int_motion { IntMotion }
import ./integrator { Integrator }
import ./mechanics { Count, System }

// Whether a step moves nothing at all, though it should.
internal fn is_frozen(system: System, integrator: Integrator, start: IntState) -> Bool
    fails InputError | Breakdown {
  floats = start.to_floats()
  integrator.advance_int(start, 1) == start
    and integrator.advance(floats, 1) != floats
    and resting_place(system, start, all_coordinates(start)) is none
}

// Whether these steps never move some coordinates, which in floats would have more kinetic energy
// than the caller can ignore.
internal fn is_partly_frozen(
  system: System,
  integrator: Integrator,
  start: IntState,
  steps: Count,
  allowed_error: F64,
) -> Bool fails InputError | Breakdown {
  unmoved = unmoved_coordinates(system, integrator, start, steps)
  if unmoved.is_empty() { return false }

  // Floats would fall off a hilltop, but only because of rounding.
  if resting_place(system, start, unmoved) is some(:hilltop) { return false }

  var floats = FloatMotion(system, start.to_floats())
  initial = floats.energy(system)
  for step in 1..=steps {
    // A stiff spring at rest on the grid can be unstable in floats, at a step that never had to
    // follow it. That isn't motion, so neither a breakdown nor the energy that it gains counts.
    energy = integrator.measured_step(edit floats, step) catch _ { return false }
    momenta = floats.state.momenta
    kinetic = unmoved.sum(at => momenta[at] * (momenta[at] / system.masses[at])) / 2.0
    if kinetic > allowed_error + (energy - initial).abs() { return true }
  }

  false
}

fn unmoved_coordinates(
  system: System,
  integrator: Integrator,
  start: IntState,
  steps: Count,
) -> List<Int> fails InputError | Breakdown {
  var motion = IntMotion(system, start, :forward)
  var unmoved = all_coordinates(start)
  for step in 1..=steps {
    _ = integrator.measured_step(edit motion, step)
    unmoved.retain(at => motion.state.positions[at] == start.positions[at])
    if unmoved.is_empty() { break }
  }

  unmoved
}

type Rest = level | valley | hilltop

// Where these coordinates are at rest, or none if they aren't.
//
// Snapping moves a body off its point of balance, so the force on one at rest is seldom 0. But that
// force turns round within the distance that rounding can have moved it: ahead of it in a valley,
// and behind it on a hilltop.
fn resting_place(system: System, state: IntState, coordinates: [Int]) -> Rest? {
  if coordinates.any(at => state.momenta[at] != 0) { return none }
  positions = state.to_floats().positions
  forces = system.forces(positions)
  strength = length(coordinates.map(at => forces[at]))
  if strength == 0.0 { return :level }

  half_unit = state.grid.position_unit / 2.0
  reach = length(coordinates.map(at => half_unit + 4.0 * F64.epsilon() * positions[at].abs()))
  var heading = List.filled(positions.size, 0.0)
  for at in coordinates { heading[at] = forces[at] / strength }

  for (place, shift) in [(Rest.valley, reach), (Rest.hilltop, -reach)] {
    nearby = List.filled_by(positions.size, at => positions[at] + shift * heading[at])
    if math.dot(system.forces(nearby), heading) <= 0.0 { return place }
  }

  none
}

fn all_coordinates(state: IntState) -> List<Int> {
  List.filled_by(state.positions.size, at => Int(at))
}

fn length(vector: [F64]) -> F64 {
  var total = 0.0
  for part in vector { total = total.hypot(part) }
  total
}
