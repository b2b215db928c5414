// An update that's under half a unit rounds to 0. So with a small enough step, a body that should
// move stands still, or one that should turn goes straight on, and it meets the tolerance. This
// finds those, and tells them apart from a body that's at rest.

import math
import ./errors { Breakdown, Cause, InputError }
import ./float_motion { FloatMotion }
import ./grid { IntState, nearest_int }
import ./int_motion { IntMotion }
import ./integrator { Integrator }
import ./mechanics { Count, State, System }
import ./range { Interval, bring_in, all_confined }

// Whether a step moves nothing at all, though it should.
internal fn is_frozen(system: System, integrator: Integrator, start: IntState) -> Bool
    fails InputError | Breakdown {
  (first, coordinates) = (IntMotion(system, start, :forward), all_coordinates(start))
  var ints = copy first
  integrator.take_step(edit ints, 1)
  if ints.state != start or not coordinates.all(at => ints.is_unmoved(at, start)) { return false }

  var floats = in_floats(system, first)
  step_in_floats(integrator, edit floats) catch cause { fail Breakdown { step: 1, cause } }
  floats.state != float_start(first) and resting_place(system, first, coordinates) is none
}

// Whether these steps never move some coordinates, which in floats would have more kinetic energy
// than the caller can ignore.
internal fn is_partly_frozen(
  system: System,
  integrator: Integrator,
  start: IntState,
  steps: Count,
  allowed_error: F64,
) -> Bool fails InputError | Breakdown {
  unmoved = unmoved_coordinates(system, integrator, start, steps)
  if unmoved.is_empty() { return false }

  // Floats would fall off a hilltop, but only because of rounding.
  first = IntMotion(system, start, :forward)
  if resting_place(system, first, unmoved) is some(:hilltop) { return false }

  var floats = in_floats(system, first)
  initial = energy_in_floats(system, floats)
  for _ in 0..steps {
    // A stiff spring at rest on the grid can be unstable in floats, at a step that never had to
    // follow it. That isn't motion, so neither a breakdown nor the energy that it gains counts.
    step_in_floats(integrator, edit floats) catch _ { return false }
    energy = energy_in_floats(system, floats)
    if not energy.is_finite() { return false }
    momenta = floats.state.momenta
    kinetic = unmoved.sum(at => momenta[at] * (momenta[at] / system.masses[at])) / 2.0
    if kinetic > allowed_error + (energy - initial).abs() { return true }
  }

  false
}

// Whether these steps move a coordinate that feels none of its kicks, though at the end of some
// step they come to more than one unit, and more than a hundredth of its momentum.
internal fn ignores_force(
  system: System,
  integrator: Integrator,
  start: IntState,
  steps: Count,
) -> Bool fails InputError | Breakdown {
  var motion = IntMotion(system, start, :forward), unkicked = all_coordinates(start)
  var lost = List.filled(unkicked.size, 0.0), has_lost_much = List.filled(unkicked.size, false)
  for step in 1..=steps {
    for update in integrator.plan.updates {
      motion.apply(integrator.plan, update) catch cause { fail Breakdown { step, cause } }
      unkicked.retain(at => nearest_int(motion.unrounded_kick(update, at)) == 0)
      for at in unkicked { lost[at] += motion.unrounded_kick(update, at) }
    }

    if unkicked.is_empty() { break }
    for at in unkicked {
      if lost[at].abs() > max(1.0, F64(start.momenta[at]).abs() / 100.0) {
        has_lost_much[at] = true
      }
    }
  }

  unkicked.retain(at => has_lost_much[at])
  if unkicked.is_empty() { return false }
  unmoved = Set.of(unmoved_coordinates(system, integrator, start, steps))
  unkicked.any(at => not unmoved.has(at))
}

fn in_floats(system: System, motion: IntMotion) -> FloatMotion fails InputError {
  FloatMotion.within(motion.float_ranges(), system, float_start(motion))
}

fn float_start(motion: IntMotion) -> State { motion.unconfined() else motion.to_floats() }

fn step_in_floats(integrator: Integrator, edit floats: FloatMotion) fails Cause {
  for update in integrator.plan.updates {
    floats.apply_confined(integrator.plan, update, integrator.system.ranges)
  }

  if not floats.state.is_finite() { fail :not_finite }
}

fn energy_in_floats(system: System, floats: FloatMotion) -> F64 {
  positions = all_confined(floats.state.positions, system.ranges)
  system.energy(State { positions, momenta: floats.state.momenta })
}

fn unmoved_coordinates(
  system: System,
  integrator: Integrator,
  start: IntState,
  steps: Count,
) -> List<Int> fails InputError | Breakdown {
  var motion = IntMotion(system, start, :forward)
  var unmoved = all_coordinates(start)
  for step in 1..=steps {
    _ = integrator.measured_step(edit motion, step)
    unmoved.retain(at => motion.is_unmoved(at, start))
    if unmoved.is_empty() { break }
  }

  unmoved
}

type Rest = level | valley | hilltop

// Where these coordinates are at rest, or none if they aren't.
//
// Snapping moves a body off its point of balance, so the force on one at rest is seldom 0. But that
// force turns round within the distance that rounding can have moved it: ahead of it in a valley,
// and behind it on a hilltop.
fn resting_place(system: System, motion: IntMotion, coordinates: [Int]) -> Rest? {
  if coordinates.any(at => motion.state.momenta[at] != 0) { return none }
  (positions, ranges) = (float_start(motion).positions, motion.float_ranges())
  forces = system.forces(all_confined(positions, system.ranges))
  strength = length(coordinates.map(at => forces[at]))
  if strength == 0.0 { return :level }

  half_unit = motion.state.grid.position_unit / 2.0
  reach = length(coordinates.map(at => half_unit + float_rounding(positions, ranges, at)))
  var heading = List.filled(positions.size, 0.0)
  for at in coordinates { heading[at] = forces[at] / strength }

  for (place, shift) in [(Rest.valley, reach), (Rest.hilltop, -reach)] {
    var nearby = List.filled_by(positions.size, at => positions[at] + shift * heading[at])
    bring_in(edit nearby, ranges) catch _ { return none }
    if math.dot(system.forces(all_confined(nearby, system.ranges)), heading) <= 0.0 { return place }
  }

  none
}

// A range's low end is also its high end, where floats may be further apart.
fn float_rounding(positions: [F64], ranges: [Interval?], at: Int) -> F64 {
  var size = positions[at].abs()
  if at < ranges.size and ranges[at] is some(range) and positions[at] == range.low {
    size = max(size, range.high.abs())
  }

  4.0 * F64.epsilon() * size
}

fn all_coordinates(state: IntState) -> List<Int> {
  List.filled_by(state.positions.size, at => Int(at))
}

fn length(vector: [F64]) -> F64 {
  var total = 0.0
  for part in vector { total = total.hypot(part) }
  total
}
