// Tells whether a body on a grid is at rest, from the forces near its start.

import ./bodies { Body, separate_bodies }
import ./int_motion { IntMotion }
import ./mechanics { State, System }
import ./range { Interval, all_confined, bring_in }

// A body on a summit is so exactly on a hilltop that there's no force on it.
internal type Rest = level | valley | hilltop | summit

// Groups the coordinates that have no momentum. If none of them has a force on it, then none can
// topple or be frozen by its own force, so this spares the work and returns no bodies.
internal fn still_bodies(system: System, motion: IntMotion) -> List<Body> {
  (positions, ranges) = (float_start(motion).positions, motion.float_ranges())
  still = all_coordinates(system).filter(at => motion.state.momenta[at] == 0)
  forces = forces_at(system, positions, ranges)
  if still.all(at => forces[at] == 0.0) { return [] }

  // A nudge has to outlast rounding in a difference of any two positions. They vary, so that two
  // don't cancel.
  farthest = positions.map(position => position.abs()).max() else 0.0
  least = motion.state.grid.position_unit / 2.0 + 1e-12 * farthest
  nudges = List.filled_by(positions.size, at => least * (1.5 + F64(at).sin() / 2.0))
  separate_bodies(still, nudged => {
    var nearby = copy positions
    for at in nudged { nearby[at] += nudges[at] }
    forces_at(system, nearby, ranges)
  })
}

// Where each of these separate bodies is at rest, or none if it isn't.
//
// Snapping moves a body off its point of balance, so the force on one at rest is seldom 0. But that
// force turns round within the distance that rounding can have moved it: ahead of it in a valley,
// and behind it on a hilltop.
internal fn resting_places(system: System, motion: IntMotion, bodies: [Body]) -> List<Rest?> {
  (positions, ranges) = (float_start(motion).positions, motion.float_ranges())
  forces = forces_at(system, positions, ranges)
  half_unit = motion.state.grid.position_unit / 2.0

  var heading = List.filled(positions.size, 0.0), ahead = copy positions, behind = copy positions
  for body in bodies {
    strength = length(body.map(at => forces[at]))
    reach = length(body.map(at => half_unit + float_rounding(positions, ranges, at)))
    for at in body {
      heading[at] = if strength == 0.0 {
        1.0 / F64(body.size).sqrt()
      } else {
        forces[at] / strength
      }

      ahead[at] += reach * heading[at]
      behind[at] -= reach * heading[at]
    }
  }

  (forces_ahead, forces_behind) =
    (forces_at(system, ahead, ranges), forces_at(system, behind, ranges))
  bodies.map(body => {
    if body.any(at => motion.state.momenta[at] != 0) { return none }
    resting_place(
      body.all(at => forces[at] == 0.0),
      body.sum(at => forces_ahead[at] * heading[at]),
      body.sum(at => forces_behind[at] * heading[at]),
    )
  })
}

// Takes the force along a body's heading, just ahead of it and just behind.
fn resting_place(has_no_force: Bool, ahead: F64, behind: F64) -> Rest? {
  if has_no_force {
    return if ahead > 0.0 { :summit } else { :level }
  }

  if ahead <= 0.0 { return :valley }
  if behind <= 0.0 { :hilltop } else { none }
}

// Where motion in floats starts, to be compared with this one.
internal fn float_start(motion: IntMotion) -> State { motion.unconfined() else motion.to_floats() }

internal fn all_coordinates(system: System) -> List<Int> {
  List.filled_by(system.masses.size, at => Int(at))
}

// The positions come round at these ranges first. If one can't, the forces are all NaN.
fn forces_at(system: System, take positions: List<F64>, ranges: [Interval?]) -> List<F64> {
  bring_in(edit positions, ranges) catch _ { return List.filled(positions.size, F64.nan()) }
  system.forces(all_confined(positions, system.ranges))
}

// A range's low end is also its high end, where floats may be further apart.
fn float_rounding(positions: [F64], ranges: [Interval?], at: Int) -> F64 {
  var size = positions[at].abs()
  if at < ranges.size and ranges[at] is some(range) and positions[at] == range.low {
    size = max(size, range.high.abs())
  }

  4.0 * F64.epsilon() * size
}

fn length(vector: [F64]) -> F64 {
  var total = 0.0
  for part in vector { total = total.hypot(part) }
  total
}
