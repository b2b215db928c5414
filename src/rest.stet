// Tells whether a system on a grid, or a body in it, starts at rest.

import ./bodies { Body, separate_bodies }
import ./int_motion { IntMotion }
import ./mechanics { State, System }
import ./motion { Motion }
import ./range { Interval, all_confined, bring_in }

// Where a body can be at rest. On a hilltop, rounding has left a force on it, which topples it in
// floats. A summit is a hilltop that it's so exactly on that there's no force, so it stays there
// unless another body knocks it off.
internal type Rest = level | valley | hilltop | summit

// The forces at and around the start of a motion on a grid.
internal type Surroundings {
  system: read System,
  start: State,
  rounded_ranges: List<Interval?>,
  // How far snapping can have moved a position.
  half_unit: F64,
  forces: List<F64>,
}

internal fn Surroundings.new(system: System, motion: IntMotion) -> Surroundings {
  start = motion.view().true_state()
  rounded_ranges = motion.float_ranges().come_round_at
  forces = forces_at(system, start.positions, rounded_ranges)
  Surroundings {
    system,
    start,
    rounded_ranges,
    half_unit: motion.state.grid.position_unit / 2.0,
    forces,
  }
}

// How a system stands at its start.
internal data Stance {
  // Nothing has momentum, and each separate body is at rest.
  is_at_rest: Bool,
  // The coordinates of the bodies that rest on a hilltop or a summit. Neither kind may excuse
  // another body, as it could by toppling, or by adding to the distance within which that one
  // rests.
  perched: List<Int> = [],
  // The separate bodies with no momentum, if any could topple or be frozen by its own force.
  bodies_to_check: List<Body> = [],
}

internal fn Surroundings.stance(self) -> Stance {
  still = @system.coordinates().filter(at => @start.momenta[at] == 0.0)
  has_no_momentum = still.size == @start.momenta.size

  // With no force on any of those, each is at rest, and none can topple by itself or hide another's
  // force. So none needs singling out, which spares the work of telling their bodies apart.
  if still.all(at => @forces[at] == 0.0) { return Stance { is_at_rest: has_no_momentum } }

  bodies = @bodies_among(still)
  places = @resting_places(bodies)
  Stance {
    is_at_rest: has_no_momentum and places.all(place => place is not none),
    perched: resting_on([:hilltop, :summit], bodies, places),
    bodies_to_check: bodies,
  }
}

// The coordinates of those bodies that rounding alone would topple in floats.
internal fn Surroundings.on_hilltops(self, bodies: [Body]) -> List<Int> {
  resting_on([:hilltop], bodies, @resting_places(bodies))
}

// The coordinates of each body whose place is one of those that are wanted.
fn resting_on(wanted: [Rest], bodies: [Body], places: [Rest?]) -> List<Int> {
  var coordinates = List<Int>()
  for index, body in bodies {
    if places[index] is some(place) and wanted.has(place) { coordinates.extend(body) }
  }

  coordinates
}

fn Surroundings.bodies_among(self, coordinates: [Int]) -> List<Body> {
  // A nudge has to outlast rounding in a difference of any two positions. They vary, so that two
  // don't cancel.
  positions = @start.positions
  farthest = positions.map(position => position.abs()).max() else 0.0
  least = @half_unit + 1e-12 * farthest
  nudges = List.filled_by(positions.size, at => least * (1.5 + F64(at).sin() / 2.0))
  separate_bodies(coordinates, nudged => {
    var nearby = copy positions
    for at in nudged { nearby[at] += nudges[at] }
    forces_at(@system, nearby, @rounded_ranges)
  })
}

// Whether these coordinates, taken as one body, rest in a valley, and the whole system, taken as
// one, is at rest too. They can do so though they don't each rest by themselves.
internal fn Surroundings.share_valley(self, coordinates: Body) -> Bool {
  @resting_places([coordinates]) is [some(:valley)]
    and @resting_places([@system.coordinates()]) is [some(_)]
}

// Where each of these separate bodies is at rest, or none if it isn't.
//
// Snapping moves a body off its point of balance, so the force on one at rest is seldom 0. But that
// force turns round within the distance that rounding can have moved it: ahead of it in a valley,
// and behind it on a hilltop.
fn Surroundings.resting_places(self, bodies: [Body]) -> List<Rest?> {
  positions = @start.positions
  var heading = List.filled(positions.size, 0.0), ahead = copy positions, behind = copy positions
  for body in bodies {
    strength = length(body.map(at => @forces[at]))
    reach = length(body.map(at => @half_unit + float_rounding(positions, @rounded_ranges, at)))
    for at in body {
      heading[at] = if strength == 0.0 {
        1.0 / F64(body.size).sqrt()
      } else {
        @forces[at] / strength
      }

      ahead[at] += reach * heading[at]
      behind[at] -= reach * heading[at]
    }
  }

  (forces_ahead, forces_behind) =
    (forces_at(@system, ahead, @rounded_ranges), forces_at(@system, behind, @rounded_ranges))
  bodies.map(body => {
    if body.any(at => @start.momenta[at] != 0.0) { return none }
    resting_place(
      body.all(at => @forces[at] == 0.0),
      body.sum(at => forces_ahead[at] * heading[at]),
      body.sum(at => forces_behind[at] * heading[at]),
    )
  })
}

// Takes the force along a body's heading, just ahead of it and just behind.
fn resting_place(has_no_force: Bool, ahead: F64, behind: F64) -> Rest? {
  if has_no_force {
    return if ahead > 0.0 { :summit } else { :level }
  }

  if ahead <= 0.0 { return :valley }
  if behind <= 0.0 { :hilltop } else { none }
}

// The positions come round at these ranges first. If one can't, the forces are all NaN.
fn forces_at(system: System, take positions: List<F64>, rounded_ranges: [Interval?]) -> List<F64> {
  bring_in(edit positions, rounded_ranges) catch _ { return List.filled(positions.size, F64.nan()) }
  system.forces(all_confined(positions, system.given_ranges))
}

// A range's low end is also its high end, where floats may be further apart.
fn float_rounding(positions: [F64], rounded_ranges: [Interval?], at: Int) -> F64 {
  var size = positions[at].abs()
  if at < rounded_ranges.size and rounded_ranges[at] is some(range) and positions[at] == range.low {
    size = max(size, range.high.abs())
  }

  4.0 * F64.epsilon() * size
}

fn length(vector: [F64]) -> F64 {
  var total = 0.0
  for part in vector { total = total.hypot(part) }
  total
}
