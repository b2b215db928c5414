// An update that's under half a unit rounds to 0. So with a small enough step, a body that should
// move stands still, or one that should turn goes straight on, and it meets the tolerance. This
// finds those, and tells them apart from a body that's at rest.

import ./bodies { Body }
import ./errors { Breakdown, Cause, InputError }
import ./float_motion { FloatMotion }
import ./grid { IntState, nearest_int }
import ./int_motion { IntMotion }
import ./integrator { Integrator }
import ./mechanics { Count, State }
import ./range { all_confined }
import ./rest { Rest, all_coordinates, float_start, resting_places, still_bodies }

// The chosen step's own run.
data GridRun { integrator: read Integrator, first: IntMotion, steps: Count, allowed_error: F64 }

internal fn is_too_coarse(
  integrator: Integrator,
  start: IntState,
  steps: Count,
  allowed_error: F64,
) -> Bool fails InputError | Breakdown {
  first = IntMotion(integrator.system, start, :forward)
  run = GridRun { integrator, first, steps, allowed_error }
  moves = run.which_move()
  run.freezes_body(moves) or run.ignores_force(moves)
}

// Whether each coordinate has moved by the end of any step.
fn GridRun.which_move(self) -> List<Bool> fails Breakdown {
  var motion = copy @first, unmoved = all_coordinates(@integrator.system)
  var moves = List.filled(unmoved.size, true)
  for step in 1..=@steps {
    @integrator.take_step(edit motion, step)
    unmoved.retain(at => motion.is_unmoved(at, @first.state))
    if unmoved.is_empty() { break }
  }

  for at in unmoved { moves[at] = false }
  moves
}

// Whether a coordinate that moves feels none of its kicks, though at the end of some step they come
// to more than one unit, and more than a hundredth of its momentum.
fn GridRun.ignores_force(self, moves: [Bool]) -> Bool fails Breakdown {
  var motion = copy @first, unkicked = all_coordinates(@integrator.system).filter(at => moves[at])
  var lost = List.filled(moves.size, 0.0), most_lost = List.filled(moves.size, 0.0)
  for step in 1..=@steps {
    if unkicked.is_empty() { break }
    for update in @integrator.plan.updates {
      motion.apply(@integrator.plan, update) catch cause { fail Breakdown { step, cause } }
      unkicked.retain(at => nearest_int(motion.unrounded_kick(update, at)) == 0)
      for at in unkicked { lost[at] += motion.unrounded_kick(update, at) }
    }

    for at in unkicked { most_lost[at] = max(most_lost[at], lost[at].abs()) }
  }

  unkicked.any(at => most_lost[at] > max(1.0, F64(@first.state.momenta[at]).abs() / 100.0))
}

// Bodies on hilltops are set aside, since only rounding topples them, on the grid or in floats.
fn GridRun.freezes_body(self, moves: [Bool]) -> Bool fails InputError | Breakdown {
  system = @integrator.system
  unmoved = all_coordinates(system).filter(at => not moves[at])
  if unmoved.is_empty() { return false }

  still = still_bodies(system, @first)
  perched = @resting_on([:hilltop, :summit], still)
  is_at_rest = @first.state.momenta.all(momentum => momentum == 0)
    and resting_places(system, @first, still).all(place => place is not none)
  if not is_at_rest and @freezes_all_but(perched, moves) { return true }

  // A body of several coordinates may only seem to rest, because a stiff part hides a weak one.
  suspects: List<List<Int>> = if is_at_rest {
    still.filter(body => body.size > 1).map(body => body.filter(at => not moves[at]))
  } else {
    [unmoved]
  }

  let_off = @resting_on([:hilltop], still.map(body => body.filter(at => not moves[at])))
  verdict = @judge_in_floats(suspects, let_off)
  if verdict is not :excused or perched.all(at => not moves[at]) { return verdict is :frozen }

  // The excuse may come from a body that topples on the grid too. That can't be held from the
  // first, since it may have been knocked off, and then holding it would change how the others
  // move.
  @judge_in_floats(suspects, let_off + perched) is :frozen
}

// The coordinates of those bodies that are at rest in one of these places.
fn GridRun.resting_on(self, places: [Rest], still: [Body]) -> List<Int> {
  var coordinates = List<Int>()
  for index, found in resting_places(@integrator.system, @first, still) {
    if found is some(place) and places.has(place) { coordinates.extend(still[index]) }
  }

  coordinates
}

// Whether nothing else changes in the first step or moves later, though it should.
fn GridRun.freezes_all_but(self, perched: [Int], moves: [Bool]) -> Bool
    fails InputError | Breakdown {
  (coordinates, aside) = (all_coordinates(@integrator.system), Set.of(perched))
  others = coordinates.filter(at => not aside.has(at))
  if others.any(at => moves[at]) { return false }

  var ints = copy @first
  @integrator.take_step(edit ints, 1)
  if others.any(at => ints.state.momenta[at] != @first.state.momenta[at]) { return false }

  var floats = @in_floats()
  @step_in_floats(edit floats, perched) catch cause { fail Breakdown { step: 1, cause } }
  if floats.state == float_start(@first) { return false }

  // Bodies that don't each rest are still let off if, taken as one, they rest in a valley.
  @rest_as_one(others) is not some(:valley) or @rest_as_one(coordinates) is none
}

fn GridRun.rest_as_one(self, coordinates: Body) -> Rest? {
  resting_places(@integrator.system, @first, [coordinates])[0]
}

// Coordinates are excused if their kinetic energy passes the tolerance, but never by more than the
// float run's own energy error.
type Verdict = within_tolerance | excused | frozen

// How the worst of these sets of coordinates would move in floats, with some held still.
fn GridRun.judge_in_floats(self, suspects: [List<Int>], held: [Int]) -> Verdict fails InputError {
  var floats = @in_floats(), verdict = Verdict.within_tolerance
  (initial, masses) = (@energy_of(floats), @integrator.system.masses)
  for _ in 0..@steps {
    // A stiff spring at rest on the grid can be unstable in floats, at a step that never had to
    // follow it. That isn't motion, so neither a breakdown nor the energy that it gains counts.
    @step_in_floats(edit floats, held) catch _ { return :excused }
    energy = @energy_of(floats)
    if not energy.is_finite() { return :excused }

    momenta = floats.state.momenta
    for suspect in suspects {
      kinetic = suspect.sum(at => momenta[at] * (momenta[at] / masses[at])) / 2.0
      if kinetic > @allowed_error + (energy - initial).abs() { return :frozen }
      if kinetic > @allowed_error { verdict = :excused }
    }
  }

  verdict
}

fn GridRun.in_floats(self) -> FloatMotion fails InputError {
  FloatMotion.within(@first.float_ranges(), @integrator.system, float_start(@first))
}

fn GridRun.step_in_floats(self, edit floats: FloatMotion, held: [Int]) fails Cause {
  for update in @integrator.plan.updates {
    floats.apply_confined(@integrator.plan, update, @integrator.system.ranges)
    floats.stop(held)
  }

  if not floats.state.is_finite() { fail :not_finite }
}

fn GridRun.energy_of(self, floats: FloatMotion) -> F64 {
  positions = all_confined(floats.state.positions, @integrator.system.ranges)
  @integrator.system.energy(State { positions, momenta: floats.state.momenta })
}
