// An update that's under half a unit rounds to 0. So with a small enough step, a body that should
// move stands still, or one that should turn goes straight on, and it meets the tolerance. This
// finds those, and tells them apart from a body that's at rest.
//
// There are three rules: `freezes_system`, `freezes_part` and `loses_kicks`.

import ./errors { Breakdown, Cause, InputError }
import ./float_motion { FloatMotion }
import ./grid { IntState, nearest_int }
import ./int_motion { IntMotion }
import ./integrator { Integrator }
import ./mechanics { Count, State }
import ./motion { Motion }
import ./range { all_confined }
import ./rest { Stance, Surroundings }

// The chosen step's own run.
data GridRun {
  integrator: read Integrator,
  first: IntMotion,
  steps: Count,
  allowed_error: F64,
  // Whether each coordinate has moved by the end of any step.
  moves: List<Bool>,
}

internal fn is_too_coarse(
  integrator: Integrator,
  start: IntState,
  steps: Count,
  allowed_error: F64,
) -> Bool fails InputError | Breakdown {
  first = IntMotion(integrator.system, start, :forward)
  moves = which_move(integrator, first, steps)
  run = GridRun { integrator, first, steps, allowed_error, moves }
  run.freezes_body() or run.loses_kicks()
}

fn which_move(integrator: Integrator, first: IntMotion, steps: Count) -> List<Bool>
    fails Breakdown {
  var motion = copy first, unmoved = integrator.system.coordinates()
  var moves = List.filled(unmoved.size, true)
  for step in 1..=steps {
    integrator.take_step(edit motion, step)
    unmoved.retain(at => motion.is_unmoved(at, first.state))
    if unmoved.is_empty() { break }
  }

  for at in unmoved { moves[at] = false }
  moves
}

fn GridRun.freezes_body(self) -> Bool fails InputError | Breakdown {
  if not @moves.has(false) { return false }

  surroundings = Surroundings(@integrator.system, @first)
  stance = surroundings.stance()
  @freezes_system(stance, surroundings) or @freezes_part(stance, surroundings)
}

// A system is frozen if it isn't at rest, and stands still on the grid but not in floats. Perched
// bodies are left out, so that one which topples isn't taken for motion in either.
fn GridRun.freezes_system(self, stance: Stance, surroundings: Surroundings) -> Bool
    fails InputError | Breakdown {
  if stance.is_at_rest { return false }

  perched = Set.of(stance.perched)
  others = @integrator.system.coordinates().filter(at => not perched.has(at))
  @all_stand_still(others)
    and @changes_in_floats(stance.perched)
    and not surroundings.share_valley(others)
}

// Whether these coordinates never move, and the first step leaves their momenta as they were.
fn GridRun.all_stand_still(self, coordinates: [Int]) -> Bool fails Breakdown {
  if coordinates.any(at => @moves[at]) { return false }

  var motion = copy @first
  @integrator.take_step(edit motion, 1)
  coordinates.all(at => motion.state.momenta[at] == @first.state.momenta[at])
}

// Whether the first step changes anything in floats, with some coordinates held still.
fn GridRun.changes_in_floats(self, held: [Int]) -> Bool fails InputError | Breakdown {
  var floats = @in_floats()
  @step_in_floats(edit floats, held) catch cause { fail Breakdown { step: 1, cause } }
  floats.state != @true_start()
}

// Part of a system is frozen if it never moves, though in floats its kinetic energy would pass the
// tolerance.
fn GridRun.freezes_part(self, stance: Stance, surroundings: Surroundings) -> Bool fails InputError {
  (suspects, held) = (@suspects(stance), @teetering(stance, surroundings))
  match @judge_in_floats(suspects, held) {
    :frozen => true
    :within_tolerance => false
    :within_float_error | :floats_broke_down =>
      @is_hidden_by_toppling(stance.perched, suspects, held)
  }
}

// The sets of coordinates whose kinetic energy is judged. All those that never move count together,
// unless the system is at rest. Then each body is judged by itself, and only if it has several
// coordinates, since it may only seem to rest because a stiff part hides a weak one.
fn GridRun.suspects(self, stance: Stance) -> List<List<Int>> {
  if not stance.is_at_rest { return [@unmoved_among(@integrator.system.coordinates())] }
  stance.bodies_to_check.filter(body => body.size > 1).map(body => @unmoved_among(body))
}

// The coordinates that never move on the grid, and that rounding alone would topple in floats.
// They're let off, by being held still there. Unlike the perched ones, they leave out summits,
// since a body that moves from a summit in floats was really knocked off.
fn GridRun.teetering(self, stance: Stance, surroundings: Surroundings) -> List<Int> {
  surroundings.on_hilltops(stance.bodies_to_check.map(body => @unmoved_among(body)))
}

fn GridRun.unmoved_among(self, coordinates: [Int]) -> List<Int> {
  coordinates.filter(at => not @moves[at])
}

// A perched body that topples on the grid excuses no other, and it may be what spoiled the floats.
// So they get a second run, in which it's held too. The first run can't hold it, since it may have
// been knocked off, and then holding it would change how the others move.
fn GridRun.is_hidden_by_toppling(self, perched: [Int], suspects: [List<Int>], held: [Int]) -> Bool
    fails InputError {
  perched.any(at => @moves[at]) and @judge_in_floats(suspects, held + perched) is :frozen
}

// What a run in floats shows of the suspects' kinetic energy.
type Verdict =
  // It passes the tolerance by more than that run's own energy error.
  | frozen
  | within_tolerance
  // It passes the tolerance, but never by more than that error.
  | within_float_error
  | floats_broke_down

// Judges the worst of the suspects, with some coordinates held still.
//
// A stiff spring at rest on the grid can be unstable in floats, at a step that never had to follow
// it. That isn't motion, so neither a breakdown nor the energy that it gains counts as freezing.
fn GridRun.judge_in_floats(self, suspects: [List<Int>], held: [Int]) -> Verdict fails InputError {
  var floats = @in_floats(), verdict = Verdict.within_tolerance
  (initial, masses) = (@energy_of(floats), @integrator.system.masses)
  for _ in 0..@steps {
    @step_in_floats(edit floats, held) catch _ { return :floats_broke_down }
    energy = @energy_of(floats)
    if not energy.is_finite() { return :floats_broke_down }

    momenta = floats.state.momenta
    for suspect in suspects {
      kinetic = suspect.sum(at => momenta[at] * (momenta[at] / masses[at])) / 2.0
      if kinetic > @allowed_error + (energy - initial).abs() { return :frozen }
      if kinetic > @allowed_error { verdict = :within_float_error }
    }
  }

  verdict
}

fn GridRun.true_start(self) -> State { @first.view().true_state() }

fn GridRun.in_floats(self) -> FloatMotion fails InputError {
  FloatMotion.within(@first.float_ranges().come_round_at, @integrator.system, @true_start())
}

fn GridRun.step_in_floats(self, edit floats: FloatMotion, held: [Int]) fails Cause {
  for update in @integrator.plan.updates {
    floats.apply(@integrator.plan, update, confine_to: @integrator.system.given_ranges)
    floats.zero_momenta(held)
  }

  if not floats.state.is_finite() { fail :not_finite }
}

fn GridRun.energy_of(self, floats: FloatMotion) -> F64 {
  positions = all_confined(floats.state.positions, @integrator.system.given_ranges)
  @integrator.system.energy(State { positions, momenta: floats.state.momenta })
}

// Kicks are lost if a coordinate that moves feels none of its own, though at the end of some step
// they come to more than one unit, and more than a hundredth of its momentum.
fn GridRun.loses_kicks(self) -> Bool fails Breakdown {
  var motion = copy @first, unkicked = @integrator.system.coordinates().filter(at => @moves[at])
  var lost = List.filled(@moves.size, 0.0), most_lost = List.filled(@moves.size, 0.0)
  for step in 1..=@steps {
    if unkicked.is_empty() { break }
    for update in @integrator.plan.updates {
      motion.apply(@integrator.plan, update) catch cause { fail Breakdown { step, cause } }
      unkicked.retain(at => nearest_int(motion.unrounded_kick(update, at)) == 0)
      for at in unkicked { lost[at] += motion.unrounded_kick(update, at) }
    }

    for at in unkicked { most_lost[at] = max(most_lost[at], lost[at].abs()) }
  }

  unkicked.any(at => most_lost[at] > max(1.0, F64(@first.state.momenta[at]).abs() / 100.0))
}
