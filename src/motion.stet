// What a run needs from each form of arithmetic.

import ./errors { Breakdown, Cause }
import ./mechanics { State, System }
import ./plan { Plan }
import ./range { FloatRanges }
import ./view { Stray, View }

// A state that's on its way.
pub trait Motion: Copy {
  type Snapshot: Owned + Copy

  snapshot(self) -> Self.Snapshot

  // The state as the caller's functions see it, confined to the ranges that were given.
  shown(self) -> State

  // The positions that `shown` has to confine.
  strays(self) -> List<Stray>

  // How motion in floats has to keep to the ranges, to agree with this one.
  float_ranges(self) -> FloatRanges
  energy(self, system: System) -> F64

  // Takes one step. After a failure the state is part-way through it, and has to be thrown away.
  step(edit self, plan: Plan) fails Cause

  // A form that has exact rules states them here, so that the loops over steps can carry them
  // along.
  spec is_after(self, _plan: Plan, _start: Self, _steps: Int) -> Bool { true }
  spec may_break_within(self, _plan: Plan, _steps: Int) -> Bool { true }

  // Integers are always finite, so only a form in floats has to say.
  spec is_finite(_snapshot: Self.Snapshot) -> Bool { true }

  // Each of a state's positions is in this motion's range for it.
  spec has_in_range(self, snapshot: Self.Snapshot) -> Bool
  spec has_ranges_of(self, other: Self) -> Bool
}

pub inline fn Motion.view(self) -> View { View { shown: @shown(), strays: @strays() } }

pub fn Motion.advance(edit self, plan: Plan, steps: Size) fails Breakdown {
  claim if succeeds { @is_after(plan, old self, steps) }
  claim if succeeds { identical(reached(old self, plan, steps), some(self)) }
  claim if succeeds and (old self).has_in_range((old self).snapshot()) {
    (old self).has_in_range(@snapshot())
  }

  claim if fails { reached(old self, plan, steps) is none }
  claim if fails Breakdown { step, .. } {
    step <= steps and (old self).may_break_within(plan, step)
  }

  for done in 0..steps {
    invariant @is_after(plan, old self, done)
    invariant identical(reached(old self, plan, done), some(self))

    proof stays_broken(old self, plan, done + 1, steps)
    @step(plan) catch cause { fail Breakdown { step: done + 1, cause } }
  }
}

// Where some steps lead, or none if one of them breaks down.
pub spec fn reached<M: Motion>(start: M, plan: Plan, steps: Int) -> M? {
  if steps <= 0 { return start }
  before = try reached(start, plan, steps - 1)
  if stepped(before, plan) returns _ { stepped(before, plan) } else { none }
}

fn stepped<M: Motion>(start: M, plan: Plan) -> M? {
  var motion = copy start
  motion.step(plan) catch _ { return none }
  motion
}

proof fn stays_broken<M: Motion>(start: M, plan: Plan, steps: Int, later: Int) {
  require 0 <= steps <= later
  claim if reached(start, plan, steps) is none { reached(start, plan, later) is none }

  if later > steps { stays_broken(start, plan, steps, later - 1) }
}
