// Steps a state in floating point.

import ./errors { Cause, InputError }
import ./force_cache { ForceCache }
import ./mechanics { State, System }
import ./motion { Motion }
import ./plan { Plan, Update }
import ./range { FloatRanges, Interval, are_within, bring_in }
import ./view { Stray }

pub type FloatMotion {
  pub readonly state: State,
  come_round_at: List<Interval?>,
  slow: ForceCache,
  fast: ForceCache,
}

pub fn FloatMotion.new(system: System, take start: State) -> FloatMotion fails InputError {
  FloatMotion.within(system.given_ranges, system, start)
}

// Comes round at these ends in place of the given ones. A start that's outside them is brought in.
pub fn FloatMotion.within(
  come_round_at: [Interval?],
  system: System,
  take start: State,
) -> FloatMotion fails InputError {
  claim if succeeds {
    result.state.is_finite()
      and identical(result.come_round_at, come_round_at)
      and are_within(result.state.positions, come_round_at)
  }

  // A start that's in range, as any is if there are no ranges, is left as it is.
  claim if succeeds and are_within(old start.positions, come_round_at) {
    identical(result.state, old start)
  }

  size = system.masses.size
  if start.positions.size != size or start.momenta.size != size { fail :wrong_size }
  if not start.is_finite() { fail :state_not_finite }
  bring_in(edit start.positions, come_round_at) catch _ { fail :state_not_finite }
  FloatMotion { state: start, come_round_at, slow: ForceCache(size), fast: ForceCache(size) }
}

pub FloatMotion is Motion {
  Snapshot = State

  fn snapshot(self) -> State { @state }
  fn shown(self) -> State { @state }
  fn strays(self) -> List<Stray> { [] }
  fn float_ranges(self) -> FloatRanges { FloatRanges { come_round_at: @come_round_at } }
  fn energy(self, system: System) -> F64 { system.energy(@state) }

  spec fn is_finite(snapshot: State) -> Bool { snapshot.is_finite() }

  spec fn has_in_range(self, snapshot: State) -> Bool {
    are_within(snapshot.positions, @come_round_at)
  }

  spec fn has_ranges_of(self, other: FloatMotion) -> Bool {
    identical(@come_round_at, other.come_round_at)
  }

  fn step(edit self, plan: Plan) fails Cause {
    claim if succeeds { @state.is_finite() }
    claim if succeeds and @has_in_range(old @state) { @has_in_range(@state) }

    for update in plan.updates { @apply(plan, update, confine_to: []) }

    // Nothing that's added to a NaN or an infinity makes it finite, so once a step is enough.
    if not @state.is_finite() { fail :not_finite }
  }
}

// Makes one update with the plan's masses and forces. It needn't be one of the plan's own.
//
// The forces are shown positions within `confine_to`, which is empty if none can stray. It's an
// argument, so that `step` compiles without the test for it. As a field, it slowed small systems.
pub inline fn FloatMotion.apply(edit self, plan: Plan, update: Update, confine_to: [Interval?])
    fails Cause {
  claim if succeeds and @has_in_range(old @state) { @has_in_range(@state) }

  match update {
    :drift(time) => {
      drift(edit @state.positions, @state.momenta, plan.masses, time)

      // With this loop inline, a small system without ranges ran a quarter slower.
      if not @come_round_at.is_empty() { bring_in(edit @state.positions, @come_round_at) }
      @slow.expire()
      @fast.expire()
    }
    :slow_kick(time) => {
      @slow.refresh_confined(plan.slow, @state.positions, confine_to)
      kick(edit @state.momenta, @slow.forces, time)
    }
    :fast_kick(time) => {
      @fast.refresh_confined(plan.fast, @state.positions, confine_to)
      kick(edit @state.momenta, @fast.forces, time)
    }
  }
}

pub fn FloatMotion.zero_momenta(edit self, coordinates: [Int]) {
  for at in coordinates { @state.momenta[at] = 0.0 }
}

fn drift(edit positions: [F64], momenta: [F64], masses: [F64], time: F64) {
  require momenta.size == positions.size, masses.size == positions.size

  for at in 0..positions.size { positions[at] += momenta[at] * (time / masses[at]) }
}

fn kick(edit momenta: [F64], forces: [F64], time: F64) {
  require forces.size == momenta.size

  for at in 0..momenta.size { momenta[at] += forces[at] * time }
}
