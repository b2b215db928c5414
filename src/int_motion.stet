// Steps a state in integers, in a way that can be undone exactly.
//
// A drift adds amounts that depend only on the momenta, which it leaves alone. A kick adds amounts
// that depend only on the positions, which it leaves alone. So the same amounts can be worked out
// afterward and subtracted, however they were rounded. A position that came round goes back too,
// since only one place in its range is a whole number of lengths from where the subtraction leads.

part int_rules, int_reversal

import ./errors { Breakdown, Cause, InputError }
import ./force_cache { ForceCache, answer_of }
import ./grid { IntState, nearest_int, to_values }
import ./int_range {
  IntInterval, are_in_range, as_floats, as_shown, confine_from_grid, shown_positions_of, on_grid,
  range_at, strays_of,
}
import ./mechanics { Force, State, System }
import ./motion { Motion }
import ./plan { Plan, Update }
import ./range { FloatRanges }
import ./view { Stray }

pub type Direction = forward | backward

pub fn Direction.opposite(self) -> Direction {
  if self is :forward { :backward } else { :forward }
}

pub type IntMotion {
  pub readonly state: IntState,
  direction: Direction,
  pub readonly rounded_ranges: List<IntInterval?>,
  // How many times each of those has been gone round upward, less the times downward.
  laps: List<i128>,
  // The positions as the force functions see them.
  shown_positions: List<F64>,
  slow: ForceCache,
  fast: ForceCache,
}

pub fn IntMotion.new(system: System, take start: IntState, direction: Direction) -> IntMotion
    fails InputError {
  claim succeeds == can_start(system, old start)
  claim if succeeds {
    identical(result.state, old start)
      and result.direction == direction
      and identical(result.rounded_ranges, on_grid(system.given_ranges, (old start).grid))
      and result.is_fresh()
  }

  size = system.masses.size
  if start.positions.size != size or start.momenta.size != size { fail :wrong_size }
  rounded_ranges = on_grid(system.given_ranges, start.grid)

  // If the start were brought in, going back couldn't restore it.
  for at, slot in rounded_ranges {
    if slot is some(range) and not range.has(start.positions[at]) { fail :outside_range(at) }
  }

  var shown_positions = to_values(start.positions, start.grid.position_unit)
  confine_from_grid(edit shown_positions, rounded_ranges)
  IntMotion {
    state: start,
    direction,
    laps: List.filled(rounded_ranges.size, 0),
    rounded_ranges,
    shown_positions,
    slow: ForceCache(size),
    fast: ForceCache(size),
  }
}

// Whether a coordinate is where it started, and not because it has gone all the way round.
pub fn IntMotion.is_unmoved(self, at: Int, start: IntState) -> Bool {
  @state.positions[at] == start.positions[at] and (at >= @laps.size or @laps[at] == 0)
}

pub IntMotion is Motion {
  Snapshot = IntState

  fn snapshot(self) -> IntState { @state }
  fn shown(self) -> State { as_shown(@state, @rounded_ranges) }
  fn strays(self) -> List<Stray> { strays_of(@state, @rounded_ranges) }
  fn float_ranges(self) -> FloatRanges { as_floats(@rounded_ranges) }
  fn energy(self, system: System) -> F64 { system.energy(as_shown(@state, @rounded_ranges)) }

  spec fn is_after(self, plan: Plan, start: IntMotion, steps: Int) -> Bool {
    if start.is_ready_for(plan) {
      @is_ready_for(plan)
        and @direction == start.direction
        and identical(@rounded_ranges, start.rounded_ranges)
        and identical(@state.grid, start.state.grid)
        and identical(
          after_steps(plan, @rounded_ranges, start.state, steps, @direction),
          some(@state),
        )
    }
  }

  spec fn may_break_within(self, plan: Plan, steps: Int) -> Bool {
    if @is_ready_for(plan) {
      after_steps(plan, @rounded_ranges, @state, steps, @direction) is none
    }
  }

  spec fn has_in_range(self, snapshot: IntState) -> Bool {
    are_in_range(snapshot.positions, @rounded_ranges)
  }

  spec fn has_ranges_of(self, other: IntMotion) -> Bool {
    identical(@rounded_ranges, other.rounded_ranges)
  }

  fn step(edit self, plan: Plan) fails Cause {
    spec exact =
      after_updates(plan, old @rounded_ranges, old @state, plan.updates.size, old @direction)

    claim @direction == old @direction
    claim if succeeds and @has_in_range(old @state) { @has_in_range(@state) }
    claim if (old self).is_ready_for(plan) {
      if succeeds { @is_ready_for(plan) and identical(exact, some(@state)) } else { exact is none }
    }

    for done in 0..plan.updates.size {
      invariant @direction == old @direction
      invariant if @has_in_range(old @state) { @has_in_range(@state) }
      invariant if (old self).is_ready_for(plan) {
        @is_ready_for(plan)
          and identical(
            after_updates(plan, @rounded_ranges, old @state, done, @direction),
            some(@state),
          )
      }

      proof updates_stay_failed(
        plan,
        @rounded_ranges,
        old @state,
        done + 1,
        plan.updates.size,
        @direction,
      )
      at = if @direction is :forward { done } else { plan.updates.size - 1 - done }
      @apply(plan, plan.updates[at])
    }
  }
}

// What an update that has just been made would have added to a momentum, if it weren't rounded.
pub fn IntMotion.unrounded_kick(self, update: Update, at: Int) -> F64 {
  match update {
    :drift(_) => 0.0
    :slow_kick(time) => @slow.forces[at] * (time / @state.grid.momentum_unit)
    :fast_kick(time) => @fast.forces[at] * (time / @state.grid.momentum_unit)
  }
}

pub fn IntMotion.apply(edit self, plan: Plan, update: Update) fails Cause {
  spec exact = after_update(plan, old @rounded_ranges, old @state, update, old @direction)

  claim @direction == old @direction
  claim if succeeds and @has_in_range(old @state) { @has_in_range(@state) }
  claim if (old self).is_ready_for(plan) {
    if succeeds { @is_ready_for(plan) and identical(exact, some(@state)) } else { exact is none }
  }

  grid = @state.grid
  match update {
    :drift(time) => {
      scale = time * (grid.momentum_unit / grid.position_unit)
      drift(
        edit @state.positions,
        edit @laps,
        @state.momenta,
        plan.masses,
        @rounded_ranges,
        scale,
        @direction,
      )
      for at, count in @state.positions { @shown_positions[at] = F64(count) * grid.position_unit }
      confine_from_grid(edit @shown_positions, @rounded_ranges)
      @slow.expire()
      @fast.expire()
    }
    :slow_kick(time) => {
      @slow.refresh(plan.slow, @shown_positions)
      kick(edit @state.momenta, @slow.forces, time / grid.momentum_unit, @direction)
    }
    :fast_kick(time) => {
      @fast.refresh(plan.fast, @shown_positions)
      kick(edit @state.momenta, @fast.forces, time / grid.momentum_unit, @direction)
    }
  }
}

fn drift(
  edit positions: [Int],
  edit laps: [i128],
  momenta: [Int],
  masses: [F64],
  rounded_ranges: [IntInterval?],
  scale: F64,
  direction: Direction,
) fails Cause {
  require momenta.size == positions.size, masses.size == positions.size
  require rounded_ranges.size <= positions.size, laps.size == rounded_ranges.size
  spec amounts = drift_amounts(momenta, masses, scale)

  claim if are_in_range(old positions, rounded_ranges) {
    succeeds == all_shifts_fit(old positions, amounts, rounded_ranges, direction)
  }

  claim if succeeds {
    positions == all_shifted(old positions, amounts, rounded_ranges, direction)
  }

  claim if succeeds { are_in_range(positions, rounded_ranges) }

  for at, slot in rounded_ranges {
    amount = F64(momenta[at]) * (scale / masses[at])
    positions[at] = if slot is some(range) {
      shifted_within(range, positions[at], edit laps[at], amount, direction)
    } else {
      shifted(positions[at], amount, direction)
    }
  }

  for at in rounded_ranges.size..positions.size {
    positions[at] = shifted(positions[at], F64(momenta[at]) * (scale / masses[at]), direction)
  }
}

fn kick(edit momenta: [Int], forces: [F64], scale: F64, direction: Direction) fails Cause {
  require forces.size == momenta.size
  spec amounts = kick_amounts(forces, scale)

  claim succeeds == all_shifts_fit(old momenta, amounts, [], direction)
  claim if succeeds { momenta == all_shifted(old momenta, amounts, [], direction) }

  for at in 0..momenta.size {
    momenta[at] = shifted(momenta[at], forces[at] * scale, direction)
  }
}

// Rounds an amount, and adds it going forward or subtracts it going backward.
fn shifted(count: Int, amount: F64, direction: Direction) -> Int fails Cause {
  claim succeeds == shift_fits(count, amount, direction)
  claim if succeeds { result == exactly_shifted(count, amount, direction) }

  change = rounded(amount)
  moved = if direction is :forward { count.checked_add(change) } else { count.checked_sub(change) }
  moved else fail :overflow
}

// The same in a range, where only the change has to fit in 64 bits.
fn shifted_within(
  range: IntInterval,
  count: Int,
  edit laps: i128,
  amount: F64,
  direction: Direction,
) -> Int fails Cause {
  claim succeeds == (nearest_int(amount) is not none)
  claim if succeeds {
    result == range.place_of(exactly_shifted(count, amount, direction))
  }

  change = i128(rounded(amount))
  moved = if direction is :forward { count + change } else { count - change }
  if range.has(moved) { return Int(moved) }
  laps += range.laps_to(moved)
  range.brought_in(moved)
}

inline fn rounded(amount: F64) -> Int fails Cause {
  nearest_int(amount) else fail if amount.is_nan() { Cause.not_finite } else { Cause.overflow }
}
