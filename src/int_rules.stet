// The integer form in exact arithmetic and with no caches.
// int_motion.stet claims to give these results, and to fail just where these are none.

part of int_motion

spec fn exactly_shifted(count: Int, amount: F64, direction: Direction) -> Int {
  change = nearest_int(amount) else return count
  if direction is :forward { count + change } else { count - change }
}

// Both the change and the sum fit in 64 bits.
spec fn shift_fits(count: Int, amount: F64, direction: Direction) -> Bool {
  nearest_int(amount) is not none
    and Int.min_value() <= exactly_shifted(count, amount, direction) <= Int.max_value()
}

// In a range, only the change has to fit.
spec fn shift_fits_within(
  slot: IntInterval?,
  count: Int,
  amount: F64,
  direction: Direction,
) -> Bool {
  range = slot else return shift_fits(count, amount, direction)
  range.low <= count < range.high and nearest_int(amount) is not none
}

spec fn exactly_shifted_within(
  slot: IntInterval?,
  count: Int,
  amount: F64,
  direction: Direction,
) -> Int {
  moved = exactly_shifted(count, amount, direction)
  if slot is some(range) { range.place_of(moved) } else { moved }
}

spec fn all_shifts_fit(
  counts: [Int],
  amounts: [F64],
  rounded_ranges: [IntInterval?],
  direction: Direction,
) -> Bool {
  amounts.size == counts.size and every at in 0..counts.size {
    shift_fits_within(range_at(rounded_ranges, at), counts[at], amounts[at], direction)
  }
}

spec fn all_shifted(
  counts: [Int],
  amounts: [F64],
  rounded_ranges: [IntInterval?],
  direction: Direction,
) -> [Int] {
  require amounts.size == counts.size
  claim result.size == counts.size
  claim every at in 0..counts.size {
    result[at]
      == exactly_shifted_within(range_at(rounded_ranges, at), counts[at], amounts[at], direction)
  }

  range_list(0, counts.size).map(
    at => exactly_shifted_within(range_at(rounded_ranges, at), counts[at], amounts[at], direction)
  )
}

spec fn drift_amounts(momenta: [Int], masses: [F64], scale: F64) -> [F64] {
  require masses.size == momenta.size

  range_list(0, momenta.size).map(at => F64(momenta[at]) * (scale / masses[at]))
}

spec fn kick_amounts(forces: [F64], scale: F64) -> [F64] { forces.map(force => force * scale) }

spec fn after_drift(
  state: IntState,
  rounded_ranges: [IntInterval?],
  masses: [F64],
  time: F64,
  direction: Direction,
) -> IntState? {
  if masses.size != state.momenta.size { return none }
  scale = time * (state.grid.momentum_unit / state.grid.position_unit)
  amounts = drift_amounts(state.momenta, masses, scale)
  if not all_shifts_fit(state.positions, amounts, rounded_ranges, direction) { return none }
  IntState { ..state, positions: all_shifted(state.positions, amounts, rounded_ranges, direction) }
}

spec fn after_kick(
  state: IntState,
  rounded_ranges: [IntInterval?],
  force: Force,
  time: F64,
  direction: Direction,
) -> IntState? {
  forces = try answer_of(force, shown_positions_of(state, rounded_ranges))
  amounts = kick_amounts(forces, time / state.grid.momentum_unit)
  if not all_shifts_fit(state.momenta, amounts, [], direction) { return none }
  IntState { ..state, momenta: all_shifted(state.momenta, amounts, [], direction) }
}

spec fn after_update(
  plan: Plan,
  rounded_ranges: [IntInterval?],
  state: IntState,
  update: Update,
  direction: Direction,
) -> IntState? {
  match update {
    :drift(time) => after_drift(state, rounded_ranges, plan.masses, time, direction)
    :slow_kick(time) => after_kick(state, rounded_ranges, plan.slow, time, direction)
    :fast_kick(time) => after_kick(state, rounded_ranges, plan.fast, time, direction)
  }
}

// The state after a step's first `done` updates. A backward step starts from the last update.
pub spec fn after_updates(
  plan: Plan,
  rounded_ranges: [IntInterval?],
  state: IntState,
  done: Int,
  direction: Direction,
) -> IntState? {
  require 0 <= done <= plan.updates.size

  if done == 0 { return state }
  before = try after_updates(plan, rounded_ranges, state, done - 1, direction)
  at = if direction is :forward { done - 1 } else { plan.updates.size - done }
  after_update(plan, rounded_ranges, before, plan.updates[at], direction)
}

pub spec fn after_steps(
  plan: Plan,
  rounded_ranges: [IntInterval?],
  state: IntState,
  steps: Int,
  direction: Direction,
) -> IntState? {
  if steps <= 0 { return state }
  before = try after_steps(plan, rounded_ranges, state, steps - 1, direction)
  after_updates(plan, rounded_ranges, before, plan.updates.size, direction)
}

pub spec fn can_start(system: System, state: IntState) -> Bool {
  state.positions.size == system.masses.size
    and state.momenta.size == system.masses.size
    and on_grid(system.given_ranges, state.grid) returns rounded_ranges
    and are_in_range(state.positions, rounded_ranges)
}

spec fn IntMotion.is_fresh(self) -> Bool {
  identical(@shown_positions, shown_positions_of(@state, @rounded_ranges))
    and identical(@slow, ForceCache(@state.positions.size))
    and identical(@fast, ForceCache(@state.positions.size))
}

// The state suits the plan, and nothing that's kept beside it is out of date.
pub spec fn IntMotion.is_ready_for(self, plan: Plan) -> Bool {
  @state.positions.size == plan.masses.size
    and @state.momenta.size == plan.masses.size
    and are_in_range(@state.positions, @rounded_ranges)
    and identical(@shown_positions, shown_positions_of(@state, @rounded_ranges))
    and @slow.is_for(plan.slow, @shown_positions)
    and @fast.is_for(plan.fast, @shown_positions)
}

proof fn updates_stay_failed(
  plan: Plan,
  rounded_ranges: [IntInterval?],
  state: IntState,
  done: Int,
  later: Int,
  direction: Direction,
) {
  require 0 <= done <= later <= plan.updates.size
  claim if after_updates(plan, rounded_ranges, state, done, direction) is none {
    after_updates(plan, rounded_ranges, state, later, direction) is none
  }

  if later > done {
    updates_stay_failed(plan, rounded_ranges, state, done, later - 1, direction)
  }
}

pub proof fn steps_stay_failed(
  plan: Plan,
  rounded_ranges: [IntInterval?],
  state: IntState,
  steps: Int,
  direction: Direction,
) {
  claim every earlier in 0..=steps {
    if after_steps(plan, rounded_ranges, state, earlier, direction) is none {
      after_steps(plan, rounded_ranges, state, steps, direction) is none
    }
  }

  if steps > 0 {
    steps_stay_failed(plan, rounded_ranges, state, steps - 1, direction)
  }
}
