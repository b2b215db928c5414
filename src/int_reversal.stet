// Shows that the rules in int_rules.stet can be undone: first an update, then a step, and then any
// number of steps.

part of int_motion

// An update leaves alone the half of the state that its amounts come from.
proof fn update_is_undone(
  plan: Plan,
  rounded_ranges: [IntInterval?],
  start: IntState,
  update: Update,
  direction: Direction,
) {
  claim if after_update(plan, rounded_ranges, start, update, direction) is some(end) {
    identical(after_update(plan, rounded_ranges, end, update, direction.opposite()), some(start))
  }

  if update is :drift(time)
      and plan.masses.size == start.momenta.size
      and start.positions.size == start.momenta.size {
    scale = time * (start.grid.momentum_unit / start.grid.position_unit)
    amounts = drift_amounts(start.momenta, plan.masses, scale)
    prove every at in 0..amounts.size {
      is_undone(range_at(rounded_ranges, at), start.positions[at], amounts[at], direction)
    } by {
      shift_is_undone(range_at(rounded_ranges, at), start.positions[at], amounts[at], direction)
    }
  }
}

spec fn is_undone(slot: IntInterval?, count: Int, amount: F64, direction: Direction) -> Bool {
  end = exactly_shifted_within(slot, count, amount, direction)
  if slot is not none and shift_fits_within(slot, count, amount, direction) {
    exactly_shifted_within(slot, end, amount, direction.opposite()) == count
  }
}

proof fn shift_is_undone(slot: IntInterval?, count: Int, amount: F64, direction: Direction) {
  claim is_undone(slot, count, amount, direction)

  if slot is some(range) {
    range.comes_back(count, exactly_shifted(count, amount, direction) - count)
  }
}

// Going back through a step passes through the same states as going out did.
proof fn updates_are_undone(
  plan: Plan,
  rounded_ranges: [IntInterval?],
  start: IntState,
  undone: Int,
  direction: Direction,
) {
  require 0 <= undone <= plan.updates.size
  claim if after_updates(plan, rounded_ranges, start, plan.updates.size, direction) is some(end) {
    identical(
      after_updates(plan, rounded_ranges, end, undone, direction.opposite()),
      after_updates(plan, rounded_ranges, start, plan.updates.size - undone, direction),
    )
  }

  if undone == 0 { return }
  left = plan.updates.size - undone
  updates_are_undone(plan, rounded_ranges, start, undone - 1, direction)
  updates_stay_failed(plan, rounded_ranges, start, left, plan.updates.size, direction)
  updates_stay_failed(plan, rounded_ranges, start, left + 1, plan.updates.size, direction)
  if after_updates(plan, rounded_ranges, start, left, direction) is some(before) {
    at = if direction is :forward { left } else { undone - 1 }
    update_is_undone(plan, rounded_ranges, before, plan.updates[at], direction)
  }
}

// Going back through a run passes through the same states as going out did.
proof fn steps_are_retraced(
  plan: Plan,
  rounded_ranges: [IntInterval?],
  start: IntState,
  steps: Int,
  undone: Int,
  direction: Direction,
) {
  require 0 <= undone <= steps
  claim if after_steps(plan, rounded_ranges, start, steps, direction) is some(end) {
    identical(
      after_steps(plan, rounded_ranges, end, undone, direction.opposite()),
      after_steps(plan, rounded_ranges, start, steps - undone, direction),
    )
  }

  if undone == 0 { return }
  steps_are_retraced(plan, rounded_ranges, start, steps, undone - 1, direction)
  steps_stay_failed(plan, rounded_ranges, start, steps, direction)
  if after_steps(plan, rounded_ranges, start, steps - undone, direction) is some(before) {
    updates_are_undone(plan, rounded_ranges, before, plan.updates.size, direction)
  }
}

pub proof fn steps_are_undone(
  plan: Plan,
  rounded_ranges: [IntInterval?],
  start: IntState,
  steps: Size,
  direction: Direction,
) {
  claim if after_steps(plan, rounded_ranges, start, steps, direction) is some(end) {
    identical(after_steps(plan, rounded_ranges, end, steps, direction.opposite()), some(start))
  }

  steps_are_retraced(plan, rounded_ranges, start, steps, steps, direction)
}
