// Shows that the rules in int_rules.stet can be undone: first an update, then a step, and then any
// number of steps.

part of int_motion

// An update leaves alone the half of the state that its amounts come from.
proof fn update_is_undone(plan: Plan, start: IntState, update: Update, direction: Direction) {
  claim if after_update(plan, start, update, direction) is some(end) {
    identical(after_update(plan, end, update, direction.opposite()), some(start))
  }
}

// Going back through a step passes through the same states as going out did.
proof fn updates_are_undone(plan: Plan, start: IntState, undone: Int, direction: Direction) {
  require 0 <= undone <= plan.updates.size
  claim if after_updates(plan, start, plan.updates.size, direction) is some(end) {
    identical(
      after_updates(plan, end, undone, direction.opposite()),
      after_updates(plan, start, plan.updates.size - undone, direction),
    )
  }

  if undone == 0 { return }
  left = plan.updates.size - undone
  updates_are_undone(plan, start, undone - 1, direction)
  updates_stay_failed(plan, start, left, plan.updates.size, direction)
  updates_stay_failed(plan, start, left + 1, plan.updates.size, direction)
  if after_updates(plan, start, left, direction) is some(before) {
    at = if direction is :forward { left } else { undone - 1 }
    update_is_undone(plan, before, plan.updates[at], direction)
  }
}

// Going back through a run passes through the same states as going out did.
proof fn steps_are_retraced(
  plan: Plan,
  start: IntState,
  steps: Int,
  undone: Int,
  direction: Direction,
) {
  require 0 <= undone <= steps
  claim if after_steps(plan, start, steps, direction) is some(end) {
    identical(
      after_steps(plan, end, undone, direction.opposite()),
      after_steps(plan, start, steps - undone, direction),
    )
  }

  if undone == 0 { return }
  steps_are_retraced(plan, start, steps, undone - 1, direction)
  steps_stay_failed(plan, start, steps, direction)
  if after_steps(plan, start, steps - undone, direction) is some(before) {
    updates_are_undone(plan, before, plan.updates.size, direction)
  }
}

pub proof fn steps_are_undone(plan: Plan, start: IntState, steps: Size, direction: Direction) {
  claim if after_steps(plan, start, steps, direction) is some(end) {
    identical(after_steps(plan, end, steps, direction.opposite()), some(start))
  }

  steps_are_retraced(plan, start, steps, steps, direction)
}
