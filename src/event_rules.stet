// What it means to report the right crossings. events.stet and watch.stet make their claims in
// these terms.

part of events

// Whether this event counts a crossing in a step that takes its number from `before` to `after`.
pub spec fn Event.is_counted(self, before: F64, after: F64, step_time: F64) -> Bool {
  (goes_up, goes_down) = (before < 0.0 and after >= 0.0, before > 0.0 and after <= 0.0)
  (rises, falls) = if step_time > 0.0 { (goes_up, goes_down) } else { (goes_down, goes_up) }
  match @counts {
    :rising => rises
    :falling => falls
    :both => rises or falls
  }
}

pub spec fn are_all_within(crossings: [Crossing], given_ranges: [Interval?]) -> Bool {
  every crossing in crossings { are_within(crossing.state.positions, given_ranges) }
}

pub spec fn times_listed(crossings: [Crossing], step: Int, event: Int) -> Int {
  crossings.count(crossing => crossing.step == step and crossing.event == event)
}

// How many crossings this stride adds for a step and an event, which is 1 or 0.
pub spec fn times_counted(events: [Event], stride: Stride, step: Int, event: Int) -> Int {
  is_counted = has_counted(events, event, stride.before.shown, stride.after.shown, stride.step_time)
  if step == stride.step and is_counted { 1 } else { 0 }
}

// The lookout holds each event's number in this state.
pub spec fn Lookout.is_at(self, state: State) -> Bool {
  @numbers.size == @events.size
    and every at in 0..@events.size { identical(@events[at].number_in(state), some(@numbers[at])) }
}

// Whether there's such an event, and it counts a crossing in a step between these states.
pub spec fn has_counted(events: [Event], at: Int, from: State, to: State, step_time: F64) -> Bool {
  0 <= at < events.size
    and events[at].number_in(from) is some(before)
    and events[at].number_in(to) is some(after)
    and events[at].is_counted(before, after, step_time)
}

// None if the caller's function panics or never returns.
spec fn Event.number_in(self, state: State) -> F64? {
  if @call_number(state) returns _ { @call_number(state) } else { none }
}

fn Event.call_number(self, state: State) -> F64 { @number(state) }
