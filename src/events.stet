// Finds where the caller's functions of the state cross zero.

part event_rules

import ./errors { Breakdown }
import ./integrator { Integrator }
import ./mechanics { Count, State }
import ./range { Interval, are_within }
import ./stride { Stride }

// How many times a step is halved to locate a crossing. 2^-40 is just under 1e-12.
const halvings = 40

// Which crossings count. Rising means as time increases, also in a run into the past.
pub type Sense = rising | falling | both

table Sense.includes(self, rose: Bool) -> Bool {
  :rising  | true  => true
  :falling | false => true
  :both    | _     => true
  _        | _     => false
}

// A step has a crossing if the number is nonzero at its start, and zero or of the other sign at its
// end. So two crossings within one step can both be missed.
pub data Event {
  number: fn(state: State) -> F64,
  counts: Sense = :both,
  // Stops the run at this counted crossing, where 1 is the first.
  stop_at: Count? = none,
}

// `event` is a place in the caller's list, from 0. In `state`, the number is zero or has its new
// sign.
pub data Crossing { event: Size, rose: Bool, step: Size, time: F64, state: State }

pub spec fn Crossing.is_finite(self) -> Bool { @time.is_finite() and @state.is_finite() }

// A crossing, and the share of its step that comes before it. Late in a long run, that still tells
// apart crossings whose times round to the same float.
data Located { share: F64, crossing: Crossing }

pub type Lookout {
  pub readonly events: List<Event>,
  // Each event's number after the latest step.
  numbers: List<F64>,
  // How many crossings each event has counted.
  tallies: List<Size>,
  pub readonly crossings: List<Crossing> = [],
  // The event of the first listed crossing that stops the run.
  pub readonly stopped_by: Size? = none,
}

pub fn Lookout.new(events: [Event], start: State) -> Lookout fails Breakdown {
  claim if succeeds {
    identical(result.events, events) and result.is_at(start) and result.crossings.is_empty()
  }

  numbers = events.map(event => event.measure(start, 0))
  Lookout { events, numbers, tallies: List.filled(events.size, 0) }
}

// Lists the counted crossings of the step that was just taken.
pub fn Lookout.observe(edit self, integrator: Integrator, stride: Stride) fails Breakdown {
  spec were_finite = every crossing in old @crossings { crossing.is_finite() }

  claim if were_finite and stride.end_time.is_finite() {
    every crossing in @crossings { crossing.is_finite() }
  }

  claim if succeeds and (old self).is_at(stride.before.shown) {
    @is_at(stride.after.shown) and every step: Int, at: Int {
      times_listed(@crossings, step, at) - times_listed(old @crossings, step, at)
        == times_counted(@events, stride, step, at)
    }
  }

  claim if are_all_within(old @crossings, integrator.system.given_ranges) {
    are_all_within(@crossings, integrator.system.given_ranges)
  }

  found = @find(integrator, stride)
  for crossing in found {
    at = crossing.event
    @tallies[at] += 1
    if @stopped_by is none and @events[at].stop_at == @tallies[at] { @stopped_by = at }
    @crossings.push(crossing)
  }
}

// Returns this step's counted crossings, in the order that the run meets them.
fn Lookout.find(edit self, integrator: Integrator, stride: Stride) -> List<Crossing>
    fails Breakdown {
  claim if succeeds and stride.end_time.is_finite() {
    every crossing in result { crossing.is_finite() }
  }

  claim if succeeds and (old self).is_at(stride.before.shown) {
    @is_at(stride.after.shown) and every step: Int, at: Int {
      times_listed(result, step, at) == times_counted(@events, stride, step, at)
    }
  }

  claim if succeeds { are_all_within(result, integrator.system.given_ranges) }

  var found = List<Located>()
  for at, event in @events {
    after = event.measure(stride.after.shown, stride.step)
    before = replace(edit @numbers[at], after)
    rose = (before < 0.0) == (stride.step_time > 0.0)
    if has_crossed(before, after) and event.counts.includes(rose) {
      (share, state) = event.locate(before, integrator, stride)
      crossing = Crossing { event: at, rose, step: stride.step, time: stride.time_at(share), state }
      found.push(Located { share, crossing })
    }
  }

  found.sort_by(located => located.share)

  // This step keeps the claim about ranges out of the longer search.
  prove every located in found {
    are_within(located.crossing.state.positions, integrator.system.given_ranges)
  }

  found.map(located => located.crossing)
}

// The signs are compared, since the product of two small numbers can round to 0.
fn has_crossed(before: F64, after: F64) -> Bool {
  (before < 0.0 and after >= 0.0) or (before > 0.0 and after <= 0.0)
}

// Returns the share of the step that it takes to cross, and the state there.
//
// Bisection looks only at signs, so it copes with a number that jumps or rests on zero, and events
// that cross together get just the same share.
fn Event.locate(self, before: F64, integrator: Integrator, stride: Stride) -> (F64, State)
    fails Breakdown {
  claim if succeeds { result.1.is_finite() }
  claim if succeeds {
    are_within(result.1.positions, integrator.system.given_ranges)
  }

  var near = 0.0, far = 1.0, far_state = stride.state_at(integrator, stride.end_time)
  for _ in 0..halvings {
    middle = (near + far) / 2.0
    state = stride.state_into(integrator, middle * stride.step_time)
    if has_crossed(before, @measure(state, stride.step)) {
      (far, far_state) = (middle, state)
    } else {
      near = middle
    }
  }

  (far, far_state)
}

fn Event.measure(self, state: State, step: Size) -> F64 fails Breakdown {
  number = @number(state)
  if not number.is_finite() { fail Breakdown { step, cause: :not_finite } }
  number
}
