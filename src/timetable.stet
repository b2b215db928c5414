// Collects the states at the times that the caller chose.

import ./errors { Breakdown, InputError }
import ./integrator { Integrator }
import ./mechanics { State }
import ./range { Interval, are_within }
import ./stride { Stride }

pub data Reading { time: F64, state: State }

pub spec fn Reading.is_finite(self) -> Bool { @time.is_finite() and @state.is_finite() }

// A time, its place in the caller's list, and the step that covers it.
data Request { time: F64, place: Size, step: Size }

pub type Timetable {
  // The last of these is the next that's due.
  waiting: List<Request>,
  // Each is at its time's place in the caller's list.
  readings: List<Reading?>,
}
  claim every request in @waiting { request.time.is_finite() }
  claim every slot in @readings {
    if slot is some(reading) { reading.is_finite() }
  }

pub fn Timetable.new(times: [F64], integrator: Integrator, step_time: F64, steps: Size) -> Timetable
    fails InputError {
  claim if succeeds {
    every slot in result.readings { slot is none }
  }

  var waiting = List<Request>()
  for place, time in times {
    step = covering_step(time, integrator, step_time) else fail :bad_time(place)
    if step > steps { fail :bad_time(place) }
    waiting.push(Request { time, place, step })
  }

  waiting.sort_by_int(request => -request.step)
  Timetable { waiting, readings: List.filled(times.size, none) }
}

// How many steps it takes to cover a time, or none if no run with this step could.
fn covering_step(time: F64, integrator: Integrator, step_time: F64) -> Size? {
  if time == 0.0 { return 0 }
  if (time > 0.0) != (step_time > 0.0) { return none }
  integrator.steps_to_cover(time.abs()) catch _ { return none }
}

// Reads the state at each time that's due by the end of this step.
pub fn Timetable.observe(edit self, integrator: Integrator, stride: Stride) fails Breakdown {
  spec were_in_range = (old self).is_within(integrator.system.given_ranges)

  claim if were_in_range { @is_within(integrator.system.given_ranges) }

  while @waiting.last() is some(Request { time, place, step }) and step <= stride.step {
    invariant if were_in_range { @is_within(integrator.system.given_ranges) }

    @readings[place] = Reading { time, state: stride.state_at(integrator, time) }
    _ = @waiting.pop()
  }
}

// The readings in the caller's order, without the times that the run never covered.
pub fn Timetable.finish(take self) -> List<Reading> {
  claim every reading in result { reading.is_finite() }
  claim every reading in result {
    any slot in old @readings { identical(slot, some(reading)) }
  }

  var readings = List<Reading>()
  for slot in take @readings {
    if take slot is some(reading) { readings.push(reading) }
  }

  readings
}

pub spec fn Timetable.is_within(self, given_ranges: [Interval?]) -> Bool {
  every slot in @readings {
    if slot is some(reading) { are_within(reading.state.positions, given_ranges) }
  }
}
