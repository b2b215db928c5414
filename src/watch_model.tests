// Compares watched runs with a slow model, which reads its findings off an unwatched run that
// samples every step.

import ./events { Crossing, Event, Sense }
import ./grid { Grid }
import ./int_motion { Direction }
import ./integrator { Integrator, Sample }
import ./known_systems { above, distance, dropped_weight, momentum_of, point, springs, two_springs }
import ./mechanics { State, System }
import ./scheme { Scheme }
import ./timetable { Reading }
import ./watch { Ending, Watch, WatchedRun }

type Body = spring | weight | split_spring
type Few = Int where 1 <= it <= 4
type Eighths = Int where -9 <= it <= 9
type Steps = Int where 0 <= it <= 40

// Round levels and steps make numbers land on zero, and crossings tie.
data DrawnEvent { level: Eighths?, counts: Sense, stop_at: Few? }

data Drawn {
  body: Body,
  is_fourth_order: Bool,
  step_eighths: Few,
  is_step_negative: Bool,
  steps: Steps,
  sample_every: Few,
  // Each is a number of thirds of a step.
  times: List<u8>,
  events: List<DrawnEvent>,
  limit_digits: Few?,
}

fn Drawn.system(self) -> System {
  match @body {
    :spring => springs([1.0], 1.0)
    :weight => dropped_weight()
    :split_spring => two_springs(20)
  }
}

fn Drawn.integrator(self, step: F64) -> Integrator {
  Integrator(@system(), if @is_fourth_order { Scheme.suzuki4() } else { Scheme.leapfrog() }, step)
}

fn Drawn.step(self) -> F64 {
  F64(@step_eighths) / if @is_step_negative { -8.0 } else { 8.0 }
}

fn Drawn.watch(self, step_time: F64) -> Watch {
  Watch {
    times: @times.map(thirds => F64(Int(thirds) % (3 * @steps + 1)) / 3.0 * step_time),
    events: @events.map(event => event.made()),
    energy_limit: @limit_digits.map(digits => :absolute(F64(0.1).powi(digits))),
  }
}

fn DrawnEvent.made(self) -> Event {
  level = @level else return Event { number: momentum_of, counts: @counts, stop_at: @stop_at }
  Event { number: above(_, F64(level) / 8.0), counts: @counts, stop_at: @stop_at }
}

// The step, the event and whether it rose, for each counted crossing along a path.
fn counted_along(path: [Sample<State>], events: [Event]) -> List<(Size, Size, Bool)> {
  var counted = List<(Size, Size, Bool)>()
  for step in 1..path.size {
    (from, to) = (path[step - 1], path[step])
    for at, event in events {
      (first, last) = (event.number(from.state), event.number(to.state))
      if first == 0.0 or first.sign() == last.sign() { continue }
      rose = (last - first) / (to.time - from.time) > 0.0
      if event.counts != if rose { Sense.falling } else { Sense.rising } {
        counted.push((step, at, rose))
      }
    }
  }

  counted
}

// Why a run would end after this path, given the order in which its crossings are listed.
fn ending_after(path: [Sample<State>], watch: Watch, listed: [Crossing]) -> Ending {
  last = path[path.size - 1]
  if watch.energy_limit is some(:absolute(limit)) and (last.energy - path[0].energy).abs() > limit {
    return :energy_limit
  }

  for at, crossing in listed {
    nth = listed[..=at].count(other => other.event == crossing.event)
    if crossing.step == last.step and watch.events[crossing.event].stop_at == nth {
      return :event(crossing.event)
    }
  }

  :took_all_steps
}

fn Drawn.state_at(self, path: [Sample<State>], time: F64) -> State {
  from = path.last_where(sample => sample.time.abs() <= time.abs()) else panic("it starts at 0")
  if from.time == time { from.state } else { @integrator(time - from.time).advance(from.state, 1) }
}

// The path is every step of an unwatched run of as many steps as the watched one took.
fn Drawn.check<S: Owned>(self, watch: Watch, watched: WatchedRun<S>, path: [Sample<State>]) {
  listed = watched.crossings
  expect listed.map(crossing => (crossing.step, crossing.event, crossing.rose)).sorted()
    == counted_along(path, watch.events)
  order = listed.map(crossing => (crossing.step, crossing.time.abs(), crossing.event))
  expect order == order.sorted_by(key => key)

  for size in 1..path.size {
    expect ending_after(path[..size], watch, listed) == :took_all_steps
  }

  expect watched.ending == ending_after(path, watch, listed)
  expect watched.steps == @steps or watched.ending != :took_all_steps

  covered = watch.times.filter(time => time.abs() <= path[watched.steps].time.abs())
  expect watched.readings == covered.map(time => Reading { time, state: @state_at(path, time) })

  for crossing in listed {
    (from, to) = (path[crossing.step - 1], path[crossing.step])
    expect from.time.abs() < crossing.time.abs() <= to.time.abs()
    expect distance(crossing.state, @state_at(path, crossing.time)) < 1e-9

    // It's on the far side, and just before it is the near side. These steps are multiples of 1/8,
    // so the times aren't rounded.
    event = watch.events[crossing.event]
    near_side = event.number(from.state).sign()
    earlier = crossing.time - (to.time - from.time) * F64(1).ldexp(-40)
    expect event.number(crossing.state).sign() != near_side
    expect event.number(@state_at(path, earlier)).sign() == near_side
  }
}

test "a watched run in floats agrees with the model" (drawn: Drawn) {
  (integrator, start) = (drawn.integrator(drawn.step()), point(1.0, 0.0))
  watch = drawn.watch(drawn.step())
  watched = watch.run(integrator, start, drawn.steps, drawn.sample_every)
  expect watched.run == integrator.run(start, watched.steps, drawn.sample_every)
  drawn.check(watch, watched, integrator.run(start, watched.steps, 1).samples)
}

test "a watched run in integers agrees with the model" (drawn: Drawn, direction: Direction) {
  unit = each(1e-12, 0.125)
  (integrator, start) = (drawn.integrator(drawn.step()), Grid(unit, unit).snap(point(1.0, 0.0)))
  watch = drawn.watch(if direction is :forward { drawn.step() } else { -drawn.step() })
  watched = watch.run_int(integrator, start, drawn.steps, drawn.sample_every, direction)
  expect watched.run == integrator.run_int(start, watched.steps, drawn.sample_every, direction)
  expect integrator.advance_int(watched.run.end, watched.steps, direction.opposite()) == start

  path = integrator.run_int(start, watched.steps, 1, direction).samples.map(sample => Sample {
    step: sample.step,
    time: sample.time,
    state: sample.state.to_floats(),
    energy: sample.energy,
  })

  drawn.check(watch, watched, path)
}
