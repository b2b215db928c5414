// Compares runs that have ranges with a slow model, which comes round one length at a time.

import ./events { Event }
import ./grid { Grid, IntState }
import ./int_motion { Direction }
import ./integrator { Integrator }
import ./known_systems { above, distance, spring_energy, spring_force }
import ./mechanics { State, System }
import ./range { Range }
import ./scheme { Scheme }
import ./watch { Watch, WatchedRun }

// The ends and the start are counted in units, so that landing on an end is common.
const unit = 0.125

type Length = Int where 1 <= it <= 40
type Steps = Int where 0 <= it <= 6

// How many quarters of a unit an end is given off the grid.
type Slip = Int where -1 <= it <= 1

// A unit mass on a spring. The spring's force doesn't repeat, so it shows where it was evaluated.
data Body { low: i8, length: Length?, slips: (Slip, Slip), offset: u8, momentum: i8 }

type Bodies = List<Body> where 1 <= it.size <= 4

data Drawn { bodies: Bodies, is_split: Bool, steps: Steps }

fn Body.ends(self, are_rounded: Bool = false) -> (F64, F64)? {
  (high, slip) = (@low + (try @length), if are_rounded { 0.0 } else { 0.25 })
  ((F64(@low) + slip * F64(@slips.0)) * unit, (F64(high) + slip * F64(@slips.1)) * unit)
}

fn Body.has(self, position: F64) -> Bool {
  (low, high) = @ends() else return true
  low <= position < high
}

fn Body.seen(self, position: F64) -> F64 {
  (low, high) = @ends() else return position
  position.clamp(low, high.nextafter(low))
}

fn Body.come_round(self, edit position: F64, at_rounded_ends: Bool) {
  (low, high) = @ends(at_rounded_ends) else return
  while position >= high { position -= high - low }
  while position < low { position += high - low }
}

fn insist_in_range(positions: [F64], bodies: [Body]) {
  for at, body in bodies {
    if not body.has(positions[at]) { panic("coordinate {at} is out of range, at {positions[at]}") }
  }
}

fn checked_force(positions: [F64], edit forces: [F64], bodies: Bodies) {
  insist_in_range(positions, bodies)
  spring_force(positions, edit forces, 1.0)
}

fn checked_energy(positions: [F64], bodies: Bodies) -> F64 {
  insist_in_range(positions, bodies)
  spring_energy(positions, 1.0)
}

fn checked_number(state: State, bodies: Bodies) -> F64 {
  insist_in_range(state.positions, bodies)
  above(state, F64(bodies[0].low) * unit + 0.1)
}

fn Drawn.system(self) -> System {
  var ranges = List<Range>()
  for coordinate, body in reverse @bodies {
    if body.ends() is some((low, high)) { ranges.push(Range { coordinate, low, high }) }
  }

  masses = List.filled(@bodies.size, 1.0)
  (potential, force) = (checked_energy(_, @bodies), checked_force(_, _, @bodies))
  if @is_split {
    System.split(masses, potential, force, force, 2, ranges: ranges)
  } else {
    System(masses, potential, force, ranges)
  }
}

fn Drawn.start(self) -> IntState {
  IntState {
    grid: Grid(unit, unit),
    positions: @bodies.map(body => body.low + Int(body.offset) % (body.length else 256)),
    momenta: @bodies.map(body => Int(body.momentum)),
  }
}

// Between an integer run's steps, the ends are rounded but the updates aren't.
type Form = floats | ints | between_ints

// A leapfrog step of one body.
fn Drawn.model_step(self, body: Body, edit x: F64, edit p: F64, step: F64, form: Form) {
  p += amount(-body.seen(x) * step / 2.0, form)
  if @is_split {
    for _ in 0..2 {
      Drawn { ..self, is_split: false }.model_step(body, edit x, edit p, step / 2.0, form)
    }
  } else {
    x += amount(p * step, form)
    body.come_round(edit x, form is not :floats)
  }

  p += amount(-body.seen(x) * step / 2.0, form)
}

fn amount(exact: F64, form: Form) -> F64 {
  if form is :ints { (exact / unit).round() * unit } else { exact }
}

fn Drawn.model_end(self, steps: Size, step: F64, form: Form) -> State {
  var state = @start().to_floats()
  for at, body in @bodies {
    body.come_round(edit state.positions[at], form is not :floats)
    for _ in 0..steps {
      @model_step(body, edit state.positions[at], edit state.momenta[at], step, form)
    }
  }

  state
}

test "a run in floats agrees with the model" (drawn: Drawn) {
  // Each step takes more bits. These many still fit in a float, so nothing is rounded.
  (steps, step) = (min(drawn.steps, if drawn.is_split { 4 } else { 6 }), each(1.0, -1.0))
  integrator = Integrator(drawn.system(), Scheme.leapfrog(), step)
  for sample in integrator.run(drawn.start().to_floats(), steps, 1).samples {
    expect sample.state == drawn.model_end(sample.step, step, :floats)
  }
}

test "a run in integers agrees with the model" (drawn: Drawn, direction: Direction) {
  integrator = Integrator(drawn.system(), Scheme.leapfrog(), 0.5)
  step = if direction is :forward { 0.5 } else { -0.5 }
  for sample in integrator.run_int(drawn.start(), drawn.steps, 1, direction).samples {
    expect sample.state.to_floats() == drawn.model_end(sample.step, step, :ints)
  }
}

test "an integer run's readings agree with the model" (drawn: Drawn, direction: Direction) {
  integrator = Integrator(drawn.system(), Scheme.leapfrog(), 0.5)
  (step, share) = (if direction is :forward { 0.5 } else { -0.5 }, each(0.0, 0.0271, 0.577))
  var expected = drawn.model_end(drawn.steps, step, :ints)
  for at, body in drawn.bodies {
    edit x = expected.positions[at]
    drawn.model_step(body, edit x, edit expected.momenta[at], share * step, :between_ints)
    x = body.seen(x)
  }

  watch = Watch { times: [(F64(drawn.steps) + share) * step] }
  readings = watch.run_int(integrator, drawn.start(), drawn.steps + 1, 1, direction).readings
  expect distance(readings[0].state, expected) < 1e-12
}

fn Drawn.watch(self, step_time: F64) -> Watch {
  Watch {
    times: List.filled_by(3 * @steps + 1, thirds => F64(thirds) / 3.0 * step_time),
    events: [Event { number: checked_number(_, @bodies) }],
  }
}

fn Drawn.check_findings<S: Owned>(self, watched: WatchedRun<S>) {
  expect watched.readings.size == 3 * @steps + 1
  for reading in watched.readings { insist_in_range(reading.state.positions, @bodies) }
  for crossing in watched.crossings { insist_in_range(crossing.state.positions, @bodies) }
}

test "a watched run only sees and finds positions in range, and still goes back" (
  drawn: Drawn,
  direction: Direction,
) {
  (integrator, start) = (Integrator(drawn.system(), Scheme.yoshida4(), 0.3), drawn.start())
  floats = drawn.watch(0.3).run(integrator, start.to_floats(), drawn.steps, 1)
  drawn.check_findings(floats)
  expect floats.run == integrator.run(start.to_floats(), drawn.steps, 1)

  watch = drawn.watch(if direction is :forward { 0.3 } else { -0.3 })
  ints = watch.run_int(integrator, start, drawn.steps, 1, direction)
  drawn.check_findings(ints)
  expect ints.run == integrator.run_int(start, drawn.steps, 1, direction)
  expect integrator.advance_int(ints.run.end, drawn.steps, direction.opposite()) == start
}
