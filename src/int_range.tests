import math { pi }
import ./errors { Breakdown }
import ./events { Event }
import ./grid { IntState }
import ./int_motion { Direction }
import ./integrator { Integrator }
import ./known_systems {
  above, coasting_within, counted, distance, fussy_body, insist_within, pendulum, point,
  spring_energy, springs,
}
import ./mechanics { System }
import ./range { Range }
import ./scheme { Scheme }
import ./search { Search }
import ./watch { Watch }

test "a free body comes round at the rounded ends, in either direction" {
  (position, direction, path) = each<(Int, Direction, List<Int>)>(
    (18, :forward, [1, 4, 7]),
    (2, :backward, [19, 16, 13]),
    (17, :forward, [0]),
    (3, :backward, [0]),
  )

  run = coasting_within(0.2, 9.8).run_int(counted(position, 3, 0.5), path.size, 1, direction)
  expect run.samples[1..].map(sample => sample.state) == path.map(x => counted(x, 3, 0.5))
}

test "a move can be any number of lengths, so long as it fits in 64 bits" {
  start = counted(0, 1 << 62)
  expect coasting_within(0.0, 10.0).advance_int(start, 1) == counted(4, 1 << 62)
  expect coasting_within(0.0, 10.0, 4.0).advance_int(start, 1) fails Breakdown {
    step: 1,
    cause: :overflow,
  }
}

test "neither a range's length, nor a position before it comes round, has to fit in 64 bits" {
  edge = F64(1).ldexp(63)
  (widest, last) = (coasting_within(-edge, edge - 1024.0), Int.max_value() - 1024)
  (before, after) = (counted(last, 4096), counted(Int.min_value() + 4095, 4096))
  expect widest.advance_int(before, 1) == after
  expect widest.advance_int(after, 1, :backward) == before

  // 2^63 is 8 more than a multiple of 10.
  expect coasting_within(0.0, 10.0).advance_int(counted(0, Int.min_value()), 1, :backward).positions
    == [8]
}

test "a coordinate without a range still overflows, beside one that has a range" {
  (ranged, free) = each((0, 1), (1, 0))
  system = springs([1.0, 1.0], 0.0, [Range { coordinate: ranged, low: 0.0, high: 10.0 }])
  integrator = Integrator(system, Scheme.leapfrog(), 1.0)
  start = IntState { grid: Grid(1.0, 1.0), positions: [0, 0], momenta: [1 << 62, 1 << 62] }
  end = integrator.advance_int(start, 1)
  expect end.positions[ranged] == 4 and end.positions[free] == 1 << 62
  expect integrator.advance_int(start, 2) fails Breakdown { step: 2, cause: :overflow }
}

test "a pendulum spins for a million steps within its range, and goes back" {
  set_time_limit(120s)
  (integrator, grid) = (Integrator(pendulum(), Scheme.suzuki4(), 0.1), Grid(1e-15, 1e-15))
  start = grid.snap(point(0.0, 3.0))
  run = integrator.run_int(start, 1_000_000, 1000)
  expect distance(run.samples[1].state.to_floats(), point(2.838752694, 2.256324814)) < 1e-8
  expect run.samples.all(sample => -pi <= sample.state.to_floats().positions[0] < pi)
  expect run.energy.largest_error < 1e-5
  expect integrator.advance_int(run.end, 1_000_000, :backward) == start
}

test "on a grid that's finer than floats, the force and the potential never see the high end" {
  (high, unit) = (each(10.0, 64.0, 100.0, 2.0 * pi), each(1e-15, 3e-17))
  integrator = Integrator(fussy_body(0.0, high), Scheme.leapfrog(), 1.0)
  out = integrator.run_int(counted(0, -1, unit), 1, 1)
  expect out.end.positions[0] == Grid(unit, unit).snap(point(high, 0.0)).positions[0] - 1
  expect integrator.run_int(out.end, 1, 1, :backward).end == counted(0, -1, unit)

  watched = Watch { times: [1.0] }.run_int(integrator, counted(0, -1, unit), 1, 1)
  expect high - 1e-13 < watched.readings[0].state.positions[0] < high
}

test "the last integer in a range can convert to a float past its end, but isn't read as one" {
  watched = Watch { times: [1.0] }.run_int(coasting_within(0.0, 12.0), counted(0, -1, 1e-15), 1, 1)
  expect watched.run.end.positions == [11_999_999_999_999_999]
  expect watched.run.end.to_floats().positions == [12.000000000000002]
  expect watched.readings[0].state.positions == [11.999999999999998]
}

fn fussy_above(state: State, level: F64, low: F64, high: F64) -> F64 {
  insist_within(state.positions, low, high)
  above(state, level)
}

test "a shorter step stays in range, though the rounded high end is just past the given one" {
  (body, grid) = (fussy_body(0.0, 12.0), Grid(1e-15, 1e-15))
  whole = Integrator(body, Scheme.leapfrog(), 1.0)
  readings = Watch { times: [0.5] }.run_int(whole, grid.snap(point(11.0, 2.0)), 4, 1).readings
  expect readings[0].state.positions == [F64(12).nextafter(0.0)]

  watch = Watch { events: [Event { number: fussy_above(_, 4.0, 0.0, 12.0) }] }
  fine = Integrator(body, Scheme.leapfrog(), 0.01)
  crossings = watch.run_int(fine, grid.snap(point(5.3, 0.7)), 10_000, 10_000).crossings
  expect crossings.size == 11 and crossings.count(crossing => crossing.rose) == 5
  expect crossings.all(crossing => 0.0 <= crossing.state.positions[0] < 12.0)
}

fn insist_at(positions: [F64], edit _forces: [F64], places: List<F64>) {
  if not places.has(positions[0]) { panic("the force was given {positions[0]}") }
}

test "at a low end that was rounded down, the force sees the end that was given" {
  (low, high, unit, from, landing) =
    each((-12.0, 12.0, 1e-15, 11.0, -12_000_000_000_000_000), (0.2, 9.8, 0.5, 9.0, 0))
  start = Grid(unit, unit).snap(point(from, 1.0))
  force = insist_at(_, _, start.to_floats().positions + [low])
  system = System([1.0], spring_energy(_, 0.0), force, [Range { coordinate: 0, low, high }])
  integrator = Integrator(each(system, fussy_body(low, high)), Scheme.leapfrog(), 1.0)
  end = integrator.run_int(start, 1, 1).end
  expect end.positions == [landing] and integrator.advance_int(end, 1, :backward) == start
}

test "a search, and a time just past the last step, also see the low end that was given" {
  (body, scheme, grid) = (fussy_body(0.2, 9.8), Scheme.leapfrog(), Grid(0.5, 0.5))
  search = Search { tolerance: :absolute(1e-6), trial_span: 20.0 }
  expect search.choose_step_int(body, scheme, grid.snap(point(0.2, 0.0))).integrator.step == 1.25

  integrator = Integrator(body, scheme, 0.3)
  watched = Watch { times: [0.9] }.run_int(integrator, grid.snap(point(5.5, 5.0)), 3, 1)
  expect watched.run.end.positions == [0] and watched.readings[0].state.positions == [0.2]
}

fn sine_of(state: State) -> F64 {
  insist_within(state.positions, -pi, pi)
  state.positions[0].sin()
}

test "a spinning pendulum can be watched, though both of its ends were rounded outward" {
  integrator = Integrator(pendulum(), Scheme.suzuki4(), 0.1)
  start = Grid(1e-9, 1e-9).snap(point(0.0, 3.0))
  watched = Watch { events: [Event { number: sine_of }] }.run_int(integrator, start, 1000, 1000)
  expect watched.crossings.size == 82 and watched.run.end.positions == [2_838_752_755]
  expect watched.run.end == integrator.advance_int(start, 1000)
}

// The decimal places of a unit, from a grid that has few points in a range to one finer than
// floats.
type Fineness = Int where 1 <= it <= 17
type Offset = Int where 0 <= it <= 2

test "on any grid, no call shows or finds a position outside the range that was given" (
  low_sevenths: i8,
  length: u8,
  fineness: Fineness,
  offset: Offset,
  momentum: i8,
) {
  (low, unit) = (F64(low_sevenths) / 7.0, F64(10).powi(-fineness))
  high = low + 1.0 + F64(length) / 7.0
  ends = Grid(unit, unit).snap(State { positions: [low, high], momenta: [] }).positions
  start = counted(each(ends[0] + offset, ends[1] - 1 - offset), each(0, Int(momentum)), unit)
  (body, scheme) = (fussy_body(low, high, push: each(0.1, -0.1) * unit), Scheme.yoshida4())

  event = Event { number: fussy_above(_, low + 0.5, low, high) }
  watch = Watch { times: [0.0, 0.01, 0.3, 1.0], events: [event] }
  watched = watch.run_int(Integrator(body, scheme, 0.5), start, 2, 1)
  expect watched.readings.all(reading => low <= reading.state.positions[0] < high)
  expect watched.crossings.all(crossing => low <= crossing.state.positions[0] < high)

  // A body that's too slow for the grid takes the search through its comparisons with floats.
  search = Search { tolerance: :absolute(1e6), trial_span: 1.0 }
  _ = search.choose_step_int(body, scheme, start) catch :grid_too_coarse { return }
}

test "between an integer run's steps, a position comes round at the rounded ends" {
  watch = Watch {
    times: [0.0, 0.0625, 0.5, 6.625, 6.75, 6.875],
    events: [Event { number: above(_, 4.0) }],
  }

  watched = watch.run_int(coasting_within(0.2, 9.8), counted(0, 3, 0.5), 7, 1)
  expect watched.readings.map(reading => reading.state.positions[0])
    == [0.2, 0.2, 0.75, F64(9.8).nextafter(0.0), 0.2, 0.3125]

  [_, jump] = watched.crossings else panic("there are two crossings")
  expect not jump.rose and jump.time.is_near(10.0 / 1.5, 1e-11)
  expect distance(jump.state, point(0.2, 1.5)) < 1e-11
}

test "a range can be watched on a grid, though its rounded length is too large for a float" {
  (edge, grid) = (F64.max_value() / 2.0, Grid(1.5e289, 1.0))
  start = grid.snap(point(0.9 * edge, 1e18))
  watched = Watch { times: [0.5e290] }.run_int(coasting_within(-edge, edge, 1e290), start, 1, 1)
  expect watched.readings[0].state.positions[0].is_near(0.5e308 - 1.1 * edge, 1e294)
}

type Call = advance | run | watched_run | search

// Makes an integer call that takes as few steps as it can.
fn begin(call: Call, integrator: Integrator, start: IntState) {
  search = Search { tolerance: :absolute(1.0), trial_span: 1.0 }
  match call {
    :advance => _ = integrator.advance_int(start, 0)
    :run => _ = integrator.run_int(start, 0, 1)
    :watched_run => _ = Watch {}.run_int(integrator, start, 0, 1)
    :search => _ = search.choose_step_int(integrator.system, Scheme.leapfrog(), start)
  }
}

test "a range is refused if its rounded ends are equal, or either doesn't fit" {
  (low, high, unit) = each((0.1, 0.3, 1.0), (0.0, 10_000.0, 1e-15), (-10_000.0, 1.0, 1e-15))
  expect coasting_within(low, high).advance(point(0.2, 0.0), 1) == point(0.2, 0.0)
  expect begin(each(Call.all), coasting_within(low, high), counted(0, 0, unit)) fails :bad_range(0)
}

test "a start that's outside its rounded range is refused" {
  (call, integrator) = (each(Call.all), coasting_within(0.2, 9.8))
  expect begin(call, integrator, counted(each(-1, 20), 0, 0.5)) fails :outside_range(0)
  expect begin(call, integrator, counted(each(0, 19), 0, 0.5)) succeeds
}

test "a refusal names its coordinate, and every range is checked before the start" {
  start = IntState { grid: Grid(1.0, 1.0), positions: [0, 10, 0], momenta: [0, 0, 0] }
  wide = Range { coordinate: 1, low: 0.0, high: 10.0 }
  narrow = Range { coordinate: 2, low: 0.1, high: 0.3 }
  one = Integrator(springs([1.0, 1.0, 1.0], 0.0, [wide]), Scheme.leapfrog(), 1.0)
  both = Integrator(springs([1.0, 1.0, 1.0], 0.0, [wide, narrow]), Scheme.leapfrog(), 1.0)
  expect one.advance_int(start, 1) fails :outside_range(1)
  expect both.advance_int(start, 1) fails :bad_range(2)
}
