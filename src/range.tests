import math { pi }
import ./errors { Breakdown }
import ./events { Event }
import ./integrator { Integrator }
import ./known_systems {
  above, coasting_within, distance, free_body, fussy_body, no_force, pendulum, point, spring_energy,
  spring_force, springs,
}
import ./mechanics { State, System }
import ./scheme { Scheme }
import ./search { Search }
import ./watch { Watch }

test "a free body comes round at either end, by as many lengths as it takes" {
  (position, momentum, path) = each<(F64, F64, List<F64>)>(
    (9.0, 1.5, [0.5, 2.0, 3.5]),
    (1.0, -1.5, [9.5, 8.0, 6.5]),
    (9.0, 1.0, [0.0]),
    (1.0, -1.0, [0.0]),
    (9.0, 25.0, [4.0]),
    (9.0, -25.0, [4.0]),
  )

  run = coasting_within(0.0, 10.0).run(point(position, momentum), path.size, 1)
  expect run.samples[1..].map(sample => sample.state) == path.map(x => point(x, momentum))
}

test "a position that's barely under the low end doesn't round to the high end" {
  expect coasting_within(0.0, 10.0).advance(point(0.0, -1e-20), 1) == point(0.0, -1e-20)
  expect coasting_within(0.5, 1.5).advance(point(0.5, -1e-16), 1) == point(0.5, -1e-16)
}

test "a run into the past comes round too" {
  past = coasting_within(0.0, 10.0, step: -1.0)
  expect past.advance(point(3.5, 1.5), 3) == point(9.0, 1.5)
}

test "only a coordinate that has a range comes round" {
  start = State { positions: [9.0, 9.0], momenta: [1.5, 1.5] }
  (coordinate, positions) = each<(Int, List<F64>)>((1, [10.5, 0.5]), (0, [0.5, 10.5]))
  system = springs([1.0, 1.0], 0.0, [Range { coordinate, low: 0.0, high: 10.0 }])
  expect Integrator(system, Scheme.leapfrog(), 1.0).advance(start, 1)
    == State { ..start, positions }
}

test "a spring's force sees the position that came round, split or not" {
  (ranges, start) = ([Range { coordinate: 0, low: -1.0, high: 1.0 }], point(0.75, 1.0))
  whole = Integrator(springs([1.0], 1.0, ranges), Scheme.leapfrog(), 0.5)
  expect whole.advance(start, 1) == point(-0.84375, 1.0234375)
  expect whole.advance(start, 2) == point(-0.2265625, 1.291015625)

  split =
    System.split([1.0], spring_energy(_, 1.0), no_force, spring_force(_, _, 1.0), 2, ranges: ranges)
  expect Integrator(split, Scheme.leapfrog(), 1.0).advance(start, 1) == whole.advance(start, 2)
}

test "a pendulum spins within its range" {
  end = Integrator(pendulum(), Scheme.suzuki4(), 0.1).advance(point(0.0, 3.0), 1000)
  expect distance(end, point(2.838752694, 2.256324814)) < 1e-8
}

test "a start that's outside its range is brought in" {
  (outside, inside) = each((10.0, 0.0), (-0.5, 9.5), (34.0, 4.0))
  expect coasting_within(0.0, 10.0).run(point(outside, 1.0), 3, 1)
    == coasting_within(0.0, 10.0).run(point(inside, 1.0), 3, 1)
}

test "a search starts from the position that's brought in" {
  spring = springs([1.0], 1.0, [Range { coordinate: 0, low: -2.0, high: 2.0 }])
  search = Search { tolerance: :relative(1e-3), trial_span: pi }
  outside = search.choose_step(spring, Scheme.leapfrog(), point(5.0, 0.0))
  expect outside.trials == search.choose_step(spring, Scheme.leapfrog(), point(1.0, 0.0)).trials
  expect outside.allowed_error == 0.5e-3
}

test "a watched run's findings are in range, and a jump through zero is a crossing" {
  watch = Watch { times: [0.25, 0.75], events: [Event { number: above(_, 4.0) }] }
  integrator = Integrator(fussy_body(0.0, 10.0), Scheme.leapfrog(), 1.0)
  watched = watch.run(integrator, point(9.0, 2.0), 4, 1)
  expect watched.readings.map(reading => reading.state) == [point(9.5, 2.0), point(0.5, 2.0)]

  [jump, rise] = watched.crossings else panic("there are two crossings")
  expect not jump.rose and jump.step == 1 and jump.time.is_near(0.5, 1e-11)
  expect distance(jump.state, point(0.0, 2.0)) < 1e-11
  expect rise.rose and rise.step == 3 and rise.time.is_near(2.5, 1e-11)
  expect distance(rise.state, point(4.0, 2.0)) < 1e-11
}

fn brought_into(low: F64, high: F64, position: F64) -> F64 {
  coasting_within(low, high).advance(point(position, 0.0), 0).positions[0]
}

test "any position ends up in any range, and the high end gives the low end" (
  one: F64,
  other: F64,
  position: F64,
) {
  (low, high) = if one < other { (one, other) } else { (other, one) }
  if not (low < high and (high - low).is_finite()) {
    expect free_body(low, high) fails :bad_range(0)
    return
  }

  expect brought_into(low, high, high) == low
  if position.is_finite() { expect low <= brought_into(low, high, position) < high }
  if low <= position < high {
    expect brought_into(low, high, position).bits() == position.bits()
  }
}

type Scale = Int where -1074 <= it <= 960

test "a position moves by exactly whole lengths, where floats can hold the answer" (
  low: i32,
  extra_length: u16,
  far: Int,
  scale: Scale,
) {
  (length, position) = (1 + Int(extra_length), F64(far / 2))
  count = position.to_int() else panic("it has 62 bits")
  inside = low + (count - low).floor_mod(length)
  expect brought_into(F64(low).ldexp(scale), F64(low + length).ldexp(scale), position.ldexp(scale))
    == F64(inside).ldexp(scale)
}

test "a position comes round though its distance from the range is too large for a float" {
  unit = F64(1).ldexp(1021)
  expect brought_into(-7.0 * unit, -4.0 * unit, 6.0 * unit) == -6.0 * unit
}

test "a run that blows up is an error, and the force never sees where it went" {
  system = fussy_body(0.0, 10.0, push: each(F64.infinity(), -F64.infinity(), F64.nan()))
  expect Integrator(system, Scheme.leapfrog(), 1.0).advance(point(1.0, 0.0), 3) fails Breakdown {
    step: 1,
    cause: :not_finite,
  }
}

test "a range's ends have to be in order, and they and its length have to be finite" {
  (low, high) = each(
    (1.0, 1.0),
    (2.0, 1.0),
    (0.0, F64.infinity()),
    (-F64.infinity(), 0.0),
    (F64.nan(), 1.0),
    (0.0, F64.nan()),
    (-1e308, 1e308),
  )

  ranges = [Range { coordinate: 1, low, high }]
  expect springs([1.0, 1.0], 1.0, ranges) fails :bad_range(1)
  expect System.split(
    [1.0, 1.0],
    spring_energy(_, 0.0),
    no_force,
    no_force,
    2,
    ranges: ranges,
  ) fails :bad_range(1)
}

fn unit_range(coordinate: Int) -> Range { Range { coordinate, low: 0.0, high: 1.0 } }

test "a range's coordinate has to exist, and have no other range" {
  expect springs([1.0], 1.0, [unit_range(1)]) fails :bad_range(1)
  expect springs([1.0], 1.0, [unit_range(-1)]) fails :bad_range(-1)
  expect springs([1.0, 1.0], 1.0, [unit_range(1), unit_range(0)]) succeeds
  expect springs([1.0, 1.0], 1.0, [unit_range(1), unit_range(0), unit_range(1)]) fails :bad_range(1)
}

test "a system checks its masses, and then its ranges in the order given" {
  ranges = [unit_range(3), Range { coordinate: 0, low: 1.0, high: 1.0 }]
  expect springs([0.0], 0.0, ranges) fails :bad_mass(0)
  expect springs([1.0], 0.0, ranges) fails :bad_range(3)
}
