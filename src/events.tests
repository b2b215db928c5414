import math { pi }
import ./grid { Grid }
import ./int_motion { Direction }
import ./known_systems { above, coasting, distance, falling, momentum_of, point, springs }
import ./scheme { Scheme }
import ./watch { Watch }

fn passes(level: F64, counts: Sense = :both) -> Event { Event { number: above(_, level), counts } }

fn crossings(integrator: Integrator, start: State, steps: Size, events: [Event]) -> List<Crossing> {
  Watch { events }.run(integrator, start, steps, 1).crossings
}

test "landing on zero counts once, and starting on zero doesn't count" {
  events = [passes(0.0), passes(0.0, :rising), Event { number: momentum_of }]
  watched = Watch { events }.run(falling(0.25), point(1.0, 0.0), 10, 1)
  expect watched.crossings
    == [Crossing { event: 0, rose: false, step: 4, time: 1.0, state: point(0.0, -2.0) }]
  expect watched.steps == 10 and watched.ending == :took_all_steps
}

test "crossings in one step are listed as the run meets them, and ties in the events' order" {
  sign = each(1.0, -1.0)
  events = [passes(-0.21), passes(0.0), passes(0.0975), passes(0.0)]
  found = crossings(falling(sign * 0.3), point(1.0, 0.0), 10, events)
  expect found.map(crossing => crossing.event) == [2, 1, 3, 0]
  for at, time in [0.95, 1.0, 1.0, 1.1] {
    expect found[at].step == 4 and found[at].rose == (sign < 0.0)
    expect found[at].time.is_near(sign * time, 0.3e-12)
    expect distance(found[at].state, point(1.0 - time * time, -2.0 * sign * time)) < 1e-11
  }
}

test "a crossing is located to 1e-12 of a step, on the far side" (level: u16) {
  (step, height) = (each(0.3, -0.3, 1e-200, 7e200), (F64(level) + 1.0) / 65_537.0)
  found = crossings(coasting(step), point(0.0, 1.0), 2, [passes(height * step)])
  [crossing] = found else panic("there's one crossing")
  expect crossing.rose and crossing.step == 1
  expect 0.0 <= (crossing.time - height * step) / step <= 1e-12
  expect crossing.state == point(crossing.time, 1.0)
}

test "rising means as time increases, in a run of either direction" {
  (step, direction) = (each(0.25, -0.25), each(Direction.all))
  spring = Integrator(springs([1.0], 1.0), Scheme.kahan_li8(), step)
  watch = Watch { events: [passes(0.0, :rising), passes(0.0, :falling)] }
  found =
    watch.run_int(spring, Grid(1e-15, 1e-15).snap(point(1.0, 0.0)), 20, 1, direction).crossings
  expect found.size == 2
  for at, crossing in found {
    expect crossing.time.abs().is_near((F64(at) + 0.5) * pi, 1e-9)
    expect (crossing.time > 0.0) == ((step > 0.0) == (direction is :forward))
    expect crossing.rose == (crossing.event == 0)
      and crossing.rose == (momentum_of(crossing.state) > 0.0)
  }
}

test "a crossing that no shorter step reaches is at its step's end" {
  // Each step of 0.75 rounds to a move of 1.
  start = Grid(1.0, 1.0).snap(point(0.0, 1.0))
  expect Watch { events: [passes(0.9)] }.run_int(coasting(0.75), start, 2, 1).crossings
    == [Crossing { event: 0, rose: true, step: 1, time: 0.75, state: point(1.0, 1.0) }]
}

fn scaled(state: State, scale: F64) -> F64 { scale * above(state, 0.375) }

fn side(state: State) -> F64 {
  if above(state, 0.375) < 0.0 { -1.0 } else { 1.0 }
}

fn depth(state: State) -> F64 { min(above(state, 0.375), 0.0) }

test "a number can be tiny or huge, jump over zero, or stay on it" {
  events = [
    Event { number: scaled(_, 1e-300) },
    Event { number: scaled(_, 1e300) },
    Event { number: side },
    Event { number: depth },
  ]

  found = crossings(coasting(1.0), point(0.0, 1.0), 3, events)
  expect found.map(crossing => (crossing.event, crossing.time))
    == [(0, 0.375), (1, 0.375), (2, 0.375), (3, 0.375)]
}

fn gap(state: State) -> F64 { above(state, 1.5).abs() - 0.25 }

test "two crossings within one step are both missed" {
  expect crossings(coasting(1.0), point(0.0, 1.0), 3, [Event { number: gap }]).is_empty()
  expect crossings(coasting(0.5), point(0.0, 1.0), 6, [Event { number: gap }]).size == 2
}

fn cubic(state: State) -> F64 { above(state, 0.2) * above(state, 0.4) * above(state, 0.8) }

test "three crossings within one step count as one, which needn't be the first" {
  found = crossings(coasting(1.0), point(0.0, 1.0), 4, [Event { number: cubic }])
  [crossing] = found else panic("there's one crossing")
  expect crossing.rose and crossing.step == 1 and crossing.time.is_near(0.8, 1e-12)
}

test "late in a run, crossings keep their order and stay within their step" {
  // The body reaches 0 late, so its position is far finer than the time.
  (step, last) = (each(0.1, 0.3), each(100_001..=100_005))
  start = point(-100_000.0 * step, 1.0)
  end = coasting(step).advance(start, last).positions[0]
  events = [passes(end), passes(end - 4e-13), passes(end - 8e-13)]
  found = crossings(coasting(step), start, last, events)
  expect found.map(crossing => crossing.event) == [2, 1, 0]
  expect found[0].time <= found[1].time <= found[2].time and found[2].time == F64(last) * step
}

fn root(state: State) -> F64 { state.positions[0].sqrt() }

fn inverse(state: State) -> F64 { 1.0 / above(state, 1.5) }

test "a number that isn't finite breaks the run down at its step" {
  (integrator, start, event, step) = each(
    (falling(0.3), point(1.0, 0.0), Event { number: root }, 4),
    (falling(0.3), point(-1.0, 0.0), Event { number: root }, 0),
    (coasting(0.5), point(0.0, 1.0), Event { number: inverse, counts: :falling }, 3),
    (coasting(1.0), point(0.0, 1.0), Event { number: inverse }, 2),
  )

  expect crossings(integrator, start, 10, [event]) fails Breakdown { step: at, cause: :not_finite }
    and at == step
}

test "a crossing that isn't counted isn't located, so it can't break the run down" {
  uncounted = Event { number: inverse, counts: :falling }
  expect crossings(coasting(1.0), point(0.0, 1.0), 10, [uncounted]).is_empty()
}
