import math { tau }
import ./src/known_systems { above, distance, kepler, perihelion, point, raised_spring, springs }

fn orbit_for(span: F64, intervals: Count) -> Integration {
  one_orbit = Search { tolerance: :relative(1e-8), trial_span: tau }
  integrate(kepler(), Scheme.yoshida6(), perihelion(0.5), span, one_orbit, intervals)
}

test "a step that's chosen on one orbit keeps its tolerance for fifty" {
  run = orbit_for(50.0 * tau, 10).run
  expect run.energy.largest_error <= 0.5e-8 and not run.energy.is_drifting()
  expect run.samples.size == 11
  expect run.samples.all(sample => distance(sample.state, perihelion(0.5)) < 1e-4)
}

test "a beat between the step and the orbit looks like drift, until the run outlasts it" {
  one_orbit = Search { tolerance: :relative(1e-6), trial_span: tau }
  (orbits, is_drifting) = each((2.0, false), (100.0, true), (1000.0, false))
  found = integrate(kepler(), Scheme.kahan_li8(), perihelion(0.9), orbits * tau, one_orbit)
  expect found.run.energy.is_drifting() == is_drifting and found.run.energy.largest_error < 1e-6
}

test "a run ends at the first step that reaches the span" {
  (span, intervals) = (each(0.001, 1.0, 10.0), each(1, 7, 1000))
  Integration { choice, run } = orbit_for(span, intervals)
  expect run.samples.last() is some(last) and span <= last.time < span + choice.integrator.step
  expect run.samples.size <= intervals + 1
}

test "a run is sampled at 100 intervals, unless the caller says otherwise" {
  loose = Search { tolerance: :relative(0.1), trial_span: 1.0 }
  run = integrate(kepler(), Scheme.leapfrog(), perihelion(0.0), 100.0, loose).run
  expect run.samples.map(sample => sample.time) == List.filled_by(101, at => F64(at))
}

test "a span that can't be run is refused" {
  expect orbit_for(each(0.0, -1.0, F64.nan(), F64.infinity()), 1) fails :bad_span
  expect orbit_for(each(1e17, 1e300), 1) fails :span_too_long
}

test "a tolerance that the energy would round away is refused" {
  (spring, start) = (raised_spring(each(9e16, -9e16)), point(1.0, 0.0))
  fine = Search { tolerance: :absolute(each(1e-9, 19.0)), trial_span: 6.25 }
  expect integrate(spring, Scheme.leapfrog(), start, 100.0, fine) fails :bad_tolerance
}

fn swing_for(span: F64, watch: Watch, intervals: Count = 100) -> WatchedIntegration {
  loose = Search { tolerance: :relative(0.1), trial_span: 4.8 }
  spring = springs([1.0], 1.0)
  integrate_watched(spring, Scheme.leapfrog(), point(1.0, 0.0), span, loose, watch, intervals)
}

test "the end of the span can be watched, though the last step's time rounds short of it" {
  watched = swing_for(0.9, Watch { times: [0.9] }).watched
  expect watched.steps == 3 and watched.run.samples.last()?.time == 0.8999999999999999
  expect distance(watched.readings[0].state, point(0.6189355, -0.776555325)) <= 1e-12
  expect swing_for(0.9, Watch { times: [0.91] }) fails :bad_time(0)
  expect swing_for(0.9, Watch { times: [0.9, 0.91, F64.nan()] }) fails :bad_time(1)
}

test "watching changes neither the chosen step nor the run" {
  one_orbit = Search { tolerance: :relative(1e-8), trial_span: tau }
  watch = Watch { times: [1.0], events: [Event { number: above(_, 0.0) }] }
  plain = orbit_for(5.0 * tau, 100)
  found =
    integrate_watched(kepler(), Scheme.yoshida6(), perihelion(0.5), 5.0 * tau, one_orbit, watch)
  expect found.choice.trials == plain.choice.trials and found.watched.run == plain.run
  expect found.watched.crossings.size == 10 and found.watched.ending == :took_all_steps
}

test "a run that stops early keeps the spacing of the whole span's samples" {
  third = Event { number: above(_, 0.0), stop_at: 3 }
  watched = swing_for(30.0, Watch { events: [third] }, 10).watched
  expect watched.run.samples.map(sample => sample.step) == [0, 10, 20, 27]
  expect watched.ending == :event(0)
}

test "a watched span or an energy limit that can't be used is refused" {
  expect swing_for(each(0.0, -1.0, F64.nan(), F64.infinity()), Watch {}) fails :bad_span
  expect swing_for(1.0, Watch { energy_limit: :relative(1e-16) }) fails :bad_tolerance
}
