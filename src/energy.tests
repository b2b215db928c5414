fn measure(steps: Size, energy_at: fn(F64) -> F64) -> EnergyReport {
  var meter = EnergyMeter(energy_at(0.0))
  for step in 1..=steps { meter.record(step, energy_at(F64(step))) }
  meter.report()
}

const sine_wobble = F64(0.5).sqrt()

test "a constant energy neither wobbles nor drifts" {
  report = measure(each(0, 1, 100), _ => -3.0)
  expect report == EnergyReport { initial: -3.0, largest_error: 0.0, drift: 0.0, wobble: 0.0 }
  expect not report.is_drifting()
}

test "a wave is wobble, even if it stays on one side of the initial energy" {
  phase = each(0.0, 1.0, 1.57, 4.71)
  report = measure(10_000, step => 5.0 + (step / 10.0 + phase).sin())
  expect report.wobble.is_near(sine_wobble, 0.001) and report.drift.abs() < 0.02
  expect not report.is_drifting()
}

test "a steady loss is drift" {
  report = measure(1000, step => 5.0 - step / 500.0)
  expect report.drift.is_near(-2.0, 1e-12) and report.wobble < 1e-12
  expect report.largest_error == 2.0 and report.is_drifting()
}

test "a drift under a larger wobble is still measured" {
  report = measure(100_000, step => step.sin() + step * 1e-6)
  expect report.drift.is_near(0.1, 0.001) and report.wobble.is_near(sine_wobble, 0.001)
  expect not report.is_drifting()
}

test "a gain or a loss counts as drifting once it's over three times the wobble" {
  sign = each(1.0, -1.0)
  tie = EnergyReport { initial: 1.0, largest_error: 9.0, drift: sign * 6.0, wobble: 2.0 }
  expect not tie.is_drifting()
  expect EnergyReport { ..tie, drift: sign * F64(6).nextafter(7.0) }.is_drifting()
}

// Measures an energy that goes round and round a pattern, on top of a steady drift.
fn measure_pattern(pattern: [i16], steps: Size, drift: F64) -> EnergyReport {
  var meter = EnergyMeter(F64(pattern[0]))
  for step in 1..=steps {
    meter.record(step, F64(pattern[step % pattern.size]) + drift * F64(step) / F64(steps))
  }

  meter.report()
}

type Pattern = List<i16> where not it.is_empty()

test "no shape of wobble is drift once it has gone round twice" (pattern: Pattern, extra: u8) {
  expect not measure_pattern(pattern, 2 * pattern.size + extra, 0.0).is_drifting()
}

test "a sawtooth, the wobble that's most like a drift, is told apart after two teeth" {
  tooth = List.filled_by(100, at => i16(at))
  expect measure_pattern(tooth, 100, 0.0).is_drifting()
  expect not measure_pattern(tooth, each(200..=400), 0.0).is_drifting()
}

test "no shape of wobble hides a drift of over 2.5 times its height" (pattern: Pattern, extra: u8) {
  sorted = pattern.sorted()
  height = F64(sorted[sorted.size - 1]) - F64(sorted[0])
  drift = each(1.0, -1.0) * (2.5 * height + 0.001)
  expect measure_pattern(pattern, 1 + Int(extra), drift).is_drifting()
}

test "a tiny wobble on a large drift is still measured, in any units" {
  unit = each(1e-200, 1.0, 1e200)
  report = measure(10_000, step => unit * (step.sin() + step * 1e6))
  expect (report.drift / unit).is_near(1e10, 0.01)
  expect (report.wobble / unit).is_near(sine_wobble, 0.001)
}

test "the fit matches the textbook's, at uneven steps" (first: i16, rest: List<(u8, i16)>) {
  var meter = EnergyMeter(7.0), points: List<(F64, F64)> = [(0.0, 0.0)], step = 0
  for (gap, error) in [(u8(0), first)] + rest {
    step += Int(gap) + 1
    meter.record(step, 7.0 + F64(error))
    points.push((F64(step), F64(error)))
  }

  count = F64(points.size)
  (mean_x, mean_y) = (points.sum(point => point.0) / count, points.sum(point => point.1) / count)
  centered = points.map(((x, y)) => (x - mean_x, y - mean_y))
  slope = centered.sum(((x, y)) => x * y) / centered.sum(((x, _)) => x * x)
  variance = centered.sum(((x, y)) => (y - slope * x).powi(2)) / count

  report = meter.report()
  expect report.drift.is_near(slope * F64(step), 1e-7)
  expect report.wobble.is_near(variance.sqrt(), 1e-7)
  expect points.all(point => point.1.abs() <= report.largest_error)
  expect points.any(point => point.1.abs() == report.largest_error)
}
