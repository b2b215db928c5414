import ./known_systems { two_springs }
import ./scheme { Stage }

test "a split system's drift becomes substeps under the fast force" {
  substep: List<Update> = [:fast_kick(2.0), :drift(4.0), :fast_kick(2.0)]
  half_kick: List<Update> = [:slow_kick(4.0)]
  expect Plan(two_springs(2), Scheme.leapfrog(), 8.0).updates
    == half_kick + substep + substep + half_kick
}

test "the substeps can have a scheme of their own" {
  system = two_springs(1, Scheme.new([:drift(0.5), :kick(1.0), :drift(0.5)]))
  expect Plan(system, Scheme.leapfrog(), 2.0).updates
    == [:slow_kick(1.0), :drift(1.0), :fast_kick(2.0), :drift(1.0), :slow_kick(1.0)]
}

test "one scheme inside another is still symmetric" {
  system = two_springs(each(1, 2, 7), each(Scheme.leapfrog(), Scheme.yoshida6()))
  updates = Plan(system, each(Scheme.suzuki4(), Scheme.kahan_li8()), 0.3).updates
  expect updates == updates.reversed()
}

type HalfScheme = List<(Bool, i8)> where it.size <= 6

// Mirrors any drifts and kicks around a leapfrog step that brings both of their sums to 1.
fn scheme_from(half: HalfScheme) -> Scheme {
  var stages = List<Stage>(), drifts = 0.0, kicks = 0.0
  for (is_drift, percent) in half {
    weight = F64(percent) / 100.0
    stages.push(if is_drift { :drift(weight) } else { :kick(weight) })
    if is_drift { drifts += weight } else { kicks += weight }
  }

  middle: List<Stage> = [:kick(0.5 - kicks), :drift(1.0 - 2.0 * drifts), :kick(0.5 - kicks)]
  Scheme.new(stages + middle + stages.reversed())
}

test "any scheme inside any other makes one whole, symmetric step" (
  outer: HalfScheme,
  inner: HalfScheme,
) {
  updates = Plan(two_springs(each(1, 3), scheme_from(inner)), scheme_from(outer), 0.3).updates
  expect updates == updates.reversed()

  var drifts = 0.0, slow_kicks = 0.0, fast_kicks = 0.0
  for update in updates {
    match update {
      :drift(time) => drifts += time
      :slow_kick(time) => slow_kicks += time
      :fast_kick(time) => fast_kicks += time
    }
  }

  expect [drifts, slow_kicks, fast_kicks].all(time => time.is_near(0.3, 1e-12))
}
