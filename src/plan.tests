import ./known_systems { two_springs }

test "a split system's drift becomes substeps under the fast force" {
  substep: List<Update> = [:fast_kick(2.0), :drift(4.0), :fast_kick(2.0)]
  half_kick: List<Update> = [:slow_kick(4.0)]
  expect Plan(two_springs(2), Scheme.leapfrog(), 8.0).updates
    == half_kick + substep + substep + half_kick
}

test "the substeps can have a scheme of their own" {
  system = two_springs(1, Scheme.new([:drift(0.5), :kick(1.0), :drift(0.5)]))
  expect Plan(system, Scheme.leapfrog(), 2.0).updates
    == [:slow_kick(1.0), :drift(1.0), :fast_kick(2.0), :drift(1.0), :slow_kick(1.0)]
}

test "one scheme inside another is still symmetric" {
  system = two_springs(each(1, 2, 7), each(Scheme.leapfrog(), Scheme.yoshida6()))
  updates = Plan(system, each(Scheme.suzuki4(), Scheme.kahan_li8()), 0.3).updates
  expect updates == updates.reversed()
}
