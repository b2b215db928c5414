import ./known_systems { spring_force }

test "forces are kept until they expire, and then start again from zero" {
  force = spring_force(_, _, 2.0)
  var cache = ForceCache(1)
  cache.refresh(force, [1.0])
  cache.refresh(force, [5.0])
  expect cache.forces == [-2.0]

  cache.expire()
  cache.refresh(force, [5.0])
  expect cache.forces == [-10.0]
}
