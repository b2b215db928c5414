import ./known_systems { kepler, perihelion, spring_energy, spring_force, springs }

test "energy is kinetic plus potential" {
  state = State { positions: [1.0, 2.0], momenta: [4.0, 3.0] }
  expect springs([2.0, 0.5], 10.0).energy(state) == 4.0 + 9.0 + 25.0
  expect kepler().energy(perihelion(0.6)).is_near(-0.5, 1e-14)
}

test "a mass has to be positive and finite" {
  mass = each(0.0, -1.0, F64.nan(), F64.infinity())
  expect springs([1.0, mass], 1.0) fails :bad_mass(1)

  (potential, force) = (spring_energy(_, 2.0), spring_force(_, _, 1.0))
  expect System.split([1.0, mass], potential, force, force, 2) fails :bad_mass(1)
}
