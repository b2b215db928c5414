import ./known_systems { point }

test "a state snaps to the nearest point, and converts back" {
  grid = Grid(0.5, 2.0)
  snapped = grid.snap(State { positions: [1.2, 1.25, -1.25], momenta: [0.9, 7.2, -7.2] })
  expect snapped == IntState { grid, positions: [2, 3, -3], momenta: [0, 4, -4] }
  expect snapped.to_floats() == State { positions: [1.0, 1.5, -1.5], momenta: [0.0, 8.0, -8.0] }
}

test "a grid holds all 64 bits, and refuses anything beyond them" {
  (grid, edge) = (Grid(1.0, 1.0), F64(2).powi(63))
  expect grid.snap(point(-edge, 0.0)).positions == [Int.min_value()]
  expect grid.snap(point(edge - 1024.0, 0.0)).positions == [Int.max_value() - 1023]
  expect grid.snap(point(edge, 0.0)) fails :outside_grid
  expect grid.snap(point(0.0, -edge - 2048.0)) fails :outside_grid
  expect grid.snap(point(F64.nan(), 0.0)) fails :state_not_finite
}

test "a unit has to be positive, and keep the whole grid finite" {
  unit = each(0.0, -1.0, F64.nan(), F64.infinity(), 1e300)
  expect Grid(unit, 1.0) fails :bad_unit
  expect Grid(1.0, unit) fails :bad_unit
}

test "the largest unit keeps both ends of the grid finite, and the next float up is refused" {
  unit = F64.max_value().ldexp(-63)
  ends: List<Int> = [Int.min_value(), Int.max_value()]
  expect IntState { grid: Grid(unit, unit), positions: ends, momenta: ends }.to_floats().is_finite()
  expect Grid(unit.nextafter(F64.infinity()), 1.0) fails :bad_unit
}
