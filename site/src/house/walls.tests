const middle = grid.cell_at(13, 43)
const corner = grid.cell_at(3, 47)
const window = grid.cell_at(9, 41)

// Holds the air at 18°C for five hours, with a frost outside.
fn settled(take walls: Walls) -> Walls {
  var air = Air(18.0)
  for _ in 0..300 {
    air.temperature.fill(18.0)
    walls.step(edit air, -5.0)
  }

  walls
}

test "corners and glass are much colder than the middle of a wall" {
  walls = settled(Walls(18.0, -5.0))
  expect 11.0 < walls.temperature[middle] < 16.0
  expect -5.0 < walls.temperature[corner] < walls.temperature[middle] - 4.0
  expect -5.0 < walls.temperature[window] < walls.temperature[middle] - 4.0
}

test "a quilt warms a wall, and a wardrobe chills it" {
  var quilted = Walls(18.0, -5.0), covered = Walls(18.0, -5.0)
  var quilts = Quilts()
  covered.furnish(quilts, [plan.Area(3, 41, 3, 7)])
  for cell in plan.Area(3, 41, 3, 7).cells() { quilts.hang(cell) }
  quilted.furnish(quilts, [])

  behind = grid.cell_at(4, 44)
  bare = settled(Walls(18.0, -5.0)).temperature[behind]
  expect settled(quilted).temperature[behind] > bare + 3.0
  expect settled(covered).temperature[behind] < bare - 3.0
}

test "a wall is as it was once its quilt is taken down and its wardrobe has gone" {
  var walls = Walls(18.0, -5.0), quilts = Quilts()
  quilts.hang(corner)
  walls.furnish(quilts, [plan.Area(3, 41, 3, 7)])
  expect walls.loss[corner] == exposures[corner] * 0.2 and walls.warming[corner] == 0.22

  quilts.take_down(corner)
  walls.furnish(quilts, [])
  expect walls == Walls(18.0, -5.0)
}

test "a warm room warms the wall of the room above it, and of the stairs beside it" {
  var cold = Walls(0.0, 0.0), warmed = Walls(0.0, 0.0), air = Air(0.0)
  for _ in 0..300 {
    air.temperature.fill(0.0)
    cold.step(edit air, 0.0)
    for cell in plan.Room.welts.cells() { air.temperature[cell] = 20.0 }
    warmed.step(edit air, 0.0)
  }

  for cell in [grid.cell_at(13, 36), grid.cell_at(18, 43)] {
    expect cold.temperature[cell] == 0.0 and 0.5 < warmed.temperature[cell] < 5.0
  }
}

test "cold walls cool the air" {
  var walls = Walls(0.0, 0.0), air = Air(18.0)
  walls.step(edit air, 0.0)
  expect air.temperature[middle] < 18.0 and walls.temperature[middle] > 0.0
}
