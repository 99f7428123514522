import ./plan { Room }

fn vapor_in(moisture: Moisture, room: Room) -> Int {
  room.cells().sum(cell => moisture.vapor[cell])
}

// Heats a spot on the washhouse's floor, and steams there, for two hours.
fn boil(edit air: Air) -> Moisture {
  var moisture = Moisture()
  for _ in 0..120 {
    air.temperature[grid.cell_at(8, 57)] += 4.0
    moisture.release(grid.cell_at(8, 57), :baths, 1_000_000)
    air.step()
    air.carry_vapor(edit moisture)
  }

  moisture
}

test "warm air rises, comes down again elsewhere, and stays in a shut room" {
  var air = Air(10.0)
  moisture = boil(edit air)
  expect air.velocity(vec2(8.5, 54)).y < -0.05
  expect air.velocity(vec2(15.5, 54)).y > 0.0
  expect moisture.vapor[grid.cell_at(14, 49)] > moisture.vapor[grid.cell_at(14, 58)]
  expect vapor_in(moisture, :washhouse) == 120_000_000
  expect air.mean_temperature(:welts) == 10.0
}

// Air can only go up through a grate as fast as other air comes down, here by the stairs.
test "an open grate lets over a tenth of the steam upstairs" {
  var shut = Air(10.0)
  for row in [47, 58] { shut.set_open(grid.cell_at(17, row), true) }
  var open = copy shut
  for column in 7..10 { open.set_open(grid.cell_at(column, 48), true) }

  expect vapor_in(boil(edit shut), :welts) < 100_000
  expect vapor_in(boil(edit open), :welts) > 12_000_000
}

test "stirring evenly damp air leaves it even, to within 3%" {
  var air = Air(10.0), moisture = Moisture()
  for cell in plan.air_cells {
    air.set_open(cell, true)
    moisture.release(cell, :weather, 4_000_000)
  }

  for _ in 0..200 {
    air.temperature[grid.cell_at(8, 57)] += 4.0
    air.step()
    air.carry_vapor(edit moisture)
  }

  expect plan.air_cells.all(cell => (moisture.vapor[cell] - 4_000_000).abs() < 120_000)
}

test "no air crosses a wall, and the flow dies away toward one" {
  var air = Air(10.0)
  _ = boil(edit air)
  for cell in 0..cell_count - width {
    if not air.is_open(cell) or not air.is_open(cell + 1) { expect air.east[cell] == 0.0 }
    if not air.is_open(cell) or not air.is_open(cell + width) { expect air.south[cell] == 0.0 }
  }

  expect air.velocity(vec2(3, 57.5)).x == 0 and air.velocity(vec2(3.5, 57.5)).x != 0
  expect air.velocity(vec2(8.5, 49)).y == 0 and air.velocity(vec2(8.5, 49.5)).y != 0
  expect air.velocity(vec2(0.5, 0.5)) == Vec2.zero()
}
