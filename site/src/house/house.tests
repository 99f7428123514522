pub fn run(edit house: House, hours: Int) {
  for _ in 0..hours * 60 { house.step() }
}

test "as an unheated house cools, dew comes to its corners and its glass, and mildew to its corners" {
  var house = House()
  run(edit house, 14)
  (corner, middle, glass) = (grid.cell_at(3, 47), grid.cell_at(13, 43), grid.cell_at(9, 41))
  expect house.moisture.dew[corner] > 0 and house.mildew[corner].growth > 0
  expect house.moisture.dew[glass] > 0 and house.mildew[glass].growth == 0
  expect house.moisture.dew[middle] == 0 and house.mildew[middle].growth == 0
}
