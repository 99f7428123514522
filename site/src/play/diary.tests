test "an entry has the dew on a room's walls and glass, and the coal" {
  var house = House()
  for _ in 0..8 * 60 { house.step() }
  entry = Entry(house)
  on_glass = Room.welts.cells().filter(plan.is_glass).sum(cell => house.moisture.dew[cell])
  in_all = Room.welts.cells().sum(cell => house.moisture.dew[cell])
  expect 1_000_000 < on_glass < in_all - 1_000_000
  expect entry.dew[Int(Room.welts)] == (in_all + 999_999) / 1_000_000
  expect entry.coal == house.coal.left
}
