test in_tenths_of_liters {
  [160_000_000, 160_000_000, 80_000_000] => [1, 1, 2]
  [0, 99_999_999]                        => [0, 0]
}

test "a new house is dry and clean, with its first air all from the weather" {
  survey = Survey(House(), Diary {})
  tenths = plan.air_cells.size * 47 / 1000
  expect survey.came_from == [0, 0, 0, tenths] and survey.went_to == [tenths, 0, 0]
  expect survey.coal_kilograms == 1400
  expect survey.rooms.all(room => (room.celsius, room.dew, room.mildew) == (16, 0, 0))
  expect survey.rooms[Int(Room.kitchen)].stove == :high
    and survey.rooms[Int(Room.stairs)].stove is none
}

test "after a day, the washhouse is the wettest and the most mildewed room" {
  var house = House()
  for _ in 0..weather.day_minutes { house.step() }
  rooms = Survey(house, Diary {}).rooms
  expect rooms.max_by(room => room.dew)?.room == :washhouse
  expect rooms.max_by(room => room.mildew)?.room == :washhouse
  expect 5 < rooms[Int(Room.washhouse)].mildew < 20
}
