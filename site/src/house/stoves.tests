// The grams that a stove burns in a minute, and the degrees that it adds to its room's cells.
fn burn(setting: Setting, celsius: F64, coal_left: Size = 1000) -> (Int, Int) {
  var stove = Stove { room: :welts, column: 12, setting }
  var air = Air(celsius), coal = Coal()
  _ = coal.burn(coal.left - coal_left)
  stove.step(edit air, edit coal)
  degrees = (air.mean_temperature(:welts) - celsius) * F64(Room.welts.cells().size)
  (coal_left - coal.left, degrees.round().to_int_clamped())
}

test "a stove burns more the colder its room is, and its heat is what it burned" {
  expect burn(:low, 15.0) == (0, 0) and burn(:low, 14.0) == (5, 5) and burn(:low, 13.0) == (10, 10)
  expect burn(:high, 25.0) == (0, 0) and burn(:high, 20.0) == (5, 5)
  expect burn(:high, -5.0) == (18, 18) and burn(:out, -5.0) == (0, 0)
}

test "a stove gets no heat from coal that isn't there" {
  expect burn(:high, 5.0, coal_left: 7) == (7, 7) and burn(:high, 5.0, coal_left: 0) == (0, 0)
}

test "each living room has one stove, which stands inside it" {
  expect first_stoves.map(stove => stove.room) == plan.living_rooms
  for stove in first_stoves {
    expect stove.area().cells().count(cell => plan.room_at(cell) == stove.room) == 6
  }
}
