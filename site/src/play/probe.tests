import shading { vec2 }

fn note_at(edit house: House, x: F32, y: F32) -> Note? {
  var hand = Hand()
  hand.move(edit house.fittings, vec2(x, y))
  note_for(house, hand)
}

fn damp_at(edit house: House, x: F32, y: F32) -> List<Text> {
  note = note_at(edit house, x, y) else panic("no note")
  note.lines[1..]
}

test "a corner's note counts the hours of damp, and then the mildew" {
  var house = House()
  for _ in 0..330 { house.step() }
  expect damp_at(edit house, 3.5, 57.5)
    == ["Dew is forming. Damp for 5 of the 8 hours that mildew needs"]
  expect damp_at(edit house, 26, 42) == ["Dry"]

  for _ in 0..180 { house.step() }
  expect damp_at(edit house, 3.5, 57.5) == ["Dew is forming. Damp for over 8 hours", "Mildew 1%"]
}

test "things that can be worked say what a click will do, and the sky says nothing" {
  var house = House()
  expect note_at(edit house, 4, 50)?.title == "Washhouse: vent shut"
  expect note_at(edit house, 22.5, 55)?.lines.last() == "Click to shut it."
  expect note_at(edit house, 44, 58)?.lines.last() == "Click to put it out."
  expect note_at(edit house, 60, 10) is none
}

test "a resident's note says how much water they're giving off" {
  var house = House()
  house.step()
  note = note_at(edit house, 46.8, 55) else panic("no note")
  expect note.title == "Bea Brogue"
  expect note.lines == ["At the kettle", "That gives off 144 ml of water an hour."]
}
