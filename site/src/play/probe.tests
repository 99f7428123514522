import shading { vec2 }
import ../house/air { Air }
import ../rules/stores { Coal }

fn note_at(house: House, x: F32, y: F32) -> Note? {
  var hand = Hand()
  hand.at = vec2(x, y)
  note_for(house, hand)
}

fn damp_at(house: House, x: F32, y: F32) -> List<Text> {
  note = note_at(house, x, y) else panic("no note")
  note.lines[1..]
}

test "a corner's note counts the hours of damp, and then the mildew" {
  var house = House()
  for _ in 0..330 { house.step() }
  expect damp_at(house, 3.5, 57.5)
    == ["Dew is forming. Damp for 5 of the 8 hours that mildew needs"]
  expect damp_at(house, 26, 42) == ["Dry"]

  for _ in 0..180 { house.step() }
  expect house.moisture.dew[grid.cell_at(3, 57)] == sodden
  expect damp_at(house, 3.5, 57.5) == ["Sodden. Damp for over 8 hours", "Mildew 1%"]
}

test "things that can be worked say what a click will do, and the sky says nothing" {
  var house = House()
  expect note_at(house, 4, 50)?.title == "Washhouse: vent shut"
  expect note_at(house, 22.5, 55)?.lines.last() == "Click to shut it."
  expect note_at(house, 44, 58)?.lines.last() == "Click to put it out."
  expect note_at(house, 60, 10) is none
}

test "a resident's note says how much water they're giving off" {
  var house = House()
  house.step()
  note = note_at(house, 46.8, 55) else panic("no note")
  expect note.title == "Bea Brogue"
  expect note.lines == ["At the kettle", "That gives off 144 ml of water an hour."]
}

test "through a day, a wet wall's note agrees with what its dew has just done" {
  var house = House(), seen = Set<Text>()
  for _ in 0..24 {
    for _ in 0..59 { house.step() }
    before = copy house.moisture.dew
    house.step()
    for cell in plan.room_cells {
      (dew, word) = (house.moisture.dew[cell], describe_wall(house, cell)[1].cut('.').0)
      seen.add(word)
      expect (word == "Dry") == (dew == 0)
      if dew == sodden {
        expect word == "Sodden"
      } else if dew > before[cell] {
        expect word == "Dew is forming"
      } else if 0 < dew < before[cell] {
        expect word == "Drying"
      }
    }
  }

  expect seen.size == 4
}

test "a note gives the wall's own temperature and its air's dew point, and glass has no spell" {
  var house = House()

  // The first air has 9.4 grams in a cubic meter, which a handbook says is full at 10°C.
  wall = F64(house.surface(grid.cell_at(13, 43))) / 10.0
  expect note_at(house, 13.5, 43.5)?.lines == ["Wall {wall.to_fixed(1)}°C, dew point 10.1°C", "Dry"]
  expect 11.0 < wall < 15.0

  for _ in 0..30 { house.step() }
  note = note_at(house, 9.5, 41.5) else panic("no note")
  expect note.cursor == :plain
  expect note.title == "Welts' room" and note.lines[0].starts_with("Glass ")
  expect note.lines[1..] == ["Dew is forming"]
}

test "a stove's note says what it's burning" {
  var stove = stoves.first_stoves[0], air = Air(12.0), coal = Coal()
  stove.step(edit air, edit coal)
  expect describe_stove(stove).lines == ["It's burning 0.9 kg an hour.", "Click to turn it up."]
}

test "a resident's note says where they're going, and whether they're cold" {
  var alf = House().residents[1]
  alf.walk(6.0)
  expect describe_resident(alf).lines == ["Going to the bathroom"]

  pip = Resident { ..House().residents[2], is_shivering: true }
  expect describe_resident(pip).lines == ["Playing", "Shivering"]
}

test "a wardrobe's note ends with the figures of the wall behind that very spot" {
  var house = House()
  for _ in 0..10 * 60 { house.step() }
  for cell in house.fittings.wardrobes.flat_map(area => area.cells()) {
    at = plan.center_of(cell)
    note = note_at(house, at.x, at.y) else panic("no note")
    expect note.title == "Wardrobe" and note.lines[2..] == describe_wall(house, cell)
  }

  expect damp_at(house, 3.5, 47.5)[2..] == ["Dew is forming. Damp for over 8 hours", "Mildew 2%"]
}

test "a wardrobe that can't follow the hand still gives the figures of a wall that's behind it" {
  var house = House(), hand = Hand()
  for _ in 0..60 { house.step() }
  hand.press(house.fittings, vec2(4.5, 44.5))
  hand.at = vec2(20.5, 30.5)
  note = note_for(house, hand) else panic("no note")
  expect note.title == "Wardrobe" and note.lines[2..] == describe_wall(house, grid.cell_at(5, 41))
}
