import shading { vec2 }
import ../house/fittings { Fittings }
import ../house/refitting { toggle }
import ../house/weather
import ../rules/grid

fn winter_with(take fittings: Fittings) -> Verdict {
  var house = House(fittings)
  while house.minute < weather.spring_minute { house.step() }
  Verdict(house)
}

fn open(edit fittings: Fittings, kind: plan.Kind, rooms: [Room]) {
  for room in rooms { toggle(edit fittings, room, kind) }
}

fn headline_of(shivering_hours: Int, mildew: Int) -> Text {
  Verdict {
    mildew,
    worst_room: :toe,
    worst_mildew: mildew,
    shivering_hours,
    coal_kilograms: 0,
  }.headline()
}

test headline_of {
  0, 0      => "Snug as an old boot"
  24, 10    => "Snug as an old boot"
  24, 11    => "A little musty"
  24, 16    => "A little musty"
  24, 17    => "Warm, but black with mildew"
  0, 100    => "Warm, but black with mildew"
  25, 0     => "Dry, but bitterly cold"
  25, 10    => "Dry, but bitterly cold"
  25, 11    => "Cold and clammy"
  3000, 100 => "Cold and clammy"
}

test "a verdict's hours of shivering are added up over everyone" {
  var house = House(), minutes = 0
  for edit stove in house.fittings.stoves { stove.turn_to(:out) }
  for _ in 0..weather.day_minutes {
    house.step()
    minutes += house.residents.count(resident => resident.is_shivering)
  }

  verdict = Verdict(house)
  expect minutes > 100 * 60 and verdict.shivering_hours == minutes / 60
  expect verdict.headline() == "Dry, but bitterly cold"
}

test "left alone, the coal only just lasts, and the house is black with mildew" {
  set_time_limit(2m)
  verdict = winter_with(Fittings())
  expect verdict.headline() == "Warm, but black with mildew" and verdict.worst_room == :washhouse
  expect 0 < verdict.coal_kilograms < 100
}

test "opening every vent burns the coal too soon" {
  set_time_limit(2m)
  var fittings = Fittings()
  open(edit fittings, :vent, plan.living_rooms)
  verdict = winter_with(fittings)
  expect verdict.headline() == "Cold and clammy" and verdict.coal_kilograms == 0
}

test "with some care, the house can be kept both warm and dry" {
  set_time_limit(2m)
  var fittings = Fittings()
  for edit stove in fittings.stoves { stove.turn_to(:low) }
  open(edit fittings, :vent, [:washhouse, :bathroom, :parlor, :attic])
  open(edit fittings, :door, [:aglets, :brogues, :nursery, :welts, :toe])
  for i, at in [
    vec2(15, 22), vec2(24, 22), vec2(15, 33), vec2(24, 33), vec2(15, 44), vec2(53, 55),
  ] {
    fittings.move_wardrobe(i, at)
  }

  for row in [17, 24, 28, 35, 39, 46, 50, 53, 57] { fittings.hang_quilts(grid.cell_at(4, row)) }
  for row in [17, 28, 39, 50] { fittings.hang_quilts(grid.cell_at(7, row)) }
  for column in [5, 8, 11, 28, 31, 34] { fittings.hang_quilts(grid.cell_at(column, 13)) }
  for row in [17, 24, 28, 35] { fittings.hang_quilts(grid.cell_at(35, row)) }
  for (column, row) in [(44, 46), (49, 50), (46, 50), (36, 39)] {
    fittings.hang_quilts(grid.cell_at(column, row))
  }

  verdict = winter_with(fittings)
  expect verdict.headline() == "Snug as an old boot"
}
