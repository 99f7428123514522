import random
import ../house/refitting { toggle, turn_stove }
import ./accounts { CameFrom, WentTo }
import ./diary { Entry }

test "a new house is dry and clean, with its first air all from the weather" {
  survey = Survey(House(), Diary {})
  tenths = plan.air_cells.size * 47 / 1000
  expect survey.water.came_from == CameFrom { kettles: 0, baths: 0, sleepers: 0, fresh_air: tenths }
  expect survey.water.went_to == WentTo { in_air: tenths, on_walls: 0, vented: 0 }
  expect survey.coal_kilograms == 1400
  expect survey.rooms.all(room => (room.celsius, room.dew, room.mildew) == (16, 0, 0))
  expect survey.rooms[Int(Room.kitchen)].stove == :high
    and survey.rooms[Int(Room.stairs)].stove is none
}

test "after a day, the washhouse is the wettest and the most mildewed room" {
  var house = House()
  for _ in 0..weather.day_minutes { house.step() }
  rooms = Survey(house, Diary {}).rooms
  expect rooms.max_by(room => room.dew)?.room == :washhouse
  expect rooms.max_by(room => room.mildew)?.room == :washhouse
  expect 5 < rooms[Int(Room.washhouse)].mildew < 20
}

// The least whole number that isn't below `part / whole`.
fn is_rounded_up(figure: Int, part: Int, whole: Int) -> Bool {
  (figure - 1) * whole < part <= figure * whole
}

test "each room's row has that room's own figures" {
  var house = House()
  toggle(edit house.fittings, :toe, :vent)
  for edit stove in house.fittings.stoves[..2] { stove.turn_to(:out) }
  for _ in 0..14 * 60 { house.step() }
  survey = Survey(house, Diary {})
  expect survey.rooms.map(row => row.room) == Room.all
  for row in survey.rooms {
    cells = row.room.area.cells().filter(plan.is_indoors)
    celsius = cells.sum(cell => house.air.temperature[cell]) / F64(cells.size)
    expect F64(row.celsius) <= celsius < F64(row.celsius + 1)
    expect is_rounded_up(row.dew, cells.sum(cell => house.moisture.dew[cell]), 1_000_000)
    growth = cells.sum(cell => Int(house.mildew[cell].growth))
    expect is_rounded_up(row.mildew, growth * 100, cells.size * 5 * 24 * 60)
    expect row.is_vented == (row.room == :toe)
    expect (row.stove == :out) == (row.room is :attic | :aglets)
  }

  // At three in the morning, four children are in the attic and their parents are below them.
  expect survey.shivering == 6
}

test "as the nursery cools, its row never says that it's warm enough while children shiver there" {
  var house = House(), minutes = 0
  turn_stove(edit house.fittings, :nursery)
  for _ in 0..5 * 60 {
    house.step()
    survey = Survey(house, Diary {})
    if survey.shivering == 0 { continue }
    expect survey.rooms[Int(Room.nursery)].celsius < 11
    minutes += 1
  }

  expect minutes > 60
}

// What the panel shows every ten minutes of a winter, in which a player now and then works an
// opening or a stove at random.
fn surveys_of_winter(seed: u64) -> List<Survey> {
  var house = House(), diary = Diary {}, surveys = List<Survey>(), dice = random.new(seed)
  while house.minute < weather.spring_minute {
    if dice.below(120) == 0 { house.fittings.toggle(dice.below(plan.openings.size)) }
    if dice.below(360) == 0 {
      house.fittings.turn_stove(dice.below(house.fittings.stoves.size))
    }

    house.step()
    if house.minute % 60 == 0 { diary.entries.push(Entry(house)) }
    if house.minute % 10 == 0 { surveys.push(Survey(house, diary)) }
  }

  surveys
}

test "whatever the player does, an arrow goes by the table's Dew on the hour and a day before" {
  set_time_limit(2m)
  surveys = surveys_of_winter(each(1, 2, 3))
  for survey in surveys {
    hour = survey.minute / 60 * 60
    (now, before) = (
      surveys.first_where(other => other.minute == hour),
      surveys.first_where(other => other.minute == hour - 24 * 60),
    )

    for i, row in survey.rooms {
      (some(today), some(yesterday)) = (now?.rooms[i].dew, before?.rooms[i].dew) else {
        expect row.trend == :steady
        continue
      }

      expect row.daily_dew == DailyDew { minute: hour, today, yesterday }
      margin = max(10.0, F64(yesterday) / 10.0)
      expect (row.trend == :wetter) == (F64(today - yesterday) > margin)
      expect (row.trend == :drier) == (F64(yesterday - today) > margin)
    }
  }
}
