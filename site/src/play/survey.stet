// The figures that the page shows.
import fields
import ../house/house { House }
import ../house/plan { Room }
import ../house/residents { too_cold }
import ../house/stoves { Setting }
import ../house/weather
import ../rules/moisture { Moisture }
import ../rules/stores { Cloth }
import ./arrows { DailyDew, arrow_for, daily_dew }
import ./diary { Diary }
import ./forecast { coal_gone_at }
import ./rounding { dew_milliliters, kilograms, mildew_percent }
import ./trend { Trend }

// `dew` is in milliliters, and `daily_dew` has the figures that `trend` goes by. `mildew` is a
// percentage of a wall that's black all over. The stairs have no stove and no vent.
pub data RoomSurvey {
  room: Room,
  title: Text,
  celsius: Int,
  dew: Int,
  trend: Trend,
  daily_dew: DailyDew?,
  mildew: Int,
  stove: Setting?,
  is_vented: Bool,
}

pub RoomSurvey is fields.Fields

// `came_from` has an amount for each Source, and `went_to` has the air's, the walls' and what was
// vented. They're in tenths of a liter.
pub data Survey {
  minute: Size,
  outdoor_celsius: Int,
  coal_kilograms: Int,
  coal_gone_at: Size?,
  spare_quilts: Int,
  cloth: Cloth,
  shivering: Int,
  came_from: List<Int>,
  went_to: List<Int>,
  rooms: List<RoomSurvey>,
}

pub fn Survey.new(house: House, diary: Diary) -> Survey {
  claim shows_accounts(house.moisture, result.came_from, result.went_to)
  claim (result.coal_kilograms == 0) == (house.coal.left == 0)
  claim result.cloth == house.cloth

  (came_from, went_to) = accounts_of(house.moisture)
  Survey {
    minute: house.minute,
    outdoor_celsius: whole_degrees(weather.at(house.minute).temperature),
    coal_kilograms: kilograms(house.coal.left),
    coal_gone_at: coal_gone_at(diary),
    spare_quilts: house.fittings.quilts.spare,
    cloth: house.cloth,
    shivering: house.residents.count(resident => resident.is_shivering),
    came_from,
    went_to,
    rooms: Room.all.map(room => survey_room(house, room, diary)),
  }
}

// Within a winter no source goes down on the panel, and nor does either total, or Vented.
pub proof fn totals_never_go_back(earlier: House, later: House, diaries: (Diary, Diary)) {
  require later.carries_on_from(earlier)

  claim if Survey(earlier, diaries.0) returns before {
    if Survey(later, diaries.1) returns now {
      (every source in 0..4 { now.came_from[source] >= before.came_from[source] })
        and now.came_from.sum() >= before.came_from.sum()
        and now.went_to.sum() >= before.went_to.sum()
        and now.went_to[2] >= before.went_to[2]
    }
  }
}

fn survey_room(house: House, room: Room, diary: Diary) -> RoomSurvey {
  RoomSurvey {
    room,
    title: room.title,
    celsius: room_degrees(house.air.mean_temperature(room)),
    dew: dew_milliliters(house, room),
    trend: arrow_for(diary, room),
    daily_dew: daily_dew(diary, room),
    mildew: mildew_percent(house, room.cells()),
    stove: house.fittings.stoves.first_where(stove => stove.room == room)?.setting,
    is_vented: house.fittings.is_open(room, :vent),
  }
}

pub fn whole_degrees(celsius: F64) -> Int { celsius.round().to_int_clamped(-99, 99) }

fn room_degrees(celsius: F64) -> Int {
  // A room reads as warm enough just when it is.
  claim if celsius < too_cold { F64(result) < too_cold }
  claim if celsius >= too_cold { F64(result) >= too_cold }

  whole_degrees(celsius.floor())
}

const tenth_of_liter = 100_000_000

// Each source, the walls and what's vented are their own amounts rounded down, and the two sides
// have the same total. That's at most 0.3 L below the true one, rounded down.
spec fn shows_accounts(water: Moisture, came_from: [Int], went_to: [Int]) -> Bool {
  came_from.size == 4
    and went_to.size == 3
    and (every source in 0..4 { came_from[source] == water.released[source] / 100_000_000 })
    and went_to[1] == water.dew.sum() / 100_000_000
    and went_to[2] == water.vented / 100_000_000
    and went_to.sum() == came_from.sum()
    and 0 <= water.released.sum() / 100_000_000 - came_from.sum() <= 3
}

// The air takes up the rounding, since its figure goes up and down anyway.
fn accounts_of(water: Moisture) -> (List<Int>, List<Int>) {
  claim shows_accounts(water, result.0, result.1)

  came_from = water.released.map(amount => Int(amount) / tenth_of_liter)
  (on_walls, vented) = (water.dew.sum() / tenth_of_liter, water.vented / tenth_of_liter)
  (came_from, [came_from.sum() - on_walls - vented, on_walls, vented])
}
