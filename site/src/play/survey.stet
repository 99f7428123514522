// The figures that the page shows.
import fields
import ../house/house { House }
import ../house/plan { Room }
import ../house/residents { too_cold }
import ../house/stoves { Setting }
import ../house/weather
import ../rules/stores { Cloth }
import ./accounts { Accounts }
import ./arrows { DailyDew, arrow_for, daily_dew }
import ./diary { Diary }
import ./forecast { coal_gone_at }
import ./rounding { dew_milliliters, kilograms, mildew_percent }
import ./trend { Trend }

// `dew` is in milliliters, and `daily_dew` has the figures that `trend` goes by. `mildew` is a
// percentage of a wall that's black all over. The stairs have no stove and no vent.
pub data RoomSurvey {
  room: Room,
  title: Text,
  celsius: Int,
  dew: Int,
  trend: Trend,
  daily_dew: DailyDew?,
  mildew: Int,
  stove: Setting?,
  is_vented: Bool,
}

pub RoomSurvey is fields.Fields

pub data Survey {
  minute: Size,
  outdoor_celsius: Int,
  coal_kilograms: Int,
  coal_gone_at: Size?,
  spare_quilts: Int,
  cloth: Cloth,
  shivering: Int,
  water: Accounts,
  rooms: List<RoomSurvey>,
}

pub fn Survey.new(house: House, diary: Diary) -> Survey {
  claim result.water.shows(house.moisture)
  claim (result.coal_kilograms == 0) == (house.coal.left == 0)
  claim result.cloth == house.cloth

  Survey {
    minute: house.minute,
    outdoor_celsius: whole_degrees(weather.at(house.minute).temperature),
    coal_kilograms: kilograms(house.coal.left),
    coal_gone_at: coal_gone_at(diary),
    spare_quilts: house.fittings.quilts.spare,
    cloth: house.cloth,
    shivering: house.residents.count(resident => resident.is_shivering),
    water: Accounts(house.moisture),
    rooms: Room.all.map(room => survey_room(house, room, diary)),
  }
}

// Within a winter no source goes down on the panel, and nor does either total, or Vented.
pub proof fn totals_never_go_back(earlier: House, later: House, diaries: (Diary, Diary)) {
  require later.carries_on_from(earlier)

  claim if Survey(earlier, diaries.0) returns before {
    if Survey(later, diaries.1) returns now {
      now.water.came_from.kettles >= before.water.came_from.kettles
        and now.water.came_from.baths >= before.water.came_from.baths
        and now.water.came_from.sleepers >= before.water.came_from.sleepers
        and now.water.came_from.fresh_air >= before.water.came_from.fresh_air
        and now.water.came_from.total() >= before.water.came_from.total()
        and now.water.went_to.total() >= before.water.went_to.total()
        and now.water.went_to.vented >= before.water.went_to.vented
    }
  }
}

fn survey_room(house: House, room: Room, diary: Diary) -> RoomSurvey {
  RoomSurvey {
    room,
    title: room.title,
    celsius: room_degrees(house.air.mean_temperature(room)),
    dew: dew_milliliters(house, room),
    trend: arrow_for(diary, room),
    daily_dew: daily_dew(diary, room),
    mildew: mildew_percent(house, room.cells()),
    stove: house.fittings.stoves.first_where(stove => stove.room == room)?.setting,
    is_vented: house.fittings.is_open(room, :vent),
  }
}

pub fn whole_degrees(celsius: F64) -> Int { celsius.round().to_int_clamped(-99, 99) }

fn room_degrees(celsius: F64) -> Int {
  // A room reads as warm enough just when it is.
  claim if celsius < too_cold { F64(result) < too_cold }
  claim if celsius >= too_cold { F64(result) >= too_cold }

  whole_degrees(celsius.floor())
}
