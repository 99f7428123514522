// The arrows beside the table's Dew figures. They compare the latest hour with the same hour
// yesterday, since every room has a daily rhythm.
import ../house/plan { Room }
import ../house/weather
import ./diary { Diary }
import ./trend { Trend }

// A room's Dew figure at `minute`, and 24 hours earlier.
pub data DailyDew { minute: Size, today: Int, yesterday: Int }

fn DailyDew.trend(self) -> Trend {
  // A trend takes more than 10 ml, and more than a tenth of yesterday's figure.
  claim (result == :wetter) == (@today > @yesterday + 10 and @today * 10 > @yesterday * 11)
  claim (result == :drier) == (@today < @yesterday - 10 and @today * 10 < @yesterday * 9)

  Trend(@today, @yesterday)
}

pub fn daily_dew(diary: Diary, room: Room) -> DailyDew? {
  now = try diary.entries.last()
  earlier = try diary.entries.last_where(entry => entry.minute == now.minute - weather.day_minutes)
  DailyDew { minute: now.minute, today: now.dew[Int(room)], yesterday: earlier.dew[Int(room)] }
}

// A room that's steady has no arrow.
pub fn arrow_for(diary: Diary, room: Room) -> Trend {
  // A room is never called drier unless it has less water than a day before, or wetter unless more.
  claim result == :steady
    or (diary.entries.last() is some(now) and any earlier in diary.entries {
      (today, yesterday) = (now.dew[Int(room)], earlier.dew[Int(room)])
      now.minute - earlier.minute == 24 * 60
        and if result == :drier { today < yesterday } else { today > yesterday }
    })

  daily_dew(diary, room)?.trend() else :steady
}
