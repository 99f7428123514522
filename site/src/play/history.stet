// What a room's chart shows: both winters, hour by hour.
import ../house/plan { Room }
import ./comparison { Figures, Yardstick }
import ./diary { Diary }
import ./yardsticks { Yardsticks }

// The hour has a mark if there are any `changes`.
pub data Point { key minute: Size, dew: Figures, mildew: Figures, changes: List<Text> }

pub data History { room: Room, yardstick: Yardstick, points: List<Point> }

pub fn History.new(room: Room, diary: Diary, yardsticks: Yardsticks) -> History {
  marks = diary.marks.filter(mark => mark.room == room)
  points = diary.entries.map(entry => {
    hour = yardsticks.beside(entry)
    Point {
      minute: entry.minute,
      dew: hour.dew(room),
      mildew: hour.mildew(room),
      changes: marks.filter(mark => mark.minute == entry.minute).map(mark => mark.text),
    }
  })

  History { room, yardstick: yardsticks.chosen, points }
}

// How far across the chart a point is, from 0.0 to 1.0.
pub fn History.fraction(self, index: Int) -> F64 { F64(index) / F64(max(@points.size - 1, 1)) }
