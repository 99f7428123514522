// What a room's chart shows: both winters, hour by hour.
import ../house/plan { Room }
import ./comparison { Figures, Yardstick }
import ./diary { Diary }
import ./marks { Marks }
import ./yardsticks { Yardsticks }

// `marks` has the words of that hour's marks.
pub data Point { key minute: Size, dew: Figures, mildew: Figures, marks: List<Text> }

pub data History { room: Room, yardstick: Yardstick, points: List<Point> }

pub fn History.new(room: Room, diary: Diary, marks: Marks, yardsticks: Yardsticks) -> History {
  in_room = marks.all.filter(mark => mark.room == room)
  points = diary.entries.map(entry => {
    hour = yardsticks.beside(entry)
    Point {
      minute: entry.minute,
      dew: hour.dew(room),
      mildew: hour.mildew(room),
      marks: in_room.filter(mark => mark.minute == entry.minute).map(mark => mark.text),
    }
  })

  History { room, yardstick: yardsticks.chosen, points }
}

// How far across the chart a point is, from 0.0 to 1.0.
pub fn History.fraction(self, index: Int) -> F64 { F64(index) / F64(max(@points.size - 1, 1)) }

// The position of the picked hour, or else of the latest.
pub fn History.index_of(self, picked: Size?) -> Int {
  @points.find_where(point => point.minute == picked) else (@points.size - 1)
}

// The hour that's some way on from the picked one. It stops at either end of the chart.
pub fn History.hour_after(self, picked: Size?, hours: Int) -> Size {
  @points[(@index_of(picked) + hours).clamp(0, @points.size - 1)].minute
}

// The hour that's nearest to a place across the chart. An hour can be as narrow as a pixel, so one
// with a mark comes first if it's within `reach`.
pub fn History.hour_near(self, fraction: F64, reach: F64) -> Size {
  nearest = List.filled_by(@points.size, i => i).sorted_by(i => {
    ((@fraction(i) - fraction).abs() * 1_000_000.0).to_int_clamped()
  })

  marked = nearest.first_where(i => {
    not @points[i].marks.is_empty() and (@fraction(i) - fraction).abs() < reach
  })

  @points[marked else nearest[0]].minute
}
