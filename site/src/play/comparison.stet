// This winter and a yardstick, side by side at one whole hour.
import ../house/plan { Room }
import ../rules/grid { Cell }
import ./calendar { hour_name }
import ./diary { Entry }
import ./rounding { kilograms }
import ./trend { Trend }

// `phrase` goes after a figure or "than", as in "47% last winter".
pub table Yardstick | title: Str    | phrase: Str {
  left_alone        | "Left alone"  | "if left alone"
  last_winter       | "Last winter" | "last winter"
}

// One figure, as the page rounds it. `ours` is this winter's, and `theirs` is the yardstick's.
pub data Figures { ours: Int, theirs: Int }

pub fn Figures.difference(self) -> Int { @ours - @theirs }

// As in "36%, against 47% last winter".
pub fn Figures.against(self, yardstick: Yardstick, unit: Str) -> Text {
  "{@ours.with_commas()}{unit}, against {@theirs.with_commas()}{unit} {yardstick.phrase}"
}

pub data Comparison { yardstick: Yardstick, ours: Entry, theirs: Entry }
  where ours.minute == theirs.minute

pub fn Comparison.minute(self) -> Size { @ours.minute }

pub fn Comparison.coal(self) -> Figures {
  Figures { ours: kilograms(@ours.coal), theirs: kilograms(@theirs.coal) }
}

pub fn Comparison.dew(self, room: Room) -> Figures {
  Figures { ours: @ours.dew[Int(room)], theirs: @theirs.dew[Int(room)] }
}

pub fn Comparison.trend(self, room: Room) -> Trend {
  spec ours = @ours.dew[Int(room)]
  spec theirs = @theirs.dew[Int(room)]

  // A trend takes more than 10 ml, and more than a tenth of the yardstick's figure.
  claim (result == :wetter) == (ours > theirs + 10 and ours * 10 > theirs * 11)
  claim (result == :drier) == (ours < theirs - 10 and ours * 10 < theirs * 9)

  Trend(@dew(room).ours, @dew(room).theirs)
}

pub fn Comparison.mildew(self, room: Room) -> Figures {
  Figures { ours: @ours.mildew[Int(room)], theirs: @theirs.mildew[Int(room)] }
}

pub fn Comparison.square(self, cell: Cell) -> Figures {
  Figures { ours: @ours.squares[cell], theirs: @theirs.squares[cell] }
}

// The room whose mildew is furthest below the yardstick's. A tie goes to the first in the table.
pub fn Comparison.best_room(self) -> Room? {
  claim is_furthest(self, result, -1)

  best = try Room.all.min_by(room => @mildew(room).difference())
  if @mildew(best).difference() < 0 { best } else { none }
}

// The same, for the one that's furthest above.
pub fn Comparison.worst_room(self) -> Room? {
  claim is_furthest(self, result, 1)

  worst = try Room.all.min_by(room => -@mildew(room).difference())
  if @mildew(worst).difference() > 0 { worst } else { none }
}

// `sign` is 1 for above the yardstick, and -1 for below it.
spec fn is_furthest(hour: Comparison, named: Room?, sign: Int) -> Bool {
  every other: Room {
    gap = (hour.ours.mildew[Int(other)] - hour.theirs.mildew[Int(other)]) * sign
    if named is some(room) {
      furthest = (hour.ours.mildew[Int(room)] - hour.theirs.mildew[Int(room)]) * sign
      furthest > 0 and (gap < furthest or (gap == furthest and Int(room) <= Int(other)))
    } else {
      gap <= 0
    }
  }
}

// Two hours with the same record show no difference, make no news and name no room.
pub proof fn alike_hours_never_differ(hour: Comparison, room: Room, cell: Cell) {
  require hour.ours == hour.theirs
  claim hour.coal().difference() == 0 and hour.square(cell).difference() == 0
  claim hour.dew(room).difference() == 0 and hour.mildew(room).difference() == 0
  claim hour.trend(room) == :steady and hour.best_room() is none and hour.worst_room() is none
}

pub fn Comparison.name(self) -> Text { hour_name(@minute()) }
