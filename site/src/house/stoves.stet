// The stoves, which all burn from the one heap of coal.
import ../rules/stores { Coal }
import ./air { Air }
import ./plan { Area, Room }

// A lit stove is fed until its room is about this warm.
pub table Setting | target: F64? {
  out             | none
  low             | 14.0
  high            | 20.0
}

pub fn Setting.next(self) -> Setting {
  match self {
    :out => :low
    :low => :high
    :high => :out
  }
}

// A gram of coal warms one cell of air by this many degrees.
const degrees_per_gram = 1.0
const grams_per_degree_short = 5.0
pub const most_grams = 18

// `burning` is how many grams it burned in the last minute, unless it has since been put out.
pub type Stove {
  pub readonly room: Room,
  pub readonly column: Int,
  pub readonly setting: Setting,
  pub readonly burning: Size = 0,
}
  // A stove that's out isn't burning, even while the clock is stopped.
  claim @setting != :out or @burning == 0

pub const first_stoves: List<Stove> = [
  Stove { room: :attic, column: 16, setting: :low },
  Stove { room: :aglets, column: 12, setting: :low },
  Stove { room: :parlor, column: 26, setting: :high },
  Stove { room: :brogues, column: 12, setting: :low },
  Stove { room: :nursery, column: 26, setting: :high },
  Stove { room: :welts, column: 12, setting: :low },
  Stove { room: :bathroom, column: 26, setting: :high },
  Stove { room: :washhouse, column: 13, setting: :low },
  Stove { room: :kitchen, column: 43, setting: :high },
  Stove { room: :toe, column: 55, setting: :high },
]

pub fn Stove.area(self) -> Area { Area(@column, @room.area.bottom - 3, 2, 3) }

pub fn Stove.turn_to(edit self, setting: Setting) {
  claim @setting == setting

  @setting = setting
  if setting == :out { @burning = 0 }
}

pub fn Stove.step(edit self, edit air: Air, edit coal: Coal) {
  claim coal.left == old coal.left - @burning
  claim @burning <= most_grams
  claim self == Stove { ..old self, burning: @burning }

  @burning = coal.burn(@appetite(air))
  cells = @area().cells()
  for cell in cells {
    air.temperature[cell] += F64(@burning) * degrees_per_gram / F64(cells.size)
  }
}

fn Stove.appetite(self, air: Air) -> Size {
  target = @setting.target else return 0
  ((target + 1.0 - air.mean_temperature(@room)) * grams_per_degree_short).to_int_clamped(
    0,
    most_grams,
  )
}
