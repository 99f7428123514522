// An hourly record of the winter. The arrows, the forecast, the news and the charts all go by it.
import ../house/house { House }
import ../house/plan { Room }
import ../rules/grid
import ./rounding { dew_milliliters, mildew_percent }

// `dew` and `mildew` have each room's figure, and `squares` has each cell's percentage of mildew.
// `coal` is in grams.
pub data Entry {
  minute: Size,
  coal: Size,
  dew: List<Int>,
  mildew: List<Int>,
  squares: List<u8>,
  has_mildew: Bool,
  is_anyone_cold: Bool,
}
  where dew.size == Room.all.size
    and mildew.size == Room.all.size
    and squares.size == grid.cell_count

pub fn Entry.new(house: House) -> Entry {
  Entry {
    minute: house.minute,
    coal: house.coal.left,
    dew: Room.all.map(room => dew_milliliters(house, room)),
    mildew: Room.all.map(room => mildew_percent(house, room.cells())),
    squares: house.mildew.map(patch => u8(patch.percent())),
    has_mildew: house.mildew.any(patch => patch.growth > 0),
    is_anyone_cold: house.residents.any(resident => resident.is_shivering),
  }
}

pub data Diary { entries: List<Entry> = [] }
