// An hourly record of the winter. It's how the page can tell which way things are going.
import ../house/fittings { Fittings }
import ../house/house { House }
import ../house/plan { Room }
import ../house/residents
import ../house/weather
import ../rules/grid
import ./comparison { Comparison }
import ./rounding { dew_milliliters, mildew_percent }

// `dew` and `mildew` have each room's figure, and `squares` has each cell's percentage of mildew.
// `coal` is in grams.
pub data Entry {
  minute: Size,
  coal: Size,
  dew: List<Int>,
  mildew: List<Int>,
  squares: List<u8>,
  has_mildew: Bool,
  is_anyone_cold: Bool,
}
  where dew.size == Room.all.size
    and mildew.size == Room.all.size
    and squares.size == grid.cell_count

pub fn Entry.new(house: House) -> Entry {
  Entry {
    minute: house.minute,
    coal: house.coal.left,
    dew: Room.all.map(room => dew_milliliters(house, room)),
    mildew: Room.all.map(room => mildew_percent(house, room.cells())),
    squares: house.mildew.map(patch => u8(patch.percent())),
    has_mildew: house.mildew.any(patch => patch.growth > 0),
    is_anyone_cold: house.residents.any(resident => resident.is_shivering),
  }
}

pub data Diary { entries: List<Entry> = [], said: List<Text> = [] }

pub data News { text: Text, is_warning: Bool }

// Returns what there is to say about the new hour. Nothing is said twice in a winter. Many rooms
// can turn at once, so their trends are told one an hour, for as long as they hold.
pub fn Diary.record(edit self, hour: Comparison, fittings: Fittings) -> List<News> {
  @entries.push(hour.ours)
  warnings = remarks_on(hour.ours).filter(text => not @said.has(text))
  var news = warnings.map(text => News { text, is_warning: true })
  if remarks_on_trends(hour, fittings).first_where(text => not @said.has(text)) is some(text) {
    news.push(News { text, is_warning: false })
  }

  @said.append(news.map(item => item.text))
  news
}

fn remarks_on(entry: Entry) -> List<Text> {
  var remarks = List<Text>()
  if entry.has_mildew {
    remarks.push("The first mildew has appeared, where a wall stayed wet for eight hours.")
  }

  if entry.coal == 0 { remarks.push("The coal has run out.") }
  if entry.is_anyone_cold {
    remarks.push(
      "Someone is shivering. A room needs to be {residents.too_cold.to_fixed(0)}°C or more."
    )
  }

  if entry.minute == weather.cold_snap_minute - 36 * 60 {
    remarks.push("Granny Tacket's knee says that a hard frost is on its way.")
  }

  remarks
}

// For each room that's drier than in the yardstick, this looks for the nearest that's wetter and
// that its air can rise to.
fn remarks_on_trends(hour: Comparison, fittings: Fittings) -> List<Text> {
  wetter = plan.living_rooms.filter(room => hour.trend(room) == :wetter)
  plan.living_rooms.filter(room => hour.trend(room) == :drier).filter_map(from => {
    to = try wetter.filter(room => fittings.leads_up(from, room)).max_by(room => room.area.bottom)
    "The {from.phrase()} is drier than {hour.yardstick.phrase}, but upstairs the {to.phrase()} is wetter."
  })
}
