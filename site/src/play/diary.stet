// An hourly record of the winter. It's how the page can tell which way things are going.
import ../house/fittings { Fittings }
import ../house/house { House }
import ../house/plan { Room }
import ../house/residents
import ../house/weather

// `wet` counts each room's cells of wet wall, leaving out the glass. `coal` is in grams.
pub data Entry { minute: Size, coal: Size, wet: List<Int>, has_mildew: Bool, is_anyone_cold: Bool }

pub fn Entry.new(house: House) -> Entry {
  Entry {
    minute: house.minute,
    coal: house.coal.left,
    wet: Room.all.map(
      room => room.cells().count(cell => house.moisture.dew[cell] > 0 and not plan.is_glass(cell))
    ),
    has_mildew: house.mildew.any(patch => patch.growth > 0),
    is_anyone_cold: house.residents.any(resident => resident.is_shivering),
  }
}

pub type Trend = drier | steady | wetter

pub data Diary { entries: List<Entry> = [], said: List<Text> = [] }

// Compares the last six hours with the same hours yesterday, since every room has a daily rhythm.
pub fn Diary.trend(self, room: Room) -> Trend {
  if @entries.size < 30 { return :steady }
  (today, yesterday) = (@wet_cell_hours(room, 0), @wet_cell_hours(room, 24))
  margin = max(yesterday / 10, 24)
  if today > yesterday + margin {
    :wetter
  } else if today < yesterday - margin {
    :drier
  } else {
    :steady
  }
}

fn Diary.wet_cell_hours(self, room: Room, hours_ago: Int) -> Int {
  end = @entries.size - hours_ago
  @entries[end - 6..end].sum(entry => entry.wet[Int(room)])
}

// The day on which the coal will be gone if it's burned as fast as in the last day, unless spring
// comes first.
pub fn Diary.last_day_of_coal(self) -> Int? {
  // It never names a day that's over.
  claim if result is some(day) and @entries.last() is some(latest) {
    day >= weather.day_of(latest.minute) or any entry in @entries { entry.minute > latest.minute }
  }

  now = try @entries.last()
  earlier = @entries[max(@entries.size - 25, 0)]
  if earlier.coal <= now.coal { return none }
  gone_at = now.minute + now.coal * (now.minute - earlier.minute) / (earlier.coal - now.coal)
  if gone_at >= weather.spring_minute { return none }
  weather.day_of(gone_at)
}

pub data News { text: Text, is_warning: Bool }

// Returns what there is to say about the new entry. Nothing is said twice in a winter. Many rooms
// can turn at once, so their trends are told one an hour, for as long as they hold.
pub fn Diary.record(edit self, entry: Entry, fittings: Fittings) -> List<News> {
  @entries.push(entry)
  warnings = remarks_on(entry).filter(text => not @said.has(text))
  var news = warnings.map(text => News { text, is_warning: true })
  if @remarks_on_trends(fittings).first_where(text => not @said.has(text)) is some(text) {
    news.push(News { text, is_warning: false })
  }

  @said.append(news.map(item => item.text))
  news
}

fn remarks_on(entry: Entry) -> List<Text> {
  var remarks = List<Text>()
  if entry.has_mildew {
    remarks.push("The first mildew has appeared, where a wall stayed wet for eight hours.")
  }

  if entry.coal == 0 { remarks.push("The coal has run out.") }
  if entry.is_anyone_cold {
    remarks.push(
      "Someone is shivering. A room needs to be {residents.too_cold.to_fixed(0)}°C or more."
    )
  }

  if entry.minute == weather.cold_snap_minute - 36 * 60 {
    remarks.push("Granny Tacket's knee says that a hard frost is on its way.")
  }

  remarks
}

// For each room that's getting drier, this looks for the nearest that's getting wetter and that its
// air can rise to.
fn Diary.remarks_on_trends(self, fittings: Fittings) -> List<Text> {
  wetter = plan.living_rooms.filter(room => @trend(room) == :wetter)
  plan.living_rooms.filter(room => @trend(room) == :drier).filter_map(from => {
    to = try wetter.filter(room => fittings.leads_up(from, room)).max_by(room => room.area.bottom)
    "The {from.phrase()} is drier than yesterday, but upstairs the {to.phrase()} is wetter."
  })
}
