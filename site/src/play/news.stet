// The news: warnings about the house, and word of damp that has moved upstairs.
import ../house/fittings { Fittings }
import ../house/plan
import ../house/residents
import ../house/weather
import ./comparison { Comparison }
import ./diary { Entry }

pub data News { text: Text, is_warning: Bool }

// A winter's news. `said` has all of it, and `untaken` has what the page hasn't yet come for.
pub type Newsdesk { pub readonly said: List<Text> = [], untaken: List<News> = [] }

pub fn Newsdesk.new() -> Newsdesk { Newsdesk {} }

// Call this on each hour. Nothing is said twice in a winter. Many rooms can turn at once, so their
// trends are told one an hour, for as long as they hold.
pub fn Newsdesk.add_hour(edit self, hour: Comparison, fittings: Fittings) {
  for text in warnings(hour.ours) {
    if not @said.has(text) { @say(News { text, is_warning: true }) }
  }

  if moves_upstairs(hour, fittings).first_where(text => not @said.has(text)) is some(text) {
    @say(News { text, is_warning: false })
  }
}

fn Newsdesk.say(edit self, take news: News) {
  @said.push(news.text)
  @untaken.push(news)
}

// Returns the news since this was last called.
pub fn Newsdesk.take_news(edit self) -> List<News> { replace(edit @untaken, []) }

fn warnings(entry: Entry) -> List<Text> {
  var texts = List<Text>()
  if entry.has_mildew {
    texts.push("The first mildew has appeared, where a wall stayed wet for eight hours.")
  }

  if entry.coal == 0 { texts.push("The coal has run out.") }
  if entry.is_anyone_cold {
    texts.push(
      "Someone is shivering. A room needs to be {residents.too_cold.to_fixed(0)}°C or more."
    )
  }

  if entry.minute == weather.cold_snap_minute - 36 * 60 {
    texts.push("Granny Tacket's knee says that a hard frost is on its way.")
  }

  texts
}

// For each room that's drier than in the yardstick, this looks for the nearest that's wetter and
// that its air can rise to.
fn moves_upstairs(hour: Comparison, fittings: Fittings) -> List<Text> {
  wetter = plan.living_rooms.filter(room => hour.trend(room) == :wetter)
  plan.living_rooms.filter(room => hour.trend(room) == :drier).filter_map(from => {
    to = try wetter.filter(room => fittings.leads_up(from, room)).max_by(room => room.area.bottom)
    "The {from.phrase()} is drier than {hour.yardstick.phrase}, but upstairs the {to.phrase()} is wetter."
  })
}
