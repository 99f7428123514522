import ../house/house { House }
import ../house/plan { Room }
import ../house/refitting { toggle }
import ./arrows { arrow_for, daily_dew }
import ./diary { Diary }
import ./game { Game }
import ./playing {
  alike, click, hour, hour_with, latest, play_to, send, uneventful, washhouse_grate,
}

test "trouble is said to have gone upstairs only if the air could have taken it there" {
  var fittings = Fittings()
  hour = hour_with([(:bathroom, 20), (:nursery, 60), (:attic, 60), (:kitchen, 60)])
  expect moves_upstairs(hour, fittings).is_empty()

  toggle(edit fittings, :bathroom, :door)
  expect moves_upstairs(hour, fittings)
    == ["The bathroom is drier than if left alone, but upstairs the attic is wetter."]

  toggle(edit fittings, :bathroom, :grate)
  expect moves_upstairs(hour, fittings)
    == ["The bathroom is drier than if left alone, but upstairs the nursery is wetter."]
}

test "the first mildew is told of, once a wall has been wet for eight hours" {
  var house = House()
  for _ in 0..8 * 60 { house.step() }
  expect warnings(Entry(house)).is_empty()

  house.step()
  expect warnings(Entry(house))
    == ["The first mildew has appeared, where a wall stayed wet for eight hours."]
}

test "the news tells of shivering, and warns of the frost before it comes" {
  quiet = uneventful(5000).entries[0]
  expect warnings(Entry { ..quiet, is_anyone_cold: true })
    == ["Someone is shivering. A room needs to be 11°C or more."]

  hours = List.filled_by(250, hour => Entry { ..quiet, minute: hour * 60 })
  warned = hours.filter(entry => not warnings(entry).is_empty())
  expect warned.map(entry => entry.minute) == [(5 * 24 + 12) * 60]
}

fn news_of(edit newsdesk: Newsdesk, hour: Comparison) -> List<News> {
  newsdesk.add_hour(hour, Fittings())
  newsdesk.take_news()
}

test "nothing is said twice" {
  var newsdesk = Newsdesk()
  hour = alike(uneventful(0).entries[29])
  expect news_of(edit newsdesk, hour) == [News { text: "The coal has run out.", is_warning: true }]
  expect news_of(edit newsdesk, hour).is_empty()
}

test "when two rooms turn at once, one is told of now and the other an hour later" {
  var newsdesk = Newsdesk()
  hour = hour_with([(:kitchen, 0), (:parlor, 0), (:attic, 100)])
  hours = List.filled_by(3, _ => news_of(edit newsdesk, hour))
  expect hours.map(news => news.map(item => item.text)) == [
    ["The parlor is drier than if left alone, but upstairs the attic is wetter."],
    ["The kitchen is drier than if left alone, but upstairs the attic is wetter."],
    [],
  ]
}

// Plays on to this hour of a day, and returns the news of trends that came on the way.
fn run_to(edit game: Game, day: Int, hour: Int) -> List<Text> {
  play_to(edit game, playing.hour(day, hour))
  game.take_news().filter(item => not item.is_warning).map(item => item.text)
}

fn figures(diary: Diary, room: Room) -> (Int, Int)? {
  daily_dew(diary, room).map(daily => (daily.yesterday, daily.today))
}

test "left alone, the arrows go by yesterday's dew, and there's no news of damp going upstairs" {
  set_time_limit(2m)
  var game = Game()
  expect run_to(edit game, 2, 13).is_empty()
  expect Room.all.all(room => arrow_for(game.diary, room) == :steady)
  expect run_to(edit game, 2, 19).is_empty()
  expect arrow_for(game.diary, :kitchen) == :steady and figures(game.diary, :kitchen) == (123, 123)

  expect run_to(edit game, 2, 20).is_empty()
  expect [Room.aglets, :toe, :kitchen, :stairs].map(room => arrow_for(game.diary, room))
    == [:wetter, :wetter, :drier, :steady]
  expect [Room.aglets, :toe, :kitchen, :stairs].map(room => figures(game.diary, room))
    == [(47, 110), (29, 40), (152, 132), (1, 0)]
  expect run_to(edit game, 11, 9).is_empty()
}

const washhouse_news =
  "The washhouse is drier than if left alone, but upstairs the Welts' room is wetter."

fn dew_of(game: Game, room: Room) -> (Int, Int) {
  (latest(game).dew(room).ours, latest(game).dew(room).theirs)
}

test "a grate that's opened at the start makes the news at midnight, and only then" {
  set_time_limit(2m)
  var game = Game()
  click(edit game, washhouse_grate)
  expect run_to(edit game, 1, 23).is_empty() and dew_of(game, :washhouse) == (439, 487)
  expect run_to(edit game, 2, 0) == [washhouse_news]
  expect dew_of(game, :washhouse) == (434, 487) and dew_of(game, :welts) == (140, 78)
  expect run_to(edit game, 11, 9).is_empty()
}

test "a grate that's opened on day 5 makes the news that evening, and as the next winter opens" {
  set_time_limit(2m)
  var game = Game()
  expect run_to(edit game, 5, 12).is_empty()
  click(edit game, washhouse_grate)
  expect run_to(edit game, 5, 19).is_empty()
  expect run_to(edit game, 5, 20) == [washhouse_news]
  expect dew_of(game, :washhouse) == (572, 636) and dew_of(game, :welts) == (216, 146)
  expect run_to(edit game, 5, 21).is_empty()
  expect figures(game.diary, :washhouse) == (677, 593) and figures(game.diary, :welts) == (153, 224)

  _ = run_to(edit game, 11, 9)
  send(edit game, :next_winter)
  expect run_to(edit game, 1, 16)
    == ["The washhouse is drier than last winter, but upstairs the Welts' room is wetter."]

  send(edit game, :choose_yardstick(:left_alone))
  expect run_to(edit game, 1, 16).is_empty() and run_to(edit game, 2, 12) == [washhouse_news]
}
