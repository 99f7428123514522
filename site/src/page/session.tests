import test_tabs { BrowserTab, becomes_true, css, wait }
import ../house/fittings { Fittings }
import ../house/plan
import ../house/weather
import ../play/game { Game }
import ../play/playing
import ./steps { make_drafty, open_page }

with test_tabs

fn open_drafty_house() -> BrowserTab {
  tab = open_page()
  tab.click("Pause")
  make_drafty(tab)
  tab
}

fn shows(tab: BrowserTab, text: Str) -> Bool { tab.has_text(css("body"), text) }

test "a warning isn't pushed off the page by other news" {
  set_time_limit(8m)
  tab = open_drafty_house()
  tab.click("Attic stove: low")
  wait(250ms)
  tab.click("Attic stove: high")
  tab.click("Hurry")
  expect becomes_true(2s, () => tab.has_text(css(".weather"), "shivering"))
  expect becomes_true(1s, () => shows(tab, "Someone is shivering"))
  wait(3s)

  // That's the sixth room to be told of.
  expect shows(tab, "The bathroom is drier than if left alone")
    and shows(tab, "Someone is shivering")
}

// All that a game has had to say by this minute, if those doors and vents were opened at 17:00.
fn said_by(minute: Size) -> List<Text> {
  var game = Game()
  playing.play_to(edit game, 17 * 60)
  for i, opening in plan.openings {
    if opening.kind is :door | :vent and opening.room != :attic and not Fittings().open[i] {
      playing.click(edit game, opening.area.center())
    }
  }

  playing.play_to(edit game, minute)
  game.diary.said
}

test "at the usual speed, all the news stays on the page long enough to be read" {
  set_time_limit(8m)
  tab = open_drafty_house()
  news = said_by(2 * weather.day_minutes)
  var seconds_shown = List.filled(news.size, 0)
  tab.click("Play")
  for _ in 0..105 {
    wait(1s)
    for i, text in news {
      if shows(tab, text) { seconds_shown[i] += 1 }
    }
  }

  expect news.size > 5 and seconds_shown.all(seconds => seconds >= 8)
}
