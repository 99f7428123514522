import test_tabs { BrowserTab, becomes_true, css, wait }
import ../house/fittings { Fittings }
import ../house/house { House }
import ../house/plan
import ../house/weather
import ../play/diary { Diary, Entry }
import ./steps { click_at, open_page }

with test_tabs

// With every door and vent open, most rooms are drier on the second evening than on the first, and
// the attic is wetter. That's a lot of news at once.
fn open_drafty_house() -> BrowserTab {
  tab = open_page()
  tab.click("Pause")
  for i, opening in plan.openings {
    if opening.kind == :vent { tab.click("{opening.room.title} vent") }
    if opening.kind == :door and not Fittings().open[i] {
      click_at(tab, opening.area.center().x, opening.room.floor() - 1)
    }
  }

  tab
}

fn shows(tab: BrowserTab, text: Str) -> Bool { tab.has_text(css("body"), text) }

test "a warning isn't pushed off the page by other news" {
  set_time_limit(8m)
  tab = open_drafty_house()
  tab.click("Hurry")
  expect becomes_true(15s, () => shows(tab, "Day 2 of 10, 16:"))
  tab.click("Play")
  expect becomes_true(5s, () => shows(tab, "Day 2 of 10, 16:50"))
  tab.click("Toe stove: high")
  tab.click("Hurry")
  expect becomes_true(2s, () => shows(tab, "2 shivering"))
  expect becomes_true(1s, () => shows(tab, "Someone is shivering"))
  wait(3s)
  expect shows(tab, "is drier than yesterday") and shows(tab, "Someone is shivering")
}

// All that a game has had to say by this minute, if its doors and vents were opened at 17:00.
fn said_by(minute: Size) -> List<Text> {
  var house = House(), diary = Diary {}
  while house.minute < minute {
    for i, opening in plan.openings {
      is_shut = opening.kind is :door | :vent and not house.fittings.open[i]
      if is_shut and house.minute == 17 * 60 { house.fittings.toggle(i) }
    }

    house.step()
    if house.minute % 60 == 0 { _ = diary.record(Entry(house), house.fittings) }
  }

  diary.said
}

test "at the usual speed, all the news stays on the page long enough to be read" {
  set_time_limit(8m)
  tab = open_drafty_house()
  news = said_by(2 * weather.day_minutes)
  var seconds_shown = List.filled(news.size, 0)
  tab.click("Play")
  for _ in 0..105 {
    wait(1s)
    for i, text in news {
      if shows(tab, text) { seconds_shown[i] += 1 }
    }
  }

  expect news.size > 5 and seconds_shown.all(seconds => seconds >= 8)
}
