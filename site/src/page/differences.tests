import test_tabs { BrowserTab, css, in_row, role, wait }
import ./steps { hurry_to, open_page, open_washhouse_grate }

with test_tabs

fn difference_of(room: Str) -> Text { in_row(room, css(".difference b")) }

fn tips(tab: BrowserTab) -> List<Text> {
  wait(250ms)
  tab.texts(role(:tooltip))
}

test "the table shows what opening a grate did, with tips for the mouse, a finger and the keys" {
  set_time_limit(8m)
  tab = open_page(first: open_washhouse_grate)
  hurry_to(tab, "Day 5 of 10, 12:00")
  expect tab.texts(css(".difference")) == ["+7", "−1", "−11"]
  expect tab.texts(css(".better")) == ["−1", "−11"] and tab.texts(css(".coal .left")) == ["872 kg"]

  tab.hover(difference_of("Washhouse"))
  expect tips(tab) == ["At 12:00 on day 5: 36%, against 47% if left alone"]
  tab.hover(css("h1"))
  expect tips(tab).is_empty()

  tab.tap(difference_of("Welts' room"))
  expect tips(tab) == ["At 12:00 on day 5: 23%, against 16% if left alone"]
  tab.tap("Play")
  expect tips(tab).is_empty()

  // The tip and the focus outlast the hour.
  tab.press_in("Bathroom vent", "tab")
  while not tab.is_focused(difference_of("Washhouse")) { tab.press("tab") }
  wait(3s)
  expect tips(tab)[0].starts_with("At 13:00 on day 5: ")
  tab.press("escape")
  expect tips(tab).is_empty()
}

test "a winter that's left alone shows no difference, and nor does a second one" {
  set_time_limit(8m)
  tab = open_page()
  expect tab.texts(css(".yardstick button")) == ["Left alone"]
  tab.click("Hurry")
  for _ in 0..117 {
    wait(1s)
    expect tab.count(css(".difference")) == 0
  }

  tab.click("Look round")
  tab.click("Another winter")
  wait(500ms)
  expect tab.texts(css(".yardstick button")) == ["Left alone", "Last winter"]
  expect tab.attribute("Last winter", "aria-pressed") == "true"
  tab.click("Hurry")
  wait(12s)
  expect tab.count(css(".difference")) == 0
}

test "a switch of yardstick shows at once, in a pause" {
  set_time_limit(8m)
  tab = open_page(first: open_washhouse_grate)
  hurry_to(tab, "Spring, 09:00")
  tab.click("Look round")
  expect tab.texts(css(".coal .difference")) == ["−3 kg"] and tab.count(css(".coal .better")) == 0
  tab.hover(css(".coal .difference b"))
  expect tips(tab) == ["At 09:00 in spring: 47 kg, against 50 kg if left alone"]

  open_washhouse_grate(tab)
  tab.click("Another winter")
  wait(500ms)
  hurry_to(tab, "Day 5 of 10, 12:00")
  expect tab.texts(css(".difference")) == ["−7", "+1", "+11"]
  tab.click("Left alone")
  wait(250ms)
  expect tab.count(css(".difference")) == 0 and tab.texts(css(".date")) == ["Day 5 of 10, 12:00"]
}
