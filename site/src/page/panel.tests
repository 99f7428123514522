import test_tabs { BrowserTab, becomes_true, css, in_row, role, wait }
import ../house/house { House }
import ../house/plan
import ../play/diary { Diary, Entry }
import ./steps { dab, open_page, pause_with_cloth }

with test_tabs

fn tenths_in(tab: BrowserTab, selector: Str) -> List<Int> {
  tab.texts(css(selector))
    .map(text => text.replace(".", "").replace(" L", "").to_int() else panic("not a number"))
}

test "the panel shows the first afternoon" {
  tab = open_page()
  expect tab.is_visible("This page needs WebGPU to draw the house.")
  expect tab.texts(css(".date")) == ["Day 1 of 10, 17:00"]
  expect tab.texts(css(".weather")) == ["0°C outside"]
  expect tab.texts(css(".coal .left")) == ["1,380 kg"]
  expect tab.texts(css(".source dt")) == ["Kettles", "Baths", "Sleepers", "Fresh air"]
  expect tab.texts(css(".place dt")) == ["In the air", "On walls", "Vented"]
  expect tab.texts(css("tbody tr")).size == 11
  expect tab.texts(css("tbody tr"))[10] == "Stairs 13 0 ml 0%"
}

test "a day later, both sides of the water's accounts add up to the same total" {
  set_time_limit(8m)
  tab = open_page()
  tab.click("Hurry")
  wait(12s)
  expect tab.has_text(css(".date"), "Day 2 of 10, 17:00")
  (from, to) = (tenths_in(tab, ".source dd"), tenths_in(tab, ".place dd"))
  expect tenths_in(tab, ".total") == [from.sum(), from.sum()] and to.sum() == from.sum()
  expect from.all(tenths => tenths > 10) and to[1] < to[0] < to[2]
}

test "the clock stops while it's paused, and the switches still work" {
  set_time_limit(8m)
  tab = open_page()
  tab.click("Pause")
  wait(500ms)
  date = tab.texts(css(".date"))
  tab.click("Nursery stove: high")
  tab.click("Nursery vent")
  wait(5s)
  expect tab.texts(css(".date")) == date
  expect tab.is_visible("Nursery stove: out") and tab.is_visible("Parlor stove: high")
  expect tab.attribute("Nursery vent", "aria-pressed") == "true"
  expect tab.attribute("Parlor vent", "aria-pressed") == "false"

  tab.click("Hurry")
  wait(3s)
  expect tab.has_text(css(".weather"), "2 shivering")
}

test "with every vent open, the panel warns that the coal won't last" {
  set_time_limit(8m)
  tab = open_page()
  expect tab.texts(css(".outlook")) == ["will last, at this rate"]
  for room in plan.living_rooms { tab.click("{room.title} vent") }
  tab.click("Hurry")
  wait(12s)
  expect tab.texts(css(".outlook")) == ["gone on day 8, at this rate"]
}

test "coal that will be gone in the winter's last hours isn't said to go on the day before" {
  // It's 03:00 after the tenth day, and 10 kg will last two hours.
  entry = Entry { ..Entry(House()), minute: (10 * 24 + 3) * 60, coal: 10_000 }
  diary = Diary { entries: [Entry { ..entry, minute: entry.minute - 60, coal: 15_000 }, entry] }
  expect coal_outlook(Survey(House(), diary)) == "gone on the last morning, at this rate"
}

test "an arrow's tip gives the hour and both figures, and keeps to them until the next hour" {
  set_time_limit(8m)
  tab = open_page()
  tab.click("Hurry")
  wait(13s)
  tab.click("Play")
  arrow = in_row("Aglets' room", css(".wetter"))
  for time in ["20:00", "20:50"] {
    expect becomes_true(5s, () => tab.has_text(css(".date"), "Day 2 of 10, {time}"))
    expect tab.attribute(arrow, "data-tip") == "At 20:00: 110 ml today, 47 ml yesterday"
    expect tab.is_visible(in_row("Kitchen", css(".drier")))
    expect not tab.is_visible(in_row("Stairs", css(".trend")))
  }

  tab.hover(arrow)
  wait(1s)
  expect tab.has_text(role(:tooltip), "At 21:00: ")
}

test "the table sorts by Dew either way, and keeps in order as dew is wiped up" {
  tab = open_page(first: pause_with_cloth)
  heading = css("th button", text: "Dew")
  tab.click(heading)
  expect tab.texts(css(".room")) == [
    "Stairs", "Parlor", "Nursery", "Attic", "Toe", "Bathroom", "Aglets' room", "Brogues' room",
    "Welts' room", "Kitchen", "Washhouse",
  ]

  tab.click(heading)
  expect tab.texts(css(".room"))[..5]
    == ["Washhouse", "Kitchen", "Welts' room", "Aglets' room", "Brogues' room"]
  dab(tab, 35, 52)
  expect tab.texts(css(".room"))[..3] == ["Washhouse", "Welts' room", "Kitchen"]
}
