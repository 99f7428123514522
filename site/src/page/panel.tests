import test_tabs { BrowserTab, becomes_true, css, in_row, role, wait }
import ../house/house { House }
import ../house/plan
import ../play/diary { Diary, Entry }
import ./steps { canvas, click_at, open_page, point_at }

with test_tabs

fn tenths_in(tab: BrowserTab, selector: Str) -> List<Int> {
  tab.texts(css(selector))
    .map(text => text.replace(".", "").replace(" L", "").to_int() else panic("not a number"))
}

test "the panel shows the first afternoon" {
  tab = open_page()
  expect tab.is_visible("This page needs WebGPU to draw the house.")
  expect tab.texts(css(".date")) == ["Day 1 of 10, 17:00"]
  expect tab.texts(css(".weather")) == ["0°C outside"]
  expect tab.texts(css(".coal .left")) == ["1,380 kg"]
  expect tab.texts(css(".source dt")) == ["Kettles", "Baths", "Sleepers", "Fresh air"]
  expect tab.texts(css(".place dt")) == ["In the air", "On walls", "Vented"]
  expect tab.texts(css("tbody tr")).size == 11
  expect tab.texts(css("tbody tr"))[10] == "Stairs 13 0 ml 0%"
}

test "a day later, both sides of the water's accounts add up to the same total" {
  set_time_limit(8m)
  tab = open_page()
  tab.click("Hurry")
  wait(12s)
  expect tab.has_text(css(".date"), "Day 2 of 10, 17:00")
  (from, to) = (tenths_in(tab, ".source dd"), tenths_in(tab, ".place dd"))
  expect tenths_in(tab, ".total") == [from.sum(), from.sum()] and to.sum() == from.sum()
  expect from.all(tenths => tenths > 10) and to[1] < to[0] < to[2]
}

test "the clock stops while it's paused, and the switches still work" {
  set_time_limit(8m)
  tab = open_page()
  tab.click("Pause")
  wait(500ms)
  date = tab.texts(css(".date"))
  tab.click("Nursery stove: high")
  tab.click("Nursery vent")
  wait(5s)
  expect tab.texts(css(".date")) == date
  expect tab.is_visible("Nursery stove: out") and tab.is_visible("Parlor stove: high")
  expect tab.attribute("Nursery vent", "aria-pressed") == "true"
  expect tab.attribute("Parlor vent", "aria-pressed") == "false"

  tab.click("Hurry")
  wait(3s)
  expect tab.has_text(css(".weather"), "2 shivering")
}

test "the page fits a phone" {
  tab = open_page()
  tab.resize(390, 800)
  expect not tab.overflows_horizontally(css("html"))
  expect tab.bounding_box(css("canvas")).height > 300.0
}

test "opening the washhouse's grate is reported to have moved the damp upstairs" {
  set_time_limit(8m)
  tab = open_page()
  tab.click("Hurry")
  expect becomes_true(4s, () => tab.has_text(css("body"), "The first mildew has appeared"))
  wait(18s)
  expect not tab.has_text(css("body"), "The washhouse is drier")

  click_at(tab, 8, 48.5)
  news = "The washhouse is drier than if left alone, but upstairs the Welts' room is wetter."
  expect becomes_true(18s, () => tab.has_text(css("body"), news))

  // The arrows go by yesterday, and take longer to turn.
  expect becomes_true(12s, () => tab.is_visible(in_row("Washhouse", css(".drier"))))
  expect tab.is_visible(in_row("Welts' room", css(".wetter")))
}

test "with every vent open, the panel warns that the coal won't last" {
  set_time_limit(8m)
  tab = open_page()
  expect tab.texts(css(".outlook")) == ["will last, at this rate"]
  for room in plan.living_rooms { tab.click("{room.title} vent") }
  tab.click("Hurry")
  wait(12s)
  expect tab.texts(css(".outlook")) == ["gone on day 8, at this rate"]
}

test "a wall's note is clear of the toolbox, even when that's at its tallest" {
  tab = open_page()
  tab.click("Quilt")
  point_at(tab, 13, 44)
  wait(250ms)
  expect tab.texts(css(".note b")) == ["Welts' room"]
  expect not tab.bounding_box(css(".note")).overlaps(tab.bounding_box(css(".toolbox")))
}

test "coal that will be gone in the winter's last hours isn't said to go on the day before" {
  // It's 03:00 after the tenth day, and 10 kg will last two hours.
  entry = Entry { ..Entry(House()), minute: (10 * 24 + 3) * 60, coal: 10_000 }
  diary = Diary { entries: [Entry { ..entry, minute: entry.minute - 60, coal: 15_000 }, entry] }
  expect coal_outlook(Survey(House(), diary)) == "gone on the last morning, at this rate"
}

test "an arrow's tip gives the hour and both figures, and keeps to them until the next hour" {
  set_time_limit(8m)
  tab = open_page()
  tab.click("Hurry")
  wait(13s)
  tab.click("Play")
  arrow = in_row("Aglets' room", css(".wetter"))
  for time in ["20:00", "20:50"] {
    expect becomes_true(5s, () => tab.has_text(css(".date"), "Day 2 of 10, {time}"))
    expect tab.attribute(arrow, "data-tip") == "At 20:00: 110 ml today, 47 ml yesterday"
    expect tab.is_visible(in_row("Kitchen", css(".drier")))
    expect not tab.is_visible(in_row("Stairs", css(".trend")))
  }

  tab.hover(arrow)
  wait(1s)
  expect tab.has_text(role(:tooltip), "At 21:00: ")
}

// The picture always fits the whole house, so that's in view if the canvas is.
fn expect_house_and_clock_in_view(tab: BrowserTab, width: Int, height: Int) {
  tab.resize(width, height)
  parts = [canvas, css(".date"), role(:group, "Speed"), css(".coal"), css(".fuel")]
  boxes = parts.map(part => tab.bounding_box(part))
  for box in boxes {
    expect box.x >= 0.0 and box.x + box.width <= F64(width)
    expect box.y >= 0.0 and box.y + box.height <= F64(height)
  }

  toolbox = tab.bounding_box(css(".toolbox"))
  expect boxes[1..].all(box => not box.overlaps(toolbox))
}

test "at 1024 by 640 the whole house, the date, the speeds and the coal are in view" {
  tab = open_page()
  expect_house_and_clock_in_view(tab, 1024, 640)
  expect not tab.bounding_box(css(".toolbox")).overlaps(tab.bounding_box(canvas))
}

test "the house and the clock are in view together, in a window of any usual size" {
  set_time_limit(4m)
  tab = open_page()
  for tool in ["Hand", "Quilt"] {
    tab.resize(1280, 800)
    tab.click(tool)
    for width in [667, 768, 844, 1000, 1024, 1025, 1280, 1920] {
      for height in [375, 500, 640, 768, 1024] {
        expect_house_and_clock_in_view(tab, width, height)
      }
    }

    expect_house_and_clock_in_view(tab, 390, 800)
  }
}

test "at 1024 by 640 the tools, every lens with its key, and the yardstick are in view" {
  tab = open_page()
  tab.resize(1024, 640)
  tab.click("Quilt")
  for lens in ["House", "Vapor", "Warmth", "Change"] {
    tab.click(lens)
    expect_house_and_clock_in_view(tab, 1024, 640)
    for box in tab.bounding_boxes(css(".toolbox .segmented, .toolbox .hint, .yardstick")) {
      expect box.x + box.width <= 1024.0 and box.y + box.height <= 640.0
    }
  }
}
