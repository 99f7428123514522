import test_tabs { BoundingBox, BrowserTab, css, role, wait }
import ../house/house { House }
import ../house/plan
import ../house/weather
import ../play/diary { Diary }
import ../play/survey { Survey }
import ./steps {
  canvas, dab, hurry_to, is_inside, open_page, open_washhouse_grate, pause, press_twice, sizes,
}

// The clock stops in spring, so the panel can be compared with a house that was left alone.
fn expect_figures_of_spring(tab: BrowserTab) {
  var house = House()
  while house.minute < weather.spring_minute { house.step() }
  figures = Survey(house, Diary {})
  expect tab.texts(css("tbody tr"))
    == figures.rooms.map(row => "{row.title} {row.celsius} {row.dew} ml {row.mildew}%")

  (from, to) = (figures.water.came_from, figures.water.went_to)
  amounts = [
    from.kettles,
    from.baths,
    from.sleepers,
    from.fresh_air,
    to.in_air,
    to.on_walls,
    to.vented,
  ]
  expect tab.texts(css(".account dd")) == amounts.map(tenths => (F64(tenths) / 10.0).to_fixed(1))
}

test "spring brings a verdict, and then another winter" with test_tabs {
  set_time_limit(8m)
  tab = open_page()
  tab.click("Hurry")
  wait(113s)
  expect tab.texts(css(".date")) == ["Last morning, 03:00"] and tab.count(css("dialog")) == 0

  wait(4s)
  expect tab.texts(css("dialog h2")) == ["Warm, but black with mildew"]
  expect tab.texts(css("dialog dl > div")) == [
    "Mildew 22% Left alone 22%",
    "Shivering 0 h Left alone 0 h",
    "Coal left 50 kg Left alone 50 kg",
  ]
  expect tab.texts(css(".extremes li")) == ["No room's mildew differs."]
  expect tab.has_text(css("dialog"), "The damp corner was in the washhouse")

  tab.click("Look round")
  expect tab.texts(css(".date")) == ["Spring, 09:00"]
  expect tab.texts(css(".outlook")) == ["lasted the winter"]
  expect_figures_of_spring(tab)
  tab.click("Another winter")
  wait(250ms)
  expect tab.attribute("Play", "aria-pressed") == "true"
  expect tab.texts(css(".date")) == ["Day 1 of 10, 16:50"]
  expect not tab.is_visible("Another winter")
}

test "the second winter's verdict is set beside the first's" with test_tabs {
  set_time_limit(8m)
  tab = open_page()
  tab.click("Hurry")
  wait(117s)
  tab.click("Look round")
  for room in plan.living_rooms { tab.click("{room.title} vent") }
  tab.click("Another winter")
  tab.click("Hurry")
  wait(118s)
  expect tab.texts(css("dialog h2")) == ["Cold and clammy"]
  figures = tab.texts(css("dialog dd"))
  expect figures.size == 6 and figures[4] == "0 kg"
  expect [figures[1], figures[3], figures[5]]
    == ["Last winter 22%", "Last winter 0 h", "Last winter 50 kg"]
  expect tab.texts(css(".outlook")) == ["all gone"]
}

test "another winter starts at Play, with the same tool, lens, zoom and quilts" with test_tabs {
  set_time_limit(8m)
  tab = open_page(first: pause)
  tab.click("Quilt")
  tab.click("Warmth")
  dab(tab, 27, 41)
  tab.click("Zoom in")
  hurry_to(tab, "Spring, 09:00")
  tab.click("Another winter")
  wait(250ms)
  expect tab.texts(css(".date")) == ["Day 1 of 10, 16:50"]
  for button in ["Play", "Quilt", "Warmth"] {
    expect tab.attribute(button, "aria-pressed") == "true"
  }

  expect tab.is_enabled("Zoom out") and tab.texts(css(".spare")) == ["231 squares left."]
}

fn verdict_of(tab: BrowserTab) -> List<Text> {
  wait(250ms)
  tab.texts(css("dialog dd, .extremes li"))
}

test "the verdict names the rooms that changed most, against either yardstick" with test_tabs {
  set_time_limit(8m)
  tab = open_page(first: open_washhouse_grate)
  hurry_to(tab, "Spring, 09:00")
  expect verdict_of(tab) == [
    "22%",
    "Left alone 22%",
    "0 h",
    "Left alone 0 h",
    "47 kg",
    "Left alone 50 kg",
    "Mildew is down most in the washhouse: 57%, against 81% if left alone.",
    "Mildew is up most in the Welts' room: 42%, against 24% if left alone.",
  ]

  // Both are done before the next frame, so the vent is opened at 16:50.
  tab.click("Look round")
  tab.click("Another winter")
  tab.click("Welts' room vent")
  wait(500ms)
  hurry_to(tab, "Spring, 09:00")
  expect tab.is_focused(css(".headline"))
  expect verdict_of(tab) == [
    "19%",
    "Last winter 22%",
    "0 h",
    "Last winter 0 h",
    "0 kg",
    "Last winter 47 kg",
    "Mildew is down most in the Welts' room: 15%, against 42% last winter.",
  ]

  tab.click(css("dialog button", text: "Left alone"))
  expect verdict_of(tab)[..6]
    == ["19%", "Left alone 22%", "0 h", "Left alone 0 h", "0 kg", "Left alone 50 kg"]
  expect verdict_of(tab)[6].starts_with("Mildew is down most in the washhouse")

  // It comes back against whichever yardstick has been chosen since.
  tab.click("Look round")
  tab.click("Last winter")
  tab.click("Verdict")
  expect verdict_of(tab)[..2] == ["19%", "Last winter 22%"]
}

test "README.md's example: a grate that's opened in spring moves the next winter's mildew upstairs"
    with test_tabs {
  set_time_limit(8m)
  tab = open_page()
  hurry_to(tab, "Spring, 09:00")
  expect tab.texts(css("dialog h2")) == ["Warm, but black with mildew"]
  expect verdict_of(tab)[..6]
    == ["22%", "Left alone 22%", "0 h", "Left alone 0 h", "50 kg", "Left alone 50 kg"]
  expect tab.has_text(css("dialog"), "The damp corner was in the washhouse, with 81% mildew.")

  tab.click("Look round")
  wait(1s)
  open_washhouse_grate(tab)
  wait(250ms)
  expect tab.texts(css(".note b")) == ["Washhouse: grate open"]
  tab.click("Another winter")
  wait(250ms)
  expect tab.has_text(
    css(".toast"),
    "The washhouse is drier than last winter, but upstairs the Welts' room is wetter.",
  )

  hurry_to(tab, "Spring, 09:00")
  expect verdict_of(tab)[..1] + verdict_of(tab)[6..] == [
    "22%",
    "Mildew is down most in the washhouse: 57%, against 81% last winter.",
    "Mildew is up most in the Welts' room: 42%, against 24% last winter.",
  ]
}

test "Verdict brings back what spring came with, after a stray dab and a change" with test_tabs {
  set_time_limit(8m)
  tab = open_page(first: open_washhouse_grate)
  tab.click("Cloth")
  expect tab.count(role(:button, "Verdict")) == 0
  hurry_to(tab, "Spring, 09:00")
  first = verdict_of(tab)
  expect first[..6]
    == ["22%", "Left alone 22%", "0 h", "Left alone 0 h", "47 kg", "Left alone 50 kg"]
  stray_click(tab)
  expect tab.count(css("dialog")) == 0

  tab.click("Hand")
  open_washhouse_grate(tab)
  wait(250ms)
  expect tab.texts(css(".note b")) == ["Washhouse: grate shut"]
  tab.click("Verdict")
  expect verdict_of(tab) == first and tab.texts(css("dialog h2")) == ["Warm, but black with mildew"]

  tab.click("Another winter")
  wait(250ms)
  expect tab.count(role(:button, "Verdict")) == 0
}

type Away = button | double_click | escape | outside
type Back = click | tap | double_click | double_tap | keys

fn put_away(tab: BrowserTab, way: Away) {
  match way {
    :button => tab.click("Look round")
    :double_click => press_twice(tab, :mouse, "Look round")
    :escape => tab.press("escape")
    :outside => stray_click(tab)
  }

  wait(1s)
}

fn bring_back(tab: BrowserTab, way: Back) {
  match way {
    :click => tab.click("Verdict")
    :tap => tab.tap("Verdict")
    :double_click => press_twice(tab, :mouse, "Verdict")
    :double_tap => press_twice(tab, :finger, "Verdict")
    :keys => {
      while not tab.is_focused("Verdict") { tab.press("tab") }
      tab.press("enter")
    }
  }

  wait(1s)
}

test "however the verdict is put away, it comes back the same, and nothing else changes"
    with test_tabs {
  set_time_limit(8m)
  tab = open_page()
  tab.click("Quilt")
  hurry_to(tab, "Spring, 09:00")
  spring = tab.texts(css("dialog, .panel, .toolbox"))
  for (width, height) in [(1280, 800), (390, 800)] {
    tab.resize(width, height)
    for i, back in Back.all {
      put_away(tab, Away.all[i % Away.all.size])
      expect tab.count(css("dialog")) == 0 and (i == 0 or tab.is_focused("Verdict"))
      (verdict, again) = (tab.bounding_box("Verdict"), tab.bounding_box("Another winter"))
      expect verdict.y == again.y and not verdict.overlaps(again)
      bring_back(tab, back)
      expect tab.texts(css("dialog, .panel, .toolbox")) == spring
    }
  }

  // Nor does a second click on Another winter fall on the house.
  tab.resize(1280, 800)
  press_twice(tab, :mouse, "Another winter")
  expect tab.has_text(css(".date"), "Day 1 of 10")
  expect tab.texts(css(".spare")) == ["240 squares left."] and not tab.is_focused(canvas)
}

// A click that was meant for the house, and falls outside the verdict.
fn stray_click(tab: BrowserTab) {
  box = tab.bounding_box(css("dialog"))
  tab.point_at(css("dialog"), 10.0 - box.x, 300.0 - box.y)
  tab.pointer_down()
  tab.pointer_up()
}

// Whether the verdict shows all of something, without being scrolled any further.
fn is_in_view(tab: BrowserTab, target: Str) -> Bool {
  is_inside(tab.bounding_box(target), tab.bounding_box(css("dialog")))
}

fn expect_at_its_top(tab: BrowserTab) {
  expect is_in_view(tab, css("dialog small", text: "Spring has come"))
  expect is_in_view(tab, css("dialog h2"))
}

test "on a short screen, the verdict opens at its top, at first and when it's brought back"
    with test_tabs {
  set_time_limit(8m)
  tab = open_page(has_touch_screen: true)
  for (width, height) in [(844, 390), (360, 640)] {
    tab.resize(width, height)
    hurry_to(tab, "Spring, 09:00")
    expect_at_its_top(tab)
    tab.click("Look round")
    wait(1s)
    tab.click("Verdict")
    expect_at_its_top(tab)
    tab.click("Another winter")
    wait(1s)
  }
}

test "at any size, the verdict opens at its top, and Tab brings each button into view"
    with test_tabs {
  set_time_limit(8m)
  tab = open_page(has_touch_screen: true)
  hurry_to(tab, "Spring, 09:00")
  for (width, height) in sizes {
    tab.press("escape")
    tab.resize(width, height)
    tab.press_in("Verdict", "enter")
    expect_at_its_top(tab)
    window = BoundingBox { x: 0.0, y: 0.0, width: F64(width), height: F64(height) }
    expect is_inside(tab.bounding_box(css("dialog h2")), window)
    for button in ["Look round", "Another winter"] {
      tab.press("tab")
      expect tab.is_focused(button)
        and tab.bounding_box(button).overlaps(tab.bounding_box(css("dialog")))
    }
  }
}

test "Another winter covers no figure or control, however the page is scrolled" with test_tabs {
  set_time_limit(8m)
  tab = open_page()
  hurry_to(tab, "Spring, 09:00")
  tab.click("Look round")
  for (width, height) in [
    (1280, 800), (1025, 640), (1024, 640), (700, 500), (320, 640), (390, 800),
  ] {
    tab.resize(width, height)
    tab.click(css(".room", text: "Welts' room"))
    wait(250ms)
    button = tab.bounding_box(css(".again"))
    others = tab.bounding_boxes(css(".panel > *, .toolbox, .zoomable-buttons"))
    expect tab.count(css(".chart")) == 1 and not others.any(box => box.overlaps(button))

    // It keeps its place on the page, so no other scroll would bring it over them.
    (picture, tools) = (tab.bounding_box(canvas), tab.bounding_box(css(".toolbox")))
    if width < 640 {
      expect button.y == tools.y + tools.height
    } else {
      expect (button.x - picture.x, button.y - picture.y) == (16.0, 16.0)
    }
  }

  expect tab.bounding_box(canvas).y < 0.0
  tab.tap("Another winter")
  wait(250ms)
  expect tab.texts(css(".date")) == ["Day 1 of 10, 16:50"]
}
