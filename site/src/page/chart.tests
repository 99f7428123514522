import test_tabs { BrowserTab, becomes_true, css, role, wait }
import ../house/plan { Room }
import ./steps {
  Device, canvas, choose_by_keys, dab, dew_in, drag, hurry_to, move_marker_to, open_page,
  open_washhouse_grate, pause, pause_with_cloth, press_twice, tap_at,
}

with test_tabs

fn open_chart(tab: BrowserTab, room: Str) {
  tab.click(css(".room", text: room))
  wait(250ms)
}

// The figures that a line goes through. Dew's plot is the first, and Mildew's is the second.
fn line_of(tab: BrowserTab, plot: Int, winter: Str) -> List<Int> {
  points = tab.attribute(css(".plot:nth-of-type({plot}) .{winter}"), "points") else panic("no line")
  points.split(' ').list().map(point => -(point.cut(',').1?.to_int() else panic("not a point")))
}

test "a chart has both winters from 14:00 on day 1, keeps up with the clock, and can be closed" {
  set_time_limit(8m)
  tab = open_page(first: open_washhouse_grate)
  open_chart(tab, "Welts' room")
  expect tab.texts(css(".chart h2, .legend")) == ["Welts' room", "This winter", "Left alone"]
  expect tab.texts(css(".axis small")) == ["14:00 on day 1", "17:00 on day 1"]
  expect tab.texts(css(".mark-texts li"))
    == ["The grate between the washhouse and the Welts' room was opened."]

  wait(1250ms)
  hurry_to(tab, "Day 2 of 10, 00:00")
  expect tab.texts(css(".axis small")) == ["14:00 on day 1", "00:00 on day 2"]
  expect tab.texts(css(".reading"))[0] == "Dew 140 ml, against 78 ml if left alone"
  (ours, theirs) = (line_of(tab, 1, "ours"), line_of(tab, 1, "theirs"))
  expect ours.size == 11 and ours[..3] == theirs[..3] and (ours[10], theirs[10]) == (140, 78)

  for room in Room.all {
    open_chart(tab, room.title)
    expect tab.texts(css(".chart h2")) == [room.title]
    expect tab.count(css(".mark")) == if room is :washhouse | :welts { 1 } else { 0 }
  }

  tab.click("Close the chart")
  wait(250ms)
  expect tab.count(css(".chart")) == 0 and tab.is_focused(css(".room", text: "Stairs"))
}

test "left alone, each chart's two lines lie together, with no marks" {
  set_time_limit(8m)
  tab = open_page()
  hurry_to(tab, "Spring, 09:00")
  tab.click("Look round")
  for room in Room.all {
    open_chart(tab, room.title)
    expect tab.count(css(".mark")) == 0
    for plot in [1, 2] {
      ours = line_of(tab, plot, "ours")
      expect ours.size == 236 and ours.sum() > 0 and ours == line_of(tab, plot, "theirs")
    }
  }
}

test "a chart comes into view, and covers neither the house nor the table" {
  set_time_limit(4m)
  tab = open_page()
  for (width, height) in [(390, 800), (700, 500), (1024, 640), (1025, 640), (1280, 800)] {
    tab.resize(width, height)
    open_chart(tab, "Attic")
    box = tab.bounding_box(css(".chart"))
    expect box.y >= 0.0 and box.y + box.height <= F64(height) + 1.0
    expect not box.overlaps(tab.bounding_box(canvas))
    expect not box.overlaps(tab.bounding_box(css(".rooms")))
    expect not tab.overflows_horizontally(css("html"))
    tab.press("escape")
    wait(250ms)
    expect tab.count(css(".chart")) == 0
  }
}

const plots = css(".plots")

fn picked(tab: BrowserTab) -> List<Text> {
  wait(250ms)
  tab.texts(css(".hour, .reading, .mark-texts li"))
}

// How far across the plots an hour is, in pixels, once spring has come.
fn across(tab: BrowserTab, day: Int, hour: Int) -> F64 {
  tab.bounding_box(plots).width * F64((day - 1) * 24 + hour - 14) / 235.0
}

const welts_at_noon: List<Text> = [
  "Dew 338 ml, against 203 ml if left alone",
  "Mildew 23%, against 16% if left alone",
  "12:00 on day 5",
]

test "an hour is picked by mouse, finger or keys, and the panel and the lens go by it" {
  set_time_limit(8m)
  tab = open_page(first: open_washhouse_grate)
  open_chart(tab, "Welts' room")
  wait(1250ms)
  hurry_to(tab, "Day 5 of 10, 12:00")
  expect picked(tab) == welts_at_noon
  tab.press_in(plots, "right")
  hurry_to(tab, "Spring, 09:00")
  expect tab.has_text(css("dialog"), "42%, against 24%")
  tab.click("Look round")
  expect picked(tab) == welts_at_noon and tab.texts(css(".difference")) == ["+7", "−1", "−11"]
  expect tab.texts(css(".yardstick b")) == ["At 12:00 on day 5, against"]

  tab.click("Change")
  tap_at(tab, 14.5, 51.5)
  wait(250ms)
  expect tab.has_text(css(".note"), "Mildew at 12:00 on day 5: 0%, against ")
  tab.click("Latest")
  expect picked(tab)[2] == "09:00 in spring" and tab.has_text(css(".note"), "against 87%")

  // Pointing lasts until the pointer leaves, and a click outlasts that.
  for is_clicked in [false, true] {
    tab.point_at(plots, across(tab, 5, 12), 40.0)
    expect picked(tab) == welts_at_noon
    if is_clicked {
      tab.pointer_down()
      tab.pointer_up()
    }

    tab.hover(css(".chart h2"))
    expect picked(tab)[2] == if is_clicked { "12:00 on day 5" } else { "09:00 in spring" }
  }

  // A finger needn't be exact on a mark, and has buttons to go an hour at a time.
  tab.finger_down(plots, across(tab, 1, 22), tab.bounding_box(plots).height - 8.0)
  tab.finger_up()
  expect picked(tab)[2..]
    == ["17:00 on day 1", "The grate between the washhouse and the Welts' room was opened."]
  tab.finger_down(plots, across(tab, 5, 11), 40.0)
  tab.finger_up()
  for button in ["An hour later", "An hour later", "An hour earlier"] { tab.tap(button) }
  expect picked(tab) == welts_at_noon

  for (key, hour) in [
    ("shift+left", "12:00 on day 4"),
    ("up", "13:00 on day 4"),
    ("home", "14:00 on day 1"),
    ("left", "14:00 on day 1"),
    ("end", "09:00 in spring"),
    ("left", "08:00 on the last morning"),
  ] {
    tab.press_in(plots, key)
    expect picked(tab)[2] == hour
  }

  tab.click("Another winter")
  expect picked(tab)[2..] == ["16:00 on day 1"] and tab.count(css(".mark, .yardstick b")) == 0
  expect tab.texts(css(".legend")) == ["This winter", "Last winter"]
}

test "a double click or a double tap on a room's name opens its chart, and keeps no hour" {
  set_time_limit(8m)
  tab = open_page(first: open_washhouse_grate)
  hurry_to(tab, "Day 5 of 10, 12:00")
  name = css(".room", text: "Welts' room")
  for (width, height, pointer) in [
    (1280, 800, Device.mouse),
    (1920, 950, :mouse),
    (390, 800, :finger),
  ] {
    tab.resize(width, height)
    press_twice(tab, pointer, name)
    tab.hover(canvas)
    expect picked(tab) == welts_at_noon and tab.texts(css(".chart h2")) == ["Welts' room"]
    expect tab.texts(css(".yardstick > span")) == ["Compared with"]
    expect tab.texts(css(".difference")) == ["+7", "−1", "−11"]

    // A later click keeps one.
    tab.click(plots)
    tab.hover(css(".chart h2"))
    wait(250ms)
    expect tab.count(css(".yardstick b")) == 1
    tab.press("escape")
    wait(1s)
  }
}

fn open_chart_by_keys(tab: BrowserTab, room: Str) {
  while not tab.is_focused(css(".room", text: room)) { tab.press("tab") }
  tab.press("enter")
  wait(250ms)
  expect tab.texts(css(".chart h2")) == [room] and tab.is_focused(plots)
}

test "by keyboard alone, a vent that's opened and shut leaves no mark, and a quilt leaves one" {
  set_time_limit(4m)
  tab = open_page()
  tab.press("tab")
  for (time, is_open) in [("17:10", "true"), ("17:40", "false")] {
    expect becomes_true(3s, () => tab.has_text(css(".date"), time))
    choose_by_keys(tab, "Attic vent")
    wait(250ms)
    expect tab.attribute("Attic vent", "aria-pressed") == is_open
  }

  choose_by_keys(tab, role(:button, "Pause"))
  choose_by_keys(tab, "Quilt")
  move_marker_to(tab, 27, 41)
  tab.press("enter")
  choose_by_keys(tab, role(:button, "Play"))
  expect becomes_true(6s, () => tab.has_text(css(".date"), "19:10"))

  open_chart_by_keys(tab, "Attic")
  expect tab.count(css(".mark")) == 0
  while not tab.is_focused("Attic vent") { tab.press("shift+tab") }
  open_chart_by_keys(tab, "Bathroom")
  expect tab.count(css(".mark")) == 1 and picked(tab)[2..] == ["19:00 on day 1"]
  tab.press("left")
  expect picked(tab)[2..] == ["18:00 on day 1", "9 squares of quilt were hung."]

  tab.press("escape")
  wait(250ms)
  expect tab.count(css(".chart, .yardstick b")) == 0
}

test "a wipe through the stairs is marked on the chart of each room that lost dew, and no other" {
  tab = open_page(first: pause_with_cloth)
  expect [Room.washhouse, :kitchen].map(room => dew_in(tab, room)) == ["209 ml", "64 ml"]
  drag(tab, :mouse, (12, 52), (35, 52))
  expect [Room.washhouse, :kitchen].map(room => dew_in(tab, room)) == ["187 ml", "40 ml"]
  expect tab.texts(css(".cloth")) == ["47 of 200 ml"]

  tab.click("Play")
  expect becomes_true(3s, () => tab.has_text(css(".date"), "17:10"))
  pause(tab)
  for (room, milliliters) in [("Washhouse", 23), ("Kitchen", 25)] {
    open_chart(tab, room)
    expect picked(tab)[2..] == ["17:00 on day 1", "{milliliters} ml of dew was wiped up."]
    expect tab.count(css(".mark")) == 1
  }

  open_chart(tab, "Stairs")
  expect picked(tab)[2..] == ["17:00 on day 1"] and tab.count(css(".mark")) == 0
}

test "a wipe on the hour leaves that hour's figures, and is marked on the next" {
  set_time_limit(8m)
  tab = open_page()
  hurry_to(tab, "Day 5 of 10, 12:00")
  tab.click("Cloth")
  rooms = [(Room.kitchen, 92, 48, 43, 45), (:washhouse, 530, 477, 484, 54)]
  for (room, before, _, _, _) in rooms { expect dew_in(tab, room) == "{before} ml" }

  dab(tab, 35, 52)
  dab(tab, 12, 52)
  expect tab.texts(css(".cloth")) == ["98 of 200 ml"]
  for (room, before, after, _, _) in rooms {
    open_chart(tab, room.title)
    expect dew_in(tab, room) == "{after} ml" and tab.count(css(".mark")) == 0
    expect picked(tab)[0] == "Dew {before} ml, against {before} ml if left alone"
  }

  hurry_to(tab, "Day 5 of 10, 13:00")
  for (room, _, _, later, wiped) in rooms {
    open_chart(tab, room.title)
    expect picked(tab)[0].starts_with("Dew {later} ml, against ") and tab.count(css(".mark")) == 1
    expect picked(tab)[2..] == ["13:00 on day 5", "{wiped} ml of dew was wiped up."]
  }

  hurry_to(tab, "Day 5 of 10, 23:30")
  expect tab.texts(css(".cloth")) == ["98 of 200 ml"]
  hurry_to(tab, "Day 6 of 10, 00:00")
  expect tab.texts(css(".cloth")) == ["0 of 200 ml"]
}
