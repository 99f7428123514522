import test_tabs { BrowserTab, css, wait }
import ./steps {
  canvas, choose_by_keys, click_at, dab, marked_square, move_marker_to, open_page, pause, pinch,
  point_at, tap_at,
}

with test_tabs

test "after the picture is dragged, the note is still about what's under the pointer" {
  tab = open_page()
  tab.click("Pause")
  tab.click("Zoom in")
  tab.point_at(canvas, 300.0, 300.0)
  wait(250ms)
  note = tab.texts(css(".note"))
  expect note.size == 1

  tab.pointer_down()
  tab.point_at(canvas, 400.0, 450.0)
  tab.pointer_up()
  wait(250ms)
  expect tab.texts(css(".note")) == note
}

test "a stove that's put out while the clock is paused stops burning" {
  tab = open_page()
  tab.click("Pause")
  point_at(tab, 44, 57.5)
  wait(250ms)
  expect tab.texts(css(".note"))
    == ["Kitchen: stove high It's burning 0.8 kg an hour. Click to put it out."]

  click_at(tab, 44, 57.5)
  wait(250ms)
  expect tab.texts(css(".note"))
    == ["Kitchen: stove out It's burning 0.0 kg an hour. Click to light it."]
}

test "the Hand finds a resident, where the Cloth finds the wall, even behind a stove" {
  tab = open_page(first: pause)
  point_at(tab, 10.5, 56.5)
  wait(250ms)
  expect tab.texts(css(".note > *"))
    == ["Winnie Welt", "Boiling the washing", "That gives off 156 ml of water an hour."]

  tab.click("Cloth")
  point_at(tab, 10.5, 56.5)
  wait(250ms)
  expect tab.texts(css(".note > *")) == [
    "Washhouse",
    "Wall 10.9°C, dew point 12.2°C",
    "Dew is forming. Damp for 1 of the 8 hours that mildew needs",
  ]

  dab(tab, 13, 57)
  expect tab.texts(css(".cloth")) == ["1 of 200 ml"] and tab.is_visible("Washhouse stove: low")
}

test "a tapped wardrobe's note stays and keeps up with the clock, until the sky is tapped" {
  tab = open_page()
  tap_at(tab, 5.5, 46.5)
  wait(250ms)
  first = tab.texts(css(".note p"))
  expect tab.texts(css(".note b")) == ["Wardrobe"]
  expect first[2].starts_with("Wall ") and first[2].contains("°C, dew point ")

  wait(6s)
  later = tab.texts(css(".note p"))
  expect later[2].starts_with("Wall ") and later[2] != first[2] and later[3].contains("Damp for ")

  // It's still in its corner.
  tap_at(tab, 3.2, 46.5)
  wait(250ms)
  expect tab.texts(css(".note b")) == ["Wardrobe"]

  tap_at(tab, 0, 3)
  wait(250ms)
  expect tab.count(css(".note")) == 0
}

test "a tap's note stays with its place when the picture is zoomed by a button" {
  tab = open_page()
  tap_at(tab, 8, 48.5)
  tab.tap("Zoom in")
  wait(250ms)
  expect tab.is_enabled("Zoom out") and tab.texts(css(".note b")) == ["Washhouse: grate open"]
}

test "a pinch leaves no note behind, and nor does a click once the mouse has gone" {
  tab = open_page()
  click_at(tab, 26, 42)
  wait(250ms)
  expect tab.count(css(".note")) == 1
  tab.hover("Pause")
  wait(250ms)
  expect tab.count(css(".note")) == 0

  tap_at(tab, 26, 42)
  pinch(tab, 26, 42)
  expect tab.count(css(".note")) == 0
}

test "Tab reaches the picture and leaves it, and the marker and its hint show only in between" {
  tab = open_page()
  expect tab.count(css(".marker, .keys, .note")) == 0
  tab.press("tab")
  expect tab.is_focused(canvas) and marked_square(tab) == (26, 42)
  expect tab.has_text(css(".keys"), "Arrow keys") and tab.texts(css(".note b")) == ["Bathroom"]

  tab.press("right")
  tab.press("tab")
  wait(250ms)
  expect tab.is_focused("Zoom in") and tab.count(css(".marker, .keys, .note")) == 0

  tab.press("shift+tab")
  expect marked_square(tab) == (27, 42)
}

test "the arrow keys move the marker one square, or five with Shift, and never scroll the page" {
  tab = open_page()
  tab.resize(1024, 640)
  tab.press("tab")
  moves = [
    ("down", 26, 43),
    ("shift+down", 26, 48),
    ("left", 25, 48),
    ("shift+left", 20, 48),
    ("up", 20, 47),
    ("shift+up", 20, 42),
    ("right", 21, 42),
    ("shift+right", 26, 42),
    ("ctrl+right", 26, 42),
  ]

  for (key, column, row) in moves {
    tab.press(key)
    expect marked_square(tab) == (column, row) and tab.bounding_box(canvas).y == 0.0
  }

  for _ in 0..5 { tab.press("shift+down") }
  expect marked_square(tab) == (26, 61) and tab.bounding_box(canvas).y == 0.0
}

test "a zoomed picture pans to keep the marker in view, and clear of the cards" {
  tab = open_page()
  tab.click("Zoom in")
  tab.click("Zoom in")
  tab.press("shift+tab")
  for key in ["up", "up", "up", "right", "right", "down", "down", "down", "down", "left"] {
    for _ in 0..2 { tab.press("shift+{key}") }
    wait(250ms)
    marker = tab.bounding_box(css(".marker"))
    expect marker.width > 40.0 and marker.overlaps(tab.bounding_box(canvas))
    expect not tab.bounding_boxes(css(".toolbox, .note, .keys")).any(card => card.overlaps(marker))
  }

  expect tab.texts(css(".note b")) == ["Kitchen"]
}

test "whichever of the marker and the pointer moved last has the note, and the cursor is the pointer's" {
  tab = open_page()
  tab.press("tab")
  point_at(tab, 44, 57.5)
  expect marked_square(tab) == (26, 42) and tab.texts(css(".note b")) == ["Kitchen: stove high"]

  move_marker_to(tab, 4, 44)
  expect tab.texts(css(".note b")) == ["Wardrobe"]
  expect tab.attribute(canvas, "class") == "cursor-pointer"

  point_at(tab, 8, 48.5)
  wait(250ms)
  expect tab.texts(css(".note b")) == ["Washhouse: grate shut"]
}

test "a click or a tap brings up no marker, but an arrow key then does" {
  tab = open_page()
  click_at(tab, 30, 44)
  tap_at(tab, 30, 44)
  wait(250ms)
  expect tab.count(css(".marker, .keys")) == 0
  tab.press("up")
  expect marked_square(tab) == (26, 41)
}

fn press_and_read(tab: BrowserTab, key: Str, selector: Str) -> List<Text> {
  tab.press(key)
  wait(250ms)
  tab.texts(css(selector))
}

test "by keyboard alone, a grate is opened, and a quilt is hung and taken down" {
  tab = open_page()
  tab.resize(1024, 640)
  tab.press("tab")
  move_marker_to(tab, 8, 48)
  expect tab.texts(css(".note b")) == ["Washhouse: grate shut"]
  expect press_and_read(tab, "enter", ".note b") == ["Washhouse: grate open"]
  expect press_and_read(tab, "space", ".note b") == ["Washhouse: grate shut"]
  expect tab.bounding_box(canvas).y == 0.0

  choose_by_keys(tab, "Quilt")
  move_marker_to(tab, 27, 41)
  expect press_and_read(tab, "enter", ".spare") == ["231 squares left."]
  choose_by_keys(tab, "Take down")
  expect press_and_read(tab, "enter", ".spare") == ["240 squares left."]
}

test "Enter that's held down works a grate once" {
  tab = open_page()
  tab.press("tab")
  move_marker_to(tab, 8, 48)
  tab.key_down("enter")
  tab.key_repeat("enter")
  tab.key_up("enter")
  wait(250ms)
  expect tab.texts(css(".note b")) == ["Washhouse: grate open"]
}

test "by keyboard alone, the Aglets' wardrobe is carried to the parlor and left there" {
  tab = open_page()
  tab.press("tab")
  move_marker_to(tab, 4, 20)
  expect press_and_read(tab, "enter", ".keys")[0].contains("let go of the wardrobe")
  move_marker_to(tab, 30, 20)
  expect press_and_read(tab, "escape", ".keys")[0].contains("take hold")

  // It covers columns 29 to 31, and stays there.
  titles = ["right", "right", "shift+left", "right", "right"].flat_map(
    key => press_and_read(tab, key, ".note b")
  )
  expect titles == ["Wardrobe", "Parlor", "Parlor", "Parlor", "Wardrobe"]
  move_marker_to(tab, 4, 20)
  expect tab.texts(css(".note b")) == ["Aglets' room"]
}
