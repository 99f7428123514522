// Dabs and strokes of the Quilt, Take down and the Cloth, and the slips and pinches that mustn't be
// taken for them.
import test_tabs { BrowserTab, css, wait }
import ../house/plan { Room }
import ./steps {
  Device, canvas, choose_by_keys, click_at, dab, dew, dew_in, drag, open_page, pause,
  pause_with_cloth, pinch, pixel_of, point_at, slide, tap_at,
}

with test_tabs

fn cloth(tab: BrowserTab) -> Text { tab.texts(css(".cloth")).join("") }

// On walls, Vented, and the two totals.
fn liters(tab: BrowserTab) -> List<Text> {
  tab.texts(css(".place dd"))[1..] + tab.texts(css(".total"))
}

// The washhouse's Dew figure, and the cloth's.
fn wiped(tab: BrowserTab) -> List<Text> { [dew_in(tab, :washhouse)] + tab.texts(css(".cloth")) }

test "a dab dries the kitchen's window in a pause, and a second changes nothing" {
  tab = open_page(first: pause_with_cloth)
  var figures = dew(tab)
  expect [Room.kitchen, :welts, :washhouse].map(room => dew_in(tab, room))
    == ["64 ml", "49 ml", "209 ml"]
  expect cloth(tab) == "0 of 200 ml" and tab.count(css(".spare")) == 0

  figures[Int(Room.kitchen)] = "40 ml"
  for _ in 0..2 {
    dab(tab, 35, 52)
    expect dew(tab) == figures and cloth(tab) == "25 of 200 ml"
    expect tab.texts(css(".note p"))[1] == "Dry"
  }

  tab.click("Quilt")
  expect tab.count(css(".cloth")) == 0 and tab.texts(css(".spare")) == ["240 squares left."]
}

test "the cloth stops at a wardrobe's edge" {
  tab = open_page(first: pause_with_cloth)
  dab(tab, 9, 41)
  expect dew_in(tab, :welts) == "38 ml" and cloth(tab) == "12 of 200 ml"
  dab(tab, 4, 40)
  expect dew_in(tab, :welts) == "33 ml" and cloth(tab) == "17 of 200 ml"
}

test "the cloth reaches a wall as soon as its wardrobe is dragged away" {
  tab = open_page(first: pause_with_cloth)
  tab.click("Hand")
  drag(tab, :mouse, (4, 44), (15, 44))
  tab.click("Cloth")
  dab(tab, 4, 44)
  expect dew_in(tab, :welts) == "40 ml" and cloth(tab) == "9 of 200 ml"
}

test "by keyboard alone, a dab on a dry wall or on a wardrobe changes nothing" {
  tab = open_page(first: pause)
  while not tab.is_focused(canvas) { tab.press("shift+tab") }
  choose_by_keys(tab, "Cloth")
  before = tab.texts(css(".panel"))
  drag(tab, :keyboard, (26, 42), (26, 42))
  drag(tab, :keyboard, (4, 44), (4, 44))
  expect tab.texts(css(".panel")) == before and cloth(tab) == "0 of 200 ml"
}

test "by mouse, finger or keys, the dab that soaks the cloth is finished, and is its last" {
  set_time_limit(4m)
  device = each(Device.mouse, :finger, :keyboard)
  tab = open_page(first: pause_with_cloth)
  while device == :keyboard and not tab.is_focused(canvas) { tab.press("shift+tab") }
  expect liters(tab) == ["0.4", "2.3", "11.5 L", "11.5 L"]
  drag(tab, device, (4, 50), (7, 50))
  expect dew_in(tab, :washhouse) == "150 ml" and cloth(tab) == "60 of 200 ml"

  for square in [(4, 53), (7, 53), (4, 56), (7, 56), (12, 52)] { drag(tab, device, square, square) }
  expect dew_in(tab, :washhouse) == "29 ml" and cloth(tab) == "180 of 200 ml"
  drag(tab, device, (35, 52), (35, 52))
  expect dew_in(tab, :kitchen) == "40 ml" and cloth(tab) == "Soaked until midnight"
  expect liters(tab) == ["0.2", "2.5", "11.5 L", "11.5 L"]
  drag(tab, device, (9, 41), (9, 41))
  expect dew_in(tab, :welts) == "49 ml" and cloth(tab) == "Soaked until midnight"
}

test "one finger hangs a strip of quilt from where it first touched, and a tap hangs a patch" {
  tab = open_page()
  tab.click("Quilt")
  drag(tab, :finger, (25, 43), (30, 43))
  expect tab.texts(css(".spare")) == ["216 squares left."] and tab.is_disabled("Zoom out")

  tap_at(tab, 27.5, 55.5)
  wait(250ms)
  expect tab.texts(css(".spare")) == ["207 squares left."]
}

test "a stroke that's interrupted stays, and a touch that's interrupted hangs nothing" {
  tab = open_page(first: pause)
  tab.click("Quilt")
  slide(tab, :finger, (25, 43), (30, 43))
  tab.cancel_touch()
  wait(250ms)
  expect tab.texts(css(".spare")) == ["216 squares left."]

  (x, y) = pixel_of(tab, 27.5, 55.5)
  tab.finger_down(canvas, x, y)
  tab.cancel_touch()
  wait(250ms)
  expect tab.texts(css(".spare")) == ["216 squares left."]

  tap_at(tab, 27.5, 55.5)
  wait(250ms)
  expect tab.texts(css(".spare")) == ["207 squares left."]
}

test "the last quilts make part of a patch, and come down one at a time" {
  tab = open_page(first: pause)
  tab.click("Quilt")
  for (row, left) in [(50, 160), (53, 88), (56, 4)] {
    drag(tab, :mouse, (24, row), (49, row))
    expect tab.texts(css(".spare")) == ["{left} squares left."]
  }

  dab(tab, 27, 41)
  expect tab.texts(css(".spare")) == ["0 squares left."]
  tab.click("Take down")
  dab(tab, 27, 42)
  expect tab.texts(css(".spare")) == ["1 square left."]
  dab(tab, 27, 41)
  expect tab.texts(css(".spare")) == ["4 squares left."]
}

test "on a small picture, a short drag wipes every square from where it came down" {
  set_time_limit(8m)
  pointer = each(Device.finger, :mouse)
  (width, height) = each((390, 800), (360, 640), (1024, 640))
  for (column, room, cloth) in [(6, 157, 53), (5, 167, 43), (4, 178, 32)] {
    tab = open_page(size: (width, height), first: pause_with_cloth)
    drag(tab, pointer, (4, 50), (column, 50))
    expect wiped(tab) == ["{room} ml", "{cloth} of 200 ml"]
    point_at(tab, 4.5, 51.5)
    wait(250ms)
    expect tab.texts(css(".note p"))[1] == "Dry"
    tab.close()
  }
}

test "a short drag by finger hangs quilt on every square, and takes it down" {
  tab = open_page(size: (390, 800), first: pause_with_cloth)
  tab.click("Quilt")
  drag(tab, :finger, (4, 50), (6, 50))
  expect tab.texts(css(".spare")) == ["225 squares left."]
  tab.click("Take down")
  drag(tab, :finger, (4, 50), (5, 50))
  expect tab.texts(css(".spare")) == ["237 squares left."]
}

test "a slanting drag does the same in one move as in thirty" {
  set_time_limit(4m)
  moves = each(1, 30)
  tab = open_page(first: pause_with_cloth)
  drag(tab, :mouse, (4, 50), (9, 54), parts: moves)
  expect wiped(tab) == ["93 ml", "116 of 200 ml"]
  tab.click("Quilt")
  drag(tab, :mouse, (4, 50), (9, 54), parts: moves)
  expect tab.texts(css(".spare")) == ["204 squares left."]
}

test "a drag through exact corners passes just below them, in either direction and at any speed" {
  set_time_limit(8m)
  (width, height) = each((1280, 800), (1024, 640))
  tab = open_page(size: (width, height), first: pause_with_cloth)
  for (from, to, squares) in [
    ((6, 54), (8, 56), [(6, 54), (6, 55), (7, 55), (7, 56), (8, 56)]),
    ((8, 54), (6, 56), [(8, 54), (8, 55), (7, 55), (7, 56), (6, 56)]),
  ] {
    for (start, end, parts) in [(from, to, 1), (from, to, 4), (to, from, 1), (to, from, 4)] {
      tab.click("Quilt")
      drag(tab, :mouse, start, end, parts: parts)
      expect tab.texts(css(".spare")) == ["219 squares left."]
      tab.click("Take down")
      for (column, row) in squares { dab(tab, column, row) }
      expect tab.texts(css(".spare")) == ["240 squares left."]
    }
  }
}

test "a click that slips by a pixel leaves a wardrobe in its corner" {
  tab = open_page()
  point_at(tab, 5.5, 43)
  tab.pointer_down()
  point_at(tab, 5.6, 43)
  tab.pointer_up()
  point_at(tab, 3.3, 43)
  wait(250ms)
  expect tab.texts(css(".note b")) == ["Wardrobe"]
}

test "the Hand's tap on a grate opens it, though it slips by five pixels" {
  tab = open_page(size: (390, 800), first: pause_with_cloth)
  tab.click("Hand")
  (x, y) = pixel_of(tab, 8, 48.5)
  tab.finger_down(canvas, x, y)
  tab.finger_move(canvas, x + 5.0, y)
  tab.finger_up()
  wait(250ms)
  expect tab.texts(css(".note b")) == ["Washhouse: grate open"]
}

test "a pinch zooms, and hangs no quilt" {
  tab = open_page()
  tab.click("Quilt")
  pinch(tab, 26, 42)
  expect tab.is_enabled("Zoom out") and tab.texts(css(".spare")) == ["240 squares left."]
}

test "a pinch takes no quilt down" {
  tab = open_page()
  tab.click("Quilt")
  click_at(tab, 26, 42)
  wait(250ms)
  tab.click("Take down")
  pinch(tab, 26, 42)
  expect tab.is_enabled("Zoom out") and tab.texts(css(".spare")) == ["231 squares left."]
}

test "a pinch wipes nothing, though a tap where it began does" {
  tab = open_page(first: pause_with_cloth)
  pinch(tab, 35.5, 52.5, lifted_first: 2)
  expect tab.is_enabled("Zoom out") and tab.texts(css(".cloth")) == ["0 of 200 ml"]

  tap_at(tab, 35.5, 52.5)
  wait(250ms)
  expect tab.texts(css(".cloth")) == ["25 of 200 ml"]
}

test "a pinch wipes nothing, even if the first finger had slipped into the next square" {
  slip = each(0.0, 5.0)
  tab = open_page(size: (390, 800), first: pause_with_cloth)
  pinch(tab, 4.5, 50.5, slip: slip, lifted_first: 2)
  expect tab.is_enabled("Zoom out") and wiped(tab) == ["209 ml", "0 of 200 ml"]
}
