// Strokes of the Quilt, Take down and the Cloth, as the browser reports them.
import test_tabs { BrowserTab, css, wait }
import ./steps {
  Device, canvas, dab, dew_in, drag, open_page, pause_with_cloth, pinch, pixel_of, point_at,
}

with test_tabs

// The washhouse's Dew figure, and the cloth's.
fn wiped(tab: BrowserTab) -> List<Text> { [dew_in(tab, :washhouse)] + tab.texts(css(".cloth")) }

test "on a small picture, a short drag wipes every square from where it came down" {
  set_time_limit(8m)
  pointer = each(Device.finger, :mouse)
  (width, height) = each((390, 800), (360, 640), (1024, 640))
  for (column, room, cloth) in [(6, 157, 53), (5, 167, 43), (4, 178, 32)] {
    tab = open_page(size: (width, height), first: pause_with_cloth)
    drag(tab, pointer, (4, 50), (column, 50))
    expect wiped(tab) == ["{room} ml", "{cloth} of 200 ml"]
    point_at(tab, 4.5, 51.5)
    wait(250ms)
    expect tab.texts(css(".note p"))[1] == "Dry"
    tab.close()
  }
}

test "a short drag by finger hangs quilt on every square, and takes it down" {
  tab = open_page(size: (390, 800), first: pause_with_cloth)
  tab.click("Quilt")
  drag(tab, :finger, (4, 50), (6, 50))
  expect tab.texts(css(".spare")) == ["225 squares left."]
  tab.click("Take down")
  drag(tab, :finger, (4, 50), (5, 50))
  expect tab.texts(css(".spare")) == ["237 squares left."]
}

test "a slanting drag does the same in one move as in thirty" {
  set_time_limit(4m)
  moves = each(1, 30)
  tab = open_page(first: pause_with_cloth)
  drag(tab, :mouse, (4, 50), (9, 54), parts: moves)
  expect wiped(tab) == ["93 ml", "116 of 200 ml"]
  tab.click("Quilt")
  drag(tab, :mouse, (4, 50), (9, 54), parts: moves)
  expect tab.texts(css(".spare")) == ["204 squares left."]
}

test "the Hand's tap on a grate opens it, though it slips by five pixels" {
  tab = open_page(size: (390, 800), first: pause_with_cloth)
  tab.click("Hand")
  (x, y) = pixel_of(tab, 8, 48.5)
  tab.finger_down(canvas, x, y)
  tab.finger_move(canvas, x + 5.0, y)
  tab.finger_up()
  wait(250ms)
  expect tab.texts(css(".note b")) == ["Washhouse: grate open"]
}

test "a pinch wipes nothing, even if the first finger had slipped into the next square" {
  slip = each(0.0, 5.0)
  tab = open_page(size: (390, 800), first: pause_with_cloth)
  pinch(tab, 4.5, 50.5, slip: slip, lifted_first: 2)
  expect tab.is_enabled("Zoom out") and wiped(tab) == ["209 ml", "0 of 200 ml"]
}

test "a drag through exact corners passes just below them, in either direction and at any speed" {
  set_time_limit(8m)
  (width, height) = each((1280, 800), (1024, 640))
  tab = open_page(size: (width, height), first: pause_with_cloth)
  for (from, to, squares) in [
    ((6, 54), (8, 56), [(6, 54), (6, 55), (7, 55), (7, 56), (8, 56)]),
    ((8, 54), (6, 56), [(8, 54), (8, 55), (7, 55), (7, 56), (6, 56)]),
  ] {
    for (start, end, parts) in [(from, to, 1), (from, to, 4), (to, from, 1), (to, from, 4)] {
      tab.click("Quilt")
      drag(tab, :mouse, start, end, parts: parts)
      expect tab.texts(css(".spare")) == ["219 squares left."]
      tab.click("Take down")
      for (column, row) in squares { dab(tab, column, row) }
      expect tab.texts(css(".spare")) == ["240 squares left."]
    }
  }
}
