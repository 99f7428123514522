import test_tabs { BrowserTab, css }
import ../house/plan { Room }
import ./steps {
  Device, canvas, choose_by_keys, dab, dew, dew_in, drag, open_page, pause, pause_with_cloth,
}

with test_tabs

fn cloth(tab: BrowserTab) -> Text { tab.texts(css(".cloth")).join("") }

// On walls, Vented, and the two totals.
fn liters(tab: BrowserTab) -> List<Text> {
  tab.texts(css(".place dd"))[1..] + tab.texts(css(".total"))
}

test "a dab dries the kitchen's window in a pause, and a second changes nothing" {
  tab = open_page(first: pause_with_cloth)
  var figures = dew(tab)
  expect [Room.kitchen, :welts, :washhouse].map(room => dew_in(tab, room))
    == ["64 ml", "49 ml", "209 ml"]
  expect cloth(tab) == "0 of 200 ml" and tab.count(css(".spare")) == 0

  figures[Int(Room.kitchen)] = "40 ml"
  for _ in 0..2 {
    dab(tab, 35, 52)
    expect dew(tab) == figures and cloth(tab) == "25 of 200 ml"
    expect tab.texts(css(".note p"))[1] == "Dry"
  }

  tab.click("Quilt")
  expect tab.count(css(".cloth")) == 0 and tab.texts(css(".spare")) == ["240 squares left."]
}

test "the cloth stops at a wardrobe's edge" {
  tab = open_page(first: pause_with_cloth)
  dab(tab, 9, 41)
  expect dew_in(tab, :welts) == "38 ml" and cloth(tab) == "12 of 200 ml"
  dab(tab, 4, 40)
  expect dew_in(tab, :welts) == "33 ml" and cloth(tab) == "17 of 200 ml"
}

test "the cloth reaches a wall as soon as its wardrobe is dragged away" {
  tab = open_page(first: pause_with_cloth)
  tab.click("Hand")
  drag(tab, :mouse, (4, 44), (15, 44))
  tab.click("Cloth")
  dab(tab, 4, 44)
  expect dew_in(tab, :welts) == "40 ml" and cloth(tab) == "9 of 200 ml"
}

test "by mouse, finger or keys, the dab that soaks the cloth is finished, and is its last" {
  set_time_limit(4m)
  device = each(Device.mouse, :finger, :keyboard)
  tab = open_page(first: pause_with_cloth)
  while device == :keyboard and not tab.is_focused(canvas) { tab.press("shift+tab") }
  expect liters(tab) == ["0.4", "2.3", "11.5 L", "11.5 L"]
  drag(tab, device, (4, 50), (7, 50))
  expect dew_in(tab, :washhouse) == "150 ml" and cloth(tab) == "60 of 200 ml"

  for square in [(4, 53), (7, 53), (4, 56), (7, 56), (12, 52)] { drag(tab, device, square, square) }
  expect dew_in(tab, :washhouse) == "29 ml" and cloth(tab) == "180 of 200 ml"
  drag(tab, device, (35, 52), (35, 52))
  expect dew_in(tab, :kitchen) == "40 ml" and cloth(tab) == "Soaked until midnight"
  expect liters(tab) == ["0.2", "2.5", "11.5 L", "11.5 L"]
  drag(tab, device, (9, 41), (9, 41))
  expect dew_in(tab, :welts) == "49 ml" and cloth(tab) == "Soaked until midnight"
}

test "by keyboard alone, a dab on a dry wall or on a wardrobe changes nothing" {
  tab = open_page(first: pause)
  while not tab.is_focused(canvas) { tab.press("shift+tab") }
  choose_by_keys(tab, "Cloth")
  before = tab.texts(css(".panel"))
  drag(tab, :keyboard, (26, 42), (26, 42))
  drag(tab, :keyboard, (4, 44), (4, 44))
  expect tab.texts(css(".panel")) == before and cloth(tab) == "0 of 200 ml"
}

test "all four tools and the cloth's figure fit in the toolbox, and are in view" {
  set_time_limit(4m)
  tab = open_page(first: pause_with_cloth)
  for row in [50, 53, 56] { drag(tab, :mouse, (4, row), (14, row)) }
  drag(tab, :mouse, (35, 52), (35, 52))
  expect cloth(tab) == "Soaked until midnight"
  tools = css("[aria-label=Tool] button")
  expect tab.texts(tools) == ["Hand", "Quilt", "Take down", "Cloth"]
  for (width, height) in [
    (320, 640), (390, 800), (640, 640), (1024, 640), (1025, 640), (1280, 800),
  ] {
    tab.resize(width, height)
    card = tab.bounding_box(css(".toolbox"))
    expect not tab.overflows_horizontally(css("html"))
    for box in tab.bounding_boxes(tools) + tab.bounding_boxes(css(".cloth")) {
      expect card.x <= box.x and box.x + box.width <= card.x + card.width <= F64(width)
      expect 0.0 <= box.y and box.y + box.height <= F64(height)
    }
  }
}
