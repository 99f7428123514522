// What's in view, and clear of what, in windows of different sizes.
import test_tabs { BrowserTab, css, role, wait }
import ./steps { canvas, drag, open_page, pause_with_cloth, point_at }

with test_tabs

test "the page fits a phone" {
  tab = open_page()
  tab.resize(390, 800)
  expect not tab.overflows_horizontally(css("html"))
  expect tab.bounding_box(css("canvas")).height > 300.0
}

test "a wall's note is clear of the toolbox, even when that's at its tallest" {
  tab = open_page()
  tab.click("Quilt")
  point_at(tab, 13, 44)
  wait(250ms)
  expect tab.texts(css(".note b")) == ["Welts' room"]
  expect not tab.bounding_box(css(".note")).overlaps(tab.bounding_box(css(".toolbox")))
}

// The picture always fits the whole house, so that's in view if the canvas is.
fn expect_house_and_clock_in_view(tab: BrowserTab, width: Int, height: Int) {
  tab.resize(width, height)
  parts = [canvas, css(".date"), role(:group, "Speed"), css(".coal"), css(".fuel")]
  boxes = parts.map(part => tab.bounding_box(part))
  for box in boxes {
    expect box.x >= 0.0 and box.x + box.width <= F64(width)
    expect box.y >= 0.0 and box.y + box.height <= F64(height)
  }

  toolbox = tab.bounding_box(css(".toolbox"))
  expect boxes[1..].all(box => not box.overlaps(toolbox))
}

test "at 1024 by 640 the whole house, the date, the speeds and the coal are in view" {
  tab = open_page()
  expect_house_and_clock_in_view(tab, 1024, 640)
  expect not tab.bounding_box(css(".toolbox")).overlaps(tab.bounding_box(canvas))
}

test "the house and the clock are in view together, in a window of any usual size" {
  set_time_limit(4m)
  tab = open_page()
  for tool in ["Hand", "Quilt"] {
    tab.resize(1280, 800)
    tab.click(tool)
    for width in [667, 768, 844, 1000, 1024, 1025, 1280, 1920] {
      for height in [375, 500, 640, 768, 1024] {
        expect_house_and_clock_in_view(tab, width, height)
      }
    }

    expect_house_and_clock_in_view(tab, 390, 800)
  }
}

test "at 1024 by 640 the tools, every lens with its key, and the yardstick are in view" {
  tab = open_page()
  tab.resize(1024, 640)
  tab.click("Quilt")
  for lens in ["House", "Vapor", "Warmth", "Change"] {
    tab.click(lens)
    expect_house_and_clock_in_view(tab, 1024, 640)
    for box in tab.bounding_boxes(css(".toolbox .segmented, .toolbox .hint, .yardstick")) {
      expect box.x + box.width <= 1024.0 and box.y + box.height <= 640.0
    }
  }
}

test "all four tools and the cloth's figure fit in the toolbox, and are in view" {
  set_time_limit(4m)
  tab = open_page(first: pause_with_cloth)
  for row in [50, 53, 56] { drag(tab, :mouse, (4, row), (14, row)) }
  drag(tab, :mouse, (35, 52), (35, 52))
  expect tab.texts(css(".cloth")) == ["Soaked until midnight"]
  tools = css("[aria-label=Tool] button")
  expect tab.texts(tools) == ["Hand", "Quilt", "Take down", "Cloth"]
  for (width, height) in [
    (320, 640), (390, 800), (640, 640), (1024, 640), (1025, 640), (1280, 800),
  ] {
    tab.resize(width, height)
    card = tab.bounding_box(css(".toolbox"))
    expect not tab.overflows_horizontally(css("html"))
    for box in tab.bounding_boxes(tools) + tab.bounding_boxes(css(".cloth")) {
      expect card.x <= box.x and box.x + box.width <= card.x + card.width <= F64(width)
      expect 0.0 <= box.y and box.y + box.height <= F64(height)
    }
  }
}
