// Where the news lies on the page.
import test_tabs { BoundingBox, BrowserTab, becomes_true, css, wait }
import ./steps { open_page_and, open_washhouse_grate }

with test_tabs

const news = css(".toast")

// Every button but the news's own, and everything that holds a figure.
const buttons_and_figures =
  css("button:not(.toast *), .panel > *, .toolbox, .note, .keys, .again, dialog")

fn expect_nothing_covered(tab: BrowserTab) {
  others = tab.bounding_boxes(buttons_and_figures)
  for piece in tab.bounding_boxes(news) { expect others.filter(box => box.overlaps(piece)) == [] }
}

fn is_inside(box: BoundingBox, frame: BoundingBox) -> Bool {
  frame.x <= box.x
    and frame.y <= box.y
    and box.x + box.width <= frame.x + frame.width
    and box.y + box.height <= frame.y + frame.height
}

fn expect_in_view(tab: BrowserTab, width: Int, height: Int) {
  window = BoundingBox { x: 0.0, y: 0.0, width: F64(width), height: F64(height) }
  list = tab.bounding_box(css(".toasts"))
  for piece in tab.bounding_boxes(news) {
    expect is_inside(piece, window) and is_inside(piece, list)
  }
}

test "just after the first midnight, the news is in view and leaves Cloth and Pause to be clicked" {
  set_time_limit(8m)
  (width, height) = each((1366, 800), (1024, 640), (844, 390), (390, 664), (360, 640))
  tab = open_page_and(tab => {
    tab.resize(width, height)
    open_washhouse_grate(tab)
  })

  expect becomes_true(30s, () => tab.texts(css(".date")) == ["Day 2 of 10, 00:30"])
  expect tab.count(news, showing: "The first mildew") == 1
  expect tab.count(news, showing: "Welts' room is wetter") == 1
  expect_in_view(tab, width, height)
  expect_nothing_covered(tab)
  for button in ["Cloth", "Pause"] {
    tab.click(button)
    expect tab.attribute(button, "aria-pressed") == "true"
  }
}
