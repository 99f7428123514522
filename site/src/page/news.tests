// What news the page shows, for how long, and where it lies.
import shading { vec2 }
import test_tabs { BoundingBox, BrowserTab, becomes_true, css, in_row, wait }
import ../house/fittings { Fittings }
import ../house/plan
import ../house/weather
import ../play/game { Game }
import ../play/playing
import ../play/viewport { Viewport }
import ./steps {
  canvas, click_at, hurry_to, is_inside, move_marker_to, open_page, open_washhouse_grate, pause,
  sizes,
}

with test_tabs

const toast = css(".toast")

// With every door open and every vent but the attic's, most rooms are soon drier than if left
// alone, and the attic is wetter. That's a lot of news at once.
fn make_drafty(tab: BrowserTab) {
  for i, opening in plan.openings {
    if opening.kind == :vent and opening.room != :attic { tab.click("{opening.room.title} vent") }
    if opening.kind == :door and not Fittings().open[i] {
      click_at(tab, opening.area.center().x, opening.room.floor() - 1)
    }
  }
}

fn stir_up_news(tab: BrowserTab) {
  make_drafty(tab)
  for setting in ["low", "high"] {
    tab.click("Attic stove: {setting}")
    wait(250ms)
  }
}

fn shows(tab: BrowserTab, text: Str) -> Bool { tab.has_text(css("body"), text) }

test "opening the washhouse's grate is reported to have moved the damp upstairs" {
  set_time_limit(8m)
  tab = open_page()
  tab.click("Hurry")
  expect becomes_true(4s, () => shows(tab, "The first mildew has appeared"))
  wait(18s)
  expect not shows(tab, "The washhouse is drier")

  click_at(tab, 8, 48.5)
  text = "The washhouse is drier than if left alone, but upstairs the Welts' room is wetter."
  expect becomes_true(18s, () => shows(tab, text))

  // The arrows go by yesterday, and take longer to turn.
  expect becomes_true(12s, () => tab.is_visible(in_row("Washhouse", css(".drier"))))
  expect tab.is_visible(in_row("Welts' room", css(".wetter")))
}

test "a warning isn't pushed off the page by other news" {
  set_time_limit(8m)
  tab = open_page()
  pause(tab)
  make_drafty(tab)
  tab.click("Attic stove: low")
  wait(250ms)
  tab.click("Attic stove: high")
  tab.click("Hurry")
  expect becomes_true(2s, () => tab.has_text(css(".weather"), "shivering"))
  expect becomes_true(1s, () => shows(tab, "Someone is shivering"))
  wait(3s)

  // That's the sixth room to be told of.
  expect shows(tab, "The bathroom is drier than if left alone")
    and shows(tab, "Someone is shivering")
}

// All that a game has had to say by this minute, if those doors and vents were opened at 17:00.
fn said_by(minute: Size) -> List<Text> {
  var game = Game()
  playing.play_to(edit game, 17 * 60)
  for i, opening in plan.openings {
    if opening.kind is :door | :vent and opening.room != :attic and not Fittings().open[i] {
      playing.click(edit game, opening.area.center())
    }
  }

  playing.play_to(edit game, minute)
  game.newsdesk.said
}

test "at the usual speed, all the news stays on the page long enough to be read" {
  set_time_limit(8m)
  tab = open_page()
  pause(tab)
  make_drafty(tab)
  said = said_by(2 * weather.day_minutes)
  var seconds_shown = List.filled(said.size, 0)
  tab.click("Play")
  for _ in 0..105 {
    wait(1s)
    for i, text in said {
      if shows(tab, text) { seconds_shown[i] += 1 }
    }
  }

  expect said.size > 5 and seconds_shown.all(seconds => seconds >= 8)
}

// Every button but the news's own, and everything that holds a figure.
const buttons_and_figures = css("button:not(.toast *), .panel > *, .toolbox, .note, .again, dialog")

fn expect_nothing_covered(tab: BrowserTab) {
  others = tab.bounding_boxes(buttons_and_figures)
  for piece in tab.bounding_boxes(toast) { expect others.filter(box => box.overlaps(piece)) == [] }
}

fn expect_in_view(tab: BrowserTab, width: Int, height: Int) {
  window = BoundingBox { x: 0.0, y: 0.0, width: F64(width), height: F64(height) }
  list = tab.bounding_box(css(".toasts"))
  for piece in tab.bounding_boxes(toast) {
    expect is_inside(piece, window) and is_inside(piece, list)
  }
}

test "just after the first midnight, the news is in view and leaves Cloth and Pause to be clicked" {
  set_time_limit(8m)
  (width, height) = each((1366, 800), (1024, 640), (844, 390), (390, 664), (360, 640))
  tab = open_page(size: (width, height), first: open_washhouse_grate)
  expect becomes_true(30s, () => tab.texts(css(".date")) == ["Day 2 of 10, 00:30"])
  expect tab.count(toast, showing: "The first mildew") == 1
  expect tab.count(toast, showing: "Welts' room is wetter") == 1
  expect_in_view(tab, width, height)
  expect_nothing_covered(tab)
  for button in ["Cloth", "Pause"] {
    tab.click(button)
    expect tab.attribute(button, "aria-pressed") == "true"
  }
}

// No time passes on the page, so the news stays.
fn expect_clear_at_every_size(tab: BrowserTab) {
  for (width, height) in sizes {
    tab.resize(width, height)
    expect_nothing_covered(tab)
    if tab.bounding_box(canvas).y == 0.0 { expect_in_view(tab, width, height) }
  }
}

fn buttons_at_every_size(tab: BrowserTab) -> List<List<BoundingBox>> {
  sizes.map(((width, height)) => {
    tab.resize(width, height)
    expect tab.bounding_box(canvas).y == 0.0
    tab.bounding_boxes(css("button:not(.toast *)"))
  })
}

fn expect_no_button_moves_as_it_goes(tab: BrowserTab) {
  before = buttons_at_every_size(tab)
  wait(10s)
  expect tab.count(toast) == 0 and buttons_at_every_size(tab) == before
}

test "at any size, five pieces of news cover no button, figure or note, and move no button" {
  set_time_limit(8m)
  tab = open_page(has_touch_screen: each(false, true))
  tab.click("Pause")
  stir_up_news(tab)
  tab.click("Hurry")
  expect becomes_true(9s, () => tab.count(toast) == 5)
  tab.click("Pause")

  // The toolbox is at its tallest with the Cloth, and a wardrobe's is the longest note.
  tab.click("Cloth")
  tab.click("Change")
  wait(250ms)
  expect_clear_at_every_size(tab)
  tab.click("Hand")
  tab.press_in(canvas, "left")
  move_marker_to(tab, 4, 44)
  expect tab.texts(css(".note b")) == ["Wardrobe"]
  expect_clear_at_every_size(tab)
  expect tab.count(toast) == 5
  expect_no_button_moves_as_it_goes(tab)
}

test "two pieces of news lie over no room, and stay with the picture when the page is scrolled" {
  set_time_limit(8m)
  tab = open_page(first: open_washhouse_grate)
  hurry_to(tab, "Day 2 of 10, 00:30")
  expect tab.count(toast) == 2
  for (width, height) in sizes {
    tab.resize(width, height)
    frame = tab.bounding_box(canvas)
    viewport = Viewport { size: vec2(F32(frame.width), F32(frame.height)) }
    pieces = tab.bounding_boxes(toast)
    expect not plan.room_cells.any(cell => {
      middle = viewport.pixel_of(plan.center_of(cell))
      spot = BoundingBox { x: F64(middle.x), y: F64(middle.y), width: 1.0, height: 1.0 }
      pieces.any(piece => piece.overlaps(spot))
    })
  }

  tab.click(css(".room", text: "Stairs"))
  wait(250ms)
  for (width, height) in sizes {
    tab.resize(width, height)
    tab.focus("Latest")
    expect_nothing_covered(tab)
    expect tab.bounding_boxes(toast).all(piece => is_inside(piece, tab.bounding_box(canvas)))
    tab.focus("Close the chart")
  }
}

test "at any size, the last morning's news keeps off the verdict and the buttons that it leaves" {
  set_time_limit(8m)
  tab = open_page(has_touch_screen: true)
  hurry_to(tab, "Day 10 of 10, 22:00")
  stir_up_news(tab)
  hurry_to(tab, "Spring, 09:00")
  expect tab.count(css("dialog")) == 1 and tab.count(toast) == 4
  expect_clear_at_every_size(tab)
  before = buttons_at_every_size(tab)
  tab.click(css(".toast:last-child button"))
  wait(250ms)
  expect buttons_at_every_size(tab) == before

  tab.click("Look round")
  tab.press_in(canvas, "left")
  wait(250ms)
  expect tab.count(css(".note")) == 1
  expect_clear_at_every_size(tab)
  expect_no_button_moves_as_it_goes(tab)
}

fn is_centered(tab: BrowserTab) -> Bool {
  box = tab.bounding_box(css("dialog"))
  (box.x + box.width / 2.0 - 640.0).abs() < 1.0
}

test "the verdict makes way for news that comes with spring, but not for any that was dismissed" {
  set_time_limit(8m)
  tab = open_page()
  hurry_to(tab, "Last morning, 05:00")
  stir_up_news(tab)
  hurry_to(tab, "Last morning, 08:30")
  wait(10s)
  expect tab.count(toast) == 0
  hurry_to(tab, "Spring, 09:00")
  expect tab.count(toast) > 0 and not is_centered(tab)

  tab.press("escape")
  tab.press_in("Verdict", "enter")
  expect not is_centered(tab)
  for _ in 0..tab.count(toast) {
    tab.press_in(css(".toast:last-child button"), "enter")
    wait(500ms)
  }

  expect tab.count(toast) == 0 and not is_centered(tab)
  tab.click("Look round")
  tab.press_in("Verdict", "enter")
  expect is_centered(tab)
}
