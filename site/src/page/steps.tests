// Steps that the page's tests share. Places are in the house's cells.
import shading { vec2 }
import test_tabs { BoundingBox, BrowserTab, becomes_true, css, open_blank_tab, wait }
import ../house/plan { Room }
import ../play/viewport { Viewport }

pub const canvas = css("canvas")

// Opens a new game, does `first` at exactly 16:50 on day 1, and then lets two frames pass. A touch
// screen has larger controls. A GPU is slow, so it's left to the test to ask for its frames.
pub fn open_page(
  size: (Int, Int) = (1280, 800),
  has_touch_screen: Bool = false,
  has_gpu: Bool = false,
  first: fn(BrowserTab) = do_nothing,
) -> BrowserTab {
  tab = open_blank_tab()
  if has_touch_screen { tab.add_touch_screen() }
  if has_gpu { tab.add_gpu() }
  tab.resize(size.0, size.1)
  tab.set_frame_rate(4)
  tab.visit("/")
  first(tab)
  if has_gpu { tab.set_gpu_drawing(false) } else { wait(500ms) }
  tab
}

pub fn do_nothing(_tab: BrowserTab) {}

pub fn pause(tab: BrowserTab) { tab.click("Pause") }

pub fn pause_with_cloth(tab: BrowserTab) {
  pause(tab)
  tab.click("Cloth")
}

// Phones both ways up, tablets and desktops, and each side of each width at which the layout
// changes.
pub const sizes: List<(Int, Int)> = [
  (360, 640), (390, 664), (390, 800), (559, 640), (560, 400), (639, 700), (640, 400), (768, 1024),
  (844, 390), (1024, 640), (1025, 640), (1280, 720), (1366, 800), (1920, 950),
]

pub fn is_inside(box: BoundingBox, frame: BoundingBox) -> Bool {
  frame.x <= box.x
    and frame.y <= box.y
    and box.x + box.width <= frame.x + frame.width
    and box.y + box.height <= frame.y + frame.height
}

// Clicks the middle of a square, and waits for the page to show what that did.
pub fn dab(tab: BrowserTab, column: Int, row: Int) {
  click_at(tab, F32(column) + 0.5, F32(row) + 0.5)
  wait(250ms)
}

// The table's Dew figures.
pub fn dew(tab: BrowserTab) -> List<Text> { tab.texts(css("tbody td:nth-child(3)")) }
pub fn dew_in(tab: BrowserTab, room: Room) -> Text { dew(tab)[Int(room)] }

pub fn open_washhouse_grate(tab: BrowserTab) { click_at(tab, 8, 48.5) }

// Runs the clock from 17:00 on day 1, or from any later hour, and pauses it at `to`. In a hurry, a
// frame takes half an hour.
pub fn hurry_to(tab: BrowserTab, to: Str) {
  tab.click("Hurry")
  expect becomes_true(120s, () => tab.texts(css(".date")) == [to])
  if not to.starts_with("Spring") { tab.click("Pause") }
}

pub fn pixel_of(tab: BrowserTab, x: F32, y: F32) -> (F64, F64) {
  box = tab.bounding_box(canvas)
  size = vec2(F32(box.width), F32(box.height))
  camera = Viewport { size }.camera()
  pixel = (vec2(x, y) - camera.top_left) / camera.size * size
  (F64(pixel.x), F64(pixel.y))
}

pub fn point_at(tab: BrowserTab, x: F32, y: F32) {
  (column, row) = pixel_of(tab, x, y)
  tab.point_at(canvas, column, row)
}

pub fn click_at(tab: BrowserTab, x: F32, y: F32) {
  point_at(tab, x, y)
  tab.pointer_down()
  tab.pointer_up()
}

pub fn tap_at(tab: BrowserTab, x: F32, y: F32) {
  (column, row) = pixel_of(tab, x, y)
  tab.finger_down(canvas, column, row)
  tab.finger_up()
}

pub type Device = mouse | finger | keyboard
pub type Pointer = Device where it != :keyboard

// Drags straight from the middle of one square to the middle of another, in this many parts. The
// keyboard does it by Enter on each square, and only along a row to the right.
pub fn drag(tab: BrowserTab, device: Device, from: (Int, Int), to: (Int, Int), parts: Int = 1) {
  match device {
    :mouse => {
      slide(tab, :mouse, from, to, parts: parts)
      tab.pointer_up()
    }
    :finger => {
      slide(tab, :finger, from, to, parts: parts)
      tab.finger_up()
    }
    :keyboard => {
      expect from.0 <= to.0 and from.1 == to.1
      for column in from.0..=to.0 {
        move_marker_to(tab, column, from.1)
        tab.press("enter")
      }
    }
  }

  wait(250ms)
}

// A drag that isn't let go.
pub fn slide(tab: BrowserTab, pointer: Pointer, from: (Int, Int), to: (Int, Int), parts: Int = 1) {
  (start, end) = (vec2(F32(from.0), F32(from.1)) + 0.5, vec2(F32(to.0), F32(to.1)) + 0.5)
  for part in 0..=parts {
    place = start.mix(end, F32(part) / F32(parts))
    (x, y) = pixel_of(tab, place.x, place.y)
    if pointer == :mouse {
      tab.point_at(canvas, x, y)
      if part == 0 { tab.pointer_down() }
    } else if part == 0 {
      tab.finger_down(canvas, x, y)
    } else {
      tab.finger_move(canvas, x, y)
    }
  }
}

// Finger 1 comes down on a place and may slip a few pixels, and then finger 2 slides away from it.
pub fn pinch(tab: BrowserTab, x: F32, y: F32, slip: F64? = none, lifted_first: Int = 1) {
  (column, row) = pixel_of(tab, x, y)
  tab.finger_down(canvas, column, row, finger: 1)
  if slip is some(pixels) { tab.finger_move(canvas, column + pixels, row, finger: 1) }
  tab.finger_down(canvas, column + 60.0, row + 20.0, finger: 2)
  tab.finger_move(canvas, column + 120.0, row + 40.0, finger: 2)
  tab.finger_up(finger: lifted_first)
  tab.finger_up(finger: 3 - lifted_first)
  wait(250ms)
}

// Presses the middle of a control, and then the same spot of the window a frame later, whatever has
// come there. A finger is a few pixels out the second time.
pub fn press_twice(tab: BrowserTab, pointer: Pointer, control: Str) {
  tab.hover(control)
  box = tab.bounding_box(control)
  if pointer == :mouse { tab.click(control) } else { tab.tap(control) }
  wait(250ms)
  page = css(if tab.count(css("dialog")) == 0 { "main" } else { "dialog" })
  origin = tab.bounding_box(page)
  (x, y) = (box.x + box.width / 2.0 - origin.x, box.y + box.height / 2.0 - origin.y)
  if pointer == :mouse {
    tab.point_at(page, x, y)
    tab.pointer_down()
    tab.pointer_up()
  } else {
    tab.finger_down(page, x + 4.0, y + 3.0)
    tab.finger_up()
  }

  wait(250ms)
}

// The square of the house that the marker is drawn on, while the picture isn't zoomed.
pub fn marked_square(tab: BrowserTab) -> (Int, Int) {
  wait(250ms)
  (frame, box) = (tab.bounding_box(canvas), tab.bounding_box(css(".marker")))
  middle = vec2(F32(box.x + box.width / 2.0 - frame.x), F32(box.y + box.height / 2.0 - frame.y))
  place = Viewport { size: vec2(F32(frame.width), F32(frame.height)) }.place_under(middle)
  (place.x.to_int_clamped(), place.y.to_int_clamped())
}

pub fn move_marker_to(tab: BrowserTab, column: Int, row: Int) {
  (from_column, from_row) = marked_square(tab)
  for (squares, back, on) in [
    (column - from_column, "left", "right"),
    (row - from_row, "up", "down"),
  ] {
    key = if squares < 0 { back } else { on }
    for _ in 0..squares.abs() / 5 { tab.press("shift+{key}") }
    for _ in 0..squares.abs() % 5 { tab.press(key) }
  }

  expect marked_square(tab) == (column, row)
}

// Goes from the picture to a button by Tab, presses it, and goes back.
pub fn choose_by_keys(tab: BrowserTab, button: Str) {
  var tabs = 0
  while not tab.is_focused(button) {
    tab.press("tab")
    tabs += 1
  }

  tab.press("enter")
  for _ in 0..tabs { tab.press("shift+tab") }
}
