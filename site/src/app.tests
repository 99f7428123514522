import test_tabs { BrowserTab, TestColor, css, wait }
import ./page/steps {
  canvas, click_at, drag, hurry_to, move_marker_to, open_page, open_washhouse_grate, pixel_of,
  point_at, tap_at,
}

with test_tabs

// The places and colors below are those of a window of this size.
const window = (1100, 720)

// The GPU draws only when a test looks.
fn look(tab: BrowserTab) {
  tab.set_gpu_drawing(true)
  wait(250ms)
  tab.set_gpu_drawing(false)
}

fn color_at(tab: BrowserTab, x: F32, y: F32) -> TestColor {
  (column, row) = pixel_of(tab, x, y)
  tab.color_at(canvas, column, row)
}

fn brightness(color: TestColor) -> Int { (color.r + color.g + color.b) / 3 }

// The colors at 36 places in a square that's three cells wide.
fn colors_around(tab: BrowserTab, x: F32, y: F32) -> List<TestColor> {
  List.filled_by(36, k => color_at(tab, x - 1.25 + F32(k % 6) / 2, y - 1.25 + F32(k / 6) / 2))
}

test "night falls on the snow, lamps are lit where people are up, and the children go to bed" {
  set_time_limit(8m)
  tab = open_page(size: window, has_gpu: true)
  look(tab)
  (sky, snow) = (color_at(tab, 46, 3), color_at(tab, 50, 67))
  expect sky.b > sky.r and brightness(snow) > 170
  empty_pillow = color_at(tab, 29.6, 34.7)

  wait(12s)
  look(tab)
  expect brightness(color_at(tab, 46, 3)) < brightness(sky) - 40
  expect brightness(color_at(tab, 32, 52)) > brightness(color_at(tab, 15, 52)) + 40
  pillow = color_at(tab, 29.6, 34.7)
  expect empty_pillow.b > 170 and pillow.b < 90
}

test "the boot stands against the sky, with its rooms papered and furnished" {
  set_time_limit(8m)
  tab = open_page(size: window, has_gpu: true)
  look(tab)
  (leather, roof, paper) = (color_at(tab, 2.3, 35), color_at(tab, 28, 6.6), color_at(tab, 13, 30))
  expect leather.r > leather.b + 40 and brightness(leather) < 130
  expect roof.g > roof.r and brightness(roof) < 140
  expect brightness(paper) > 150

  (wardrobe, fire, coal) =
    (color_at(tab, 3.9, 43), color_at(tab, 44, 58), color_at(tab, 25.5, 63.7))
  expect wardrobe.g > wardrobe.r and brightness(wardrobe) < 140
  expect fire.r > 240 and fire.b < 160
  expect brightness(coal) < 80

  // Winnie Welt is at the copper in her green dress.
  dress = color_at(tab, 11.2, 57.6)
  expect dress.g > dress.r + 20 and dress.g > dress.b + 20

  // Mist hangs in front of the copper's firebox, which is otherwise nearly black.
  expect 40 < brightness(color_at(tab, 7.5, 58.4)) < 120

  // The kettle's amber motes are drifting along the kitchen ceiling.
  ceiling = colors_around(tab, 35, 50.5) + colors_around(tab, 38, 50.5) + colors_around(tab, 47, 52)
  expect ceiling.any(color => color.r > 190 and color.b < 110)
}

test "dew beads behind a wardrobe, and in three days there's mildew there and less coal" {
  set_time_limit(8m)
  tab = open_page(size: window, has_gpu: true)
  point_at(tab, 4.5, 46)
  look(tab)
  expect tab.texts(css(".note b")) == ["Wardrobe"]
  top_of_heap = color_at(tab, 26, 62.6)
  corner = colors_around(tab, 4.5, 43)
  expect corner.count(color => color.b > color.r) >= 12
  expect colors_around(tab, 13, 43.5).count(color => color.b > color.r) == 0
  expect corner.all(color => brightness(color) > 90)

  tab.click("Hurry")
  wait(35500ms)
  tab.click("Pause")
  point_at(tab, 4.5, 46)
  look(tab)
  expect colors_around(tab, 4.5, 43).count(color => brightness(color) < 90) >= 12
  expect colors_around(tab, 4.5, 43).any(color => color.b > 140 and color.b > color.r + 25)
  expect brightness(color_at(tab, 26, 62.6)) > brightness(top_of_heap) + 60
  expect colors_around(tab, 28, 41).all(color => brightness(color) > 150)
}

fn is_green(color: TestColor) -> Bool { color.g > color.r + 10 and brightness(color) < 150 }

test "a wardrobe can be dragged, vents opened and a stove put out" {
  set_time_limit(8m)
  tab = open_page(size: window, has_gpu: true)
  look(tab)
  expect is_green(color_at(tab, 35.5, 24.5)) and not is_green(color_at(tab, 28.6, 20))
  expect brightness(color_at(tab, 66.45, 51.2)) > 110
  clear_sky = color_at(tab, 30.5, 2.9)

  drag(tab, :mouse, (35, 22), (29, 22))
  click_at(tab, 66, 51)
  click_at(tab, 27, 46.5)
  tab.click("Attic vent")
  point_at(tab, 60, 30)
  look(tab)
  expect not is_green(color_at(tab, 35.5, 24.5)) and is_green(color_at(tab, 28.6, 20))
  expect brightness(color_at(tab, 66.45, 51.05)) < 80
  expect brightness(color_at(tab, 27, 46.9)) < 50
  expect brightness(color_at(tab, 30.5, 2.9)) > brightness(clear_sky) + 30

  point_at(tab, 27, 46.5)
  wait(250ms)
  expect tab.texts(css(".note"))
    == ["Bathroom: stove out It's burning 0.0 kg an hour. Click to light it."]

  expect brightness(color_at(tab, 37, 23.5)) < 200
  tab.hover(css(".room", text: "Parlor"))
  look(tab)
  expect brightness(color_at(tab, 37, 23.5)) > 215 and tab.count(css(".note")) == 0
}

test "quilts show where they're hung, and come down again" {
  set_time_limit(8m)
  tab = open_page(size: window, has_gpu: true)
  tab.click("Quilt")
  drag(tab, :mouse, (29, 46), (30, 46))
  point_at(tab, 60, 30)
  look(tab)
  expect tab.texts(css(".spare")) == ["228 squares left."]
  quilted = color_at(tab, 29.5, 46.2)

  tab.click("Take down")
  drag(tab, :mouse, (29, 46), (30, 46))
  point_at(tab, 60, 30)
  look(tab)
  expect tab.texts(css(".spare")) == ["240 squares left."]
  tiled = color_at(tab, 29.5, 46.2)
  expect quilted.r > quilted.g and tiled.g > tiled.r
}

fn is_pink(color: TestColor) -> Bool { color.r > color.g + 50 and color.b > color.g }

test "the squares that the cloth would reach are shown, and a wardrobe stays in its way" {
  set_time_limit(8m)
  tab = open_page(size: window, has_gpu: true)
  tab.click("Pause")
  tab.click("Cloth")

  // The right-hand column is the window's.
  point_at(tab, 7.5, 41.5)
  look(tab)
  expect [6.5, 7.5, 8.5, 9.5].map(x => is_pink(color_at(tab, F32(x), 41.5)))
    == [true, true, true, false]

  // The bottom row is behind the wardrobe.
  point_at(tab, 4.5, 40.5)
  look(tab)
  expect [38.5, 39.5, 40.5, 41.5].map(y => is_pink(color_at(tab, 5.5, F32(y))))
    == [false, true, true, false]
  expect is_green(color_at(tab, 3.9, 43))
}

test "the lenses show the kettle's plume and the cold corners" {
  set_time_limit(8m)
  tab = open_page(size: window, has_gpu: true)
  tab.click("Vapor")
  look(tab)
  expect tab.texts(css(".key")) == ["4 g/m³ Vapor in the air 14 g/m³"]
  (plume, attic) = (color_at(tab, 43, 51), color_at(tab, 14, 10))
  expect brightness(plume) > 180 and brightness(attic) < 130 and attic.b > attic.r + 50

  tab.click("Warmth")
  look(tab)
  expect tab.texts(css(".key")) == ["0°C Walls, hatched where wet 20°C"]
  (corner, over_stove) = (color_at(tab, 5, 14.4), color_at(tab, 27, 42))
  expect corner.b > corner.r + 40 and over_stove.r > over_stove.b + 40
}

test "the picture zooms in, and comes back as it was after the GPU is lost" {
  set_time_limit(8m)
  tab = open_page(size: window, has_gpu: true)
  tab.click("Pause")
  tab.click("Attic vent")
  look(tab)
  expect brightness(color_at(tab, 35.5, 61.5)) < 130 and tab.is_disabled("Zoom out")

  // At twice the size, the white bathtub is where the sole was.
  tab.click("Zoom in")
  tab.lose_gpu(missing_for: 1s)
  wait(5s)
  look(tab)
  expect brightness(color_at(tab, 35.5, 61.5)) > 170 and tab.is_enabled("Zoom out")
  expect tab.attribute("Attic vent", "aria-pressed") == "true"
}

test "a door and a grate look open once they're clicked" {
  set_time_limit(8m)
  tab = open_page(size: window, has_gpu: true)
  tab.click("Pause")
  look(tab)
  (doorway, grate) = (color_at(tab, 16, 22.6), color_at(tab, 14, 26.15))

  click_at(tab, 17.5, 22)
  click_at(tab, 14, 26.5)
  point_at(tab, 60, 35)
  look(tab)
  expect color_at(tab, 16, 22.6).b < doorway.b - 50
  expect color_at(tab, 14, 26.15).b > grate.b + 50
}

test "a tap on a wardrobe shows the wall behind it, until the next touch" {
  set_time_limit(8m)
  tab = open_page(size: window, has_gpu: true)
  tab.click("Pause")
  tap_at(tab, 4.5, 46)
  wait(2s)
  look(tab)
  expect colors_around(tab, 4.5, 43).count(color => color.b > color.r) >= 12
  expect brightness(color_at(tab, 3.9, 43)) > 140

  tap_at(tab, 50, 35)
  look(tab)
  expect is_green(color_at(tab, 3.9, 43))
}

test "the marker shows the wall behind a wardrobe, and the wardrobe while it's carried" {
  set_time_limit(8m)
  tab = open_page(size: window, has_gpu: true)
  tab.press("tab")
  move_marker_to(tab, 4, 46)
  look(tab)
  expect brightness(color_at(tab, 3.9, 43)) > 140

  tab.press("enter")
  look(tab)
  expect is_green(color_at(tab, 3.9, 43))
}

fn note_at(tab: BrowserTab, x: F32, y: F32) -> Text? {
  point_at(tab, x, y)
  wait(250ms)
  tab.texts(css(".note p")).last()
}

fn is_neutral(color: TestColor) -> Bool { color.r == color.g == color.b and 60 < color.r < 90 }

test "the Change lens maps what a grate did to each square's mildew, and a note gives the figures" {
  set_time_limit(32m)
  tab = open_page(size: window, has_gpu: true)
  open_washhouse_grate(tab)
  tab.click("Change")
  look(tab)
  expect tab.texts(css(".key")) == ["−100 better Same mildew +100 worse"]
  expect [(14.5, 51.5), (7.5, 44.5), (4.2, 44.5)].all(
    ((x, y)) => is_neutral(color_at(tab, F32(x), F32(y)))
  )

  wait(250ms)
  hurry_to(tab, "Spring, 09:00")
  tab.click("Look round")
  look(tab)
  (better, worse) = (color_at(tab, 14.5, 51.5), color_at(tab, 7.5, 44.5))
  expect better.b > better.r + 150 and worse.r > worse.b + 150
  expect is_neutral(color_at(tab, 4.2, 44.5))

  expect note_at(tab, 14.5, 51.5) == "Mildew at 09:00 in spring: 0%, against 87% if left alone"
  expect note_at(tab, 7.5, 44.5) == "Mildew at 09:00 in spring: 100%, against 1% if left alone"
  expect note_at(tab, 4.5, 44.5) == "Mildew at 09:00 in spring: 100%, against 100% if left alone"
  expect tab.texts(css(".note b")) == ["Wardrobe"]

  tab.click("Warmth")
  expect note_at(tab, 7.5, 44.5) == "Mildew 100%"
}
