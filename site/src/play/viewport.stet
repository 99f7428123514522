// The part of the house that the canvas shows, which the player can zoom and pan.
import shading { Camera2d, Vec2, vec2 }
import extra/gestures
import extra/zoomable/zoom { Extent, Zoom }

// The part of the world that fits in the canvas when it's zoomed all the way out.
const subject_center = vec2(35.5, 31.5)
const subject_size = vec2(82, 73)

pub const most_zoom = 5.0

// `size` is the canvas's, in the pixels that pointer events are measured in.
pub data Viewport { size: Vec2, zoom: Zoom = Zoom() }

pub fn Viewport.camera(self) -> Camera2d {
  whole = @size * max(subject_size.x / @size.x, subject_size.y / @size.y)
  center = subject_center + (vec2(F32(@zoom.x), F32(@zoom.y)) - 0.5) * whole
  size = whole / F32(@zoom.scale)
  Camera2d { top_left: center - size / 2, size }
}

// It's a hair lower than the pixel, so that a stroke that's aimed through a corner passes below it.
// Otherwise the rounding of each reported position would choose the side.
pub fn Viewport.place_under(self, pixel: Vec2) -> Vec2 {
  camera = @camera()
  camera.top_left + pixel / @size * camera.size + vec2(0, 1.0 / 256.0)
}

pub fn Viewport.pixel_of(self, place: Vec2) -> Vec2 {
  camera = @camera()
  (place - camera.top_left) / camera.size * @size
}

// Pans a zoomed picture so that a place is well in view, and left of the cards that float over it.
pub fn Viewport.reveal(edit self, place: Vec2) {
  from = @pixel_of(place)
  to = from.max(@size * vec2(0.2, 0.25)).min(@size * vec2(0.45, 0.75))
  if to == from { return }
  shift = to - from
  @follow(gestures.Motion { x: F64(to.x), y: F64(to.y), dx: F64(shift.x), dy: F64(shift.y) })
}

pub fn Viewport.follow(edit self, gesture: gestures.Motion) {
  (width, height) = (F64(@size.x), F64(@size.y))
  @zoom.follow(gesture, Extent(width, width), Extent(height, height), most_zoom)
}

test "zooming in keeps the place under the pointer there" {
  var viewport = Viewport { size: vec2(900, 700) }
  before = viewport.place_under(vec2(200, 500))
  viewport.follow(gestures.Motion { x: 200.0, y: 500.0, scale: 3.0 })
  expect (viewport.place_under(vec2(200, 500)) - before).length() < 0.01
  expect viewport.camera().size.y < 25
}

test "the whole boot is in view, on a wide screen or a tall one" {
  for size in [vec2(1600, 500), vec2(390, 800)] {
    viewport = Viewport { size }
    (first, last) = (viewport.place_under(Vec2.zero()), viewport.place_under(size))
    expect first.x < 0 and first.y < 0 and last.x > 72 and last.y > 62
  }
}
