// What makes it a boot: the sole and the heel, the stitches, the eyelets and the laces.
import shading { Vec2, sin, vec2 }
import ../house/boot
import ./sketch { Sketch }

const thread = 0xe8c98f
const lace = 0xe9d9b0
const brass = 0xd9a441

// These go behind the boot.
pub const behind: Sketch = sketch_behind()

// These go on top of it.
pub const in_front: Sketch = sketch_in_front()

const chimney_top = vec2(11.5, -0.6)

fn sketch_behind() -> Sketch {
  var sketch = Sketch {}
  sketch.box(10.6, -0.6, 12.4, 2, 0xb9683f, taper: 0.2)
  sketch.box(9.8, 1.6, 13.2, 10, 0x7d3b2c)
  for row in 0..7 {
    left = 9.9 + F32(row % 2) * 1.3
    sketch.box(left, 2 + F32(row) * 0.8, left + 1.8, 2.7 + F32(row) * 0.8, 0x9a5039)
  }

  sketch.box(9.4, 1, 13.6, 1.9, 0xf2f6ff, rounding: 0.45)

  // This is the loop that the boot was once pulled on by.
  sketch.line(vec2(1, 24), vec2(-2.6, 20.6), 0.55, 0x6e3a22)
  sketch.line(vec2(-2.6, 20.6), vec2(0.5, 20), 0.55, 0x8a4a2a)
  sketch
}

fn sketch_in_front() -> Sketch {
  var sketch = Sketch {}
  add_sole(edit sketch)
  add_stitches(edit sketch, trace_outline(vec2(1.9, 57.6), 1.15, 0.62, 66))
  add_stitches(edit sketch, trace_outline(vec2(38, 17), 1.15, 0.62, 108))
  add_laces(edit sketch, trace_outline(vec2(40, 19.6), 3.3, 3.4, 10))
  sketch
}

fn add_sole(edit sketch: Sketch) {
  for layer in 0..4 {
    (top, inset) = (61.4 + F32(layer) * 1.05, F32(layer) * 0.3)
    color: u32 = if layer % 2 == 0 { 0x4a2c1c } else { 0x5f3a24 }
    sketch.box(-0.6 + inset, top, 17 - inset * 0.4, top + 1.2, color, rounding: 0.3)
  }

  for lug in 0..8 {
    left = 37 + F32(lug) * 4.2
    sketch.box(left, 62, left + 3.3, 65.6, 0x3a2418, rounding: 0.5, taper: -0.15)
  }

  sketch.box(35, 61, 72, 63.7, 0x4a2c1c, rounding: 1.3)
  sketch.box(-1.6, 59.7, 72.8, 61.9, 0xa9713c, rounding: 1.1)
  sketch.box(2.6, 59, 67.6, 59.8, 0x6b4428)
  for stitch in 0..55 {
    left = F32(stitch) * 1.3
    sketch.line(vec2(left, 60.8), vec2(left + 0.6, 60.8), 0.09, thread, finish: :paint)
  }
}

// Points that go clockwise round the boot from near `start`, all at one distance outside it.
fn trace_outline(start: Vec2, distance: F32, spacing: F32, count: Int) -> List<Vec2> {
  var points = List<Vec2>(), at = start
  for _ in 0..count {
    at -= outward(at) * (boot.distance_to_sides(at) - distance)
    points.push(at)
    at += outward(at).perpendicular() * spacing
  }

  points
}

fn outward(at: Vec2) -> Vec2 {
  here = boot.distance_to_sides(at)
  vec2(
    boot.distance_to_sides(at + vec2(0.01, 0)) - here,
    boot.distance_to_sides(at + vec2(0, 0.01)) - here,
  ).normalize_or_zero()
}

fn add_stitches(edit sketch: Sketch, points: [Vec2]) {
  for k in 1..points.size by 2 {
    sketch.line(points[k - 1], points[k], 0.08, thread, finish: :paint)
  }
}

// The lace goes from each eyelet over the front of the boot, and comes back to the next.
fn add_laces(edit sketch: Sketch, eyelets: [Vec2]) {
  for eyelet in eyelets {
    sketch.disc(eyelet.x, eyelet.y, 0.8, brass)
    sketch.disc(eyelet.x, eyelet.y, 0.42, 0x1d100a)
  }

  for k in 1..eyelets.size {
    (upper, lower) = (eyelets[k - 1], eyelets[k])
    sketch.line(lower, upper + outward(upper) * 1.9, 0.27, 0xc4b188)
    sketch.line(upper, lower + outward(lower) * 1.9, 0.29, lace)
  }
}

// The chimney smokes as thickly as the stoves are burning.
pub fn add_smoke(edit sketch: Sketch, seconds: F32, grams_a_minute: Int) {
  sketch.move_to(chimney_top)
  for k in 0..24 {
    age = shading.fract(seconds * 0.12 + F32(k) / 24)
    drift = vec2(age * age * 20 + sin(age * 7 + F32(k)) * age * 1.2, age * -7)
    thickness = min(F32(grams_a_minute) / 200, 0.6) * (1 - age) * min(age * 20, 1)
    sketch.puff(drift, 0.9 + age * 3, shading.rgb(0.6, 0.58, 0.6), thickness)
  }
}

// The bow at the top, which swings in the wind.
pub fn add_bow(edit sketch: Sketch, seconds: F32) {
  sketch.move_to(vec2(42.2, 20))
  sway = sin(seconds * 1.1) * 0.07
  add_loop(edit sketch, -0.45 + sway)
  add_loop(edit sketch, 0.5 + sway * 1.4)
  var at = Vec2.zero()
  for k in 0..8 {
    next =
      at + shading.direction(1.05 + F32(k) * 0.06 + sin(seconds * 1.3 - F32(k) * 0.5) * 0.12) * 1.1
    sketch.line(at, next, 0.28, if k == 7 { brass } else { lace }, finish: :paint)
    at = next
  }

  sketch.disc(0, 0, 0.6, lace)
}

fn add_loop(edit sketch: Sketch, angle: F32) {
  for k in 0..14 {
    sketch.line(loop_point(k, angle), loop_point(k + 1, angle), 0.28, lace, finish: :paint)
  }
}

// A loop is one petal of a rose curve.
fn loop_point(k: Int, angle: F32) -> Vec2 {
  turn = (F32(k) / 14 - 0.5) * 1.047
  shading.direction(angle + turn) * (shading.cos(turn * 3) * 5.5)
}
