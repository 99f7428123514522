// Draws the things that the player can change, and the coal heap.
import shading { Vec2, direction, fract, gray, noise, random, sqrt, vec2 }
import ../house/plan { Opening }
import ../house/stoves { Stove }
import ../rules/stores { Coal, winter_coal_grams }
import ./leather
import ./sketch { Sketch, both_sides }

const iron = 0x35323a
const brass = 0xd9a441
const woods: [u32; 3] = [0x8a4b2a, 0x4f7d78, 0x9c6a35]

pub fn add_wardrobe(edit sketch: Sketch, center: Vec2, number: Size) {
  sketch.move_to(center + vec2(0, 3.5))
  wood = woods[number % woods.size]
  for side in both_sides { sketch.box(side * 0.9, -0.6, side * 1.3, 0, wood) }
  sketch.box(-1.4, -6.7, 1.4, -0.4, wood)
  sketch.box(-1.55, -7, 1.55, -6.5, wood, taper: -0.08)
  for side in both_sides {
    sketch.box(side * 0.12, -6.2, side * 1.15, -2, wood, rounding: 0.3)
    sketch.disc(side * 0.35, -3.9, 0.13, brass, finish: :paint)
  }

  sketch.box(-1.15, -1.7, 1.15, -0.75, wood)
  sketch.disc(0, -1.2, 0.14, brass, finish: :paint)
}

// How brightly a stove is burning, from 0.0 to about 1.0.
pub fn fire_of(stove: Stove, seconds: F32) -> F32 {
  sqrt(F32(stove.burning) / stoves.most_grams)
    * (0.8 + noise(vec2(seconds * 5, F32(stove.column + stove.room.area.top))) * 0.35)
}

// The studs on its front show its setting: none is lit if it's out, and both are if it's high.
pub fn add_stove(edit sketch: Sketch, stove: Stove, seconds: F32) {
  sketch.move_to(vec2(stove.area().center().x, stove.room.floor()))
  for side in both_sides {
    sketch.line(vec2(side * 0.5, -0.6), vec2(side * 0.8, -0.15), 0.15, iron)
  }

  sketch.box(-0.95, -2.8, 0.95, -0.4, iron, rounding: 0.55)
  sketch.box(-1.1, -3, 1.1, -2.65, 0x4a4650)
  sketch.box(-0.6, -1.9, 0.6, -0.75, 0x120c0c, rounding: 0.25)
  for stud in 0..2 {
    is_lit = Int(stove.setting) > stud
    sketch.disc(
      F32(stud) * 0.6 - 0.3,
      -2.28,
      0.16,
      if is_lit { 0xffd27a } else { 0x18161a },
      finish: :glow,
    )
  }

  if stove.burning == 0 { return }
  for flame in -1..=1 {
    (x, height) = (F32(flame) * 0.28, 0.3 + fire_of(stove, seconds + F32(flame) * 7) * 0.75)
    sketch.box(x - 0.26, -0.8 - height, x + 0.26, -0.8, 0xff7a24, taper: 0.75, finish: :glow)
  }

  sketch.box(-0.3, -1.25, 0.3, -0.8, 0xffe08a, taper: 0.7, finish: :glow)
}

// `swing` goes from 0.0 when it's shut to 1.0 when it's wide open.
pub fn add_opening(edit sketch: Sketch, opening: Opening, swing: F32) {
  match opening.kind {
    :door => add_door(edit sketch, opening, swing)
    :trapdoor => {
      sketch.move_to(opening.area.center() + vec2(2, -0.25))
      sketch.line(Vec2.zero(), direction(swing * 1.75) * -3.9, 0.26, 0xb5763c)
      sketch.disc(0, 0, 0.3, brass)
    }
    :grate => add_grate(edit sketch, opening, swing)
    :vent => add_vent(edit sketch, opening, swing)
  }
}

// A shut door is seen from its edge, and it turns its face to the viewer as it opens.
fn add_door(edit sketch: Sketch, door: Opening, swing: F32) {
  into_room = shading.sign(door.room.area.center().x - door.area.center().x)
  sketch.move_to(vec2(door.area.center().x, door.room.floor()), facing: into_room)
  edge = 0.3 + swing * 1.5
  sketch.box(-0.3, -7, edge, -0.3, 0xb5763c)
  if swing > 0.3 {
    sketch.box(0.1, -6.5, edge - 0.4, -3.9, 0xc98b4c)
    sketch.box(0.1, -3, edge - 0.4, -0.8, 0xc98b4c)
  }

  sketch.disc(edge + 0.1 - swing * 0.4, -3.45, 0.22, brass)
}

fn add_grate(edit sketch: Sketch, grate: Opening, swing: F32) {
  sketch.move_to(grate.area.center())
  if swing < 0.5 { sketch.box(-2, -0.5, 2, 0.5, 0x4a3020) }
  slat = direction(swing * 1.25) * 0.36
  for k in 0..4 {
    pivot = vec2(F32(k) * 0.9 - 1.35, 0)
    sketch.line(pivot - slat, pivot + slat, 0.2, 0xe8b851)
  }

  for side in both_sides { sketch.box(side * 1.85, -0.55, side * 2.2, 0.55, brass) }
}

// Where a vent's pipe ends, just outside the leather.
pub fn outlet(vent: Opening) -> Vec2 {
  var at = vent.area.center()
  while not leather.is_clear_of(at) { at += vent.outward * 0.25 }
  at + vent.outward * 0.6
}

// A vent is a pipe through the leather, with a grille on its inner end and a lid on its outer one.
fn add_vent(edit sketch: Sketch, vent: Opening, swing: F32) {
  sketch.move_to(Vec2.zero())
  (mouth, end, across) = (vent.area.center(), outlet(vent), vent.outward.perpendicular())
  sketch.line(mouth, end - vent.outward * 0.4, 0.42, 0x5aa08c)
  hinge = end + across * (if across.y < 0 { 0.8 } else { -0.8 })
  lid = (end - hinge).normalize_or_zero().mix(vent.outward, swing * 0.8).normalize_or_zero()
  sketch.line(
    end - across * 0.6 - vent.outward * 0.2,
    end + across * 0.6 - vent.outward * 0.2,
    0.22,
    0x5aa08c,
  )
  sketch.line(hinge + vent.outward * 0.2, hinge + vent.outward * 0.2 + lid * 1.6, 0.18, brass)

  sketch.move_to(mouth)
  sketch.disc(0, 0, 0.82, brass)
  if swing > 0.05 { sketch.disc(0, 0, 0.64 * swing, 0x14303a, finish: :paint) }
  for k in 0..2 {
    spoke = direction(F32(k) * 1.57 + swing * 0.79) * 0.58
    sketch.line(-spoke, spoke, 0.08, 0x9c6f24, finish: :paint)
  }
}

// Vented air steams as it meets the cold. `thickness` runs from 0.0 to 1.0.
pub fn add_plume(edit sketch: Sketch, vent: Opening, thickness: F32, seconds: F32) {
  sketch.move_to(outlet(vent))
  for k in 0..12 {
    age = fract(seconds * 0.45 + F32(k) / 12)
    drift = vent.outward * (sqrt(age) * 3) + vec2((random(k) - 0.5) * age, age * age * -4)
    sketch.puff(drift, 0.5 + age * 1.5, gray(1.5), thickness * (1 - age) * 0.5)
  }
}

// The heap is under the arch of the boot, and shrinks from the top.
pub fn add_coal(edit sketch: Sketch, coal: Coal) {
  sketch.move_to(vec2(26, 64.9))
  var lumps = (coal.left * 50).ceil_div(winter_coal_grams)
  for row in 0..5 {
    in_row = min(14 - row * 2, lumps)
    lumps -= in_row
    for k in 0..in_row {
      (x, size) = ((F32(k) - F32(in_row - 1) / 2) * 1.05, 0.55 + random(row * 20 + k) * 0.2)
      y = F32(row) * -0.6 - random(row * 20 + k + 500) * 0.25
      sketch.box(
        x - size,
        y - size,
        x + size,
        y + size,
        if k % 3 == 0 { 0x45444f } else { 0x2a2930 },
        rounding: 0.4,
        taper: 0.3,
      )
    }
  }
}
