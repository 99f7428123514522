// The furniture that never moves. None of it gets in the way of the air.
import shading { Vec2, rgb, vec2 }
import ../house/plan { Room }
import ../house/residents { ladder_x }
import ../house/routines { Bed, mattress_height }
import ./sketch { Sketch, both_sides }

const oak = 0x9a6434
const copper = 0xc9703a
const enamel = 0xf6f3ea

// These go behind the residents.
pub const behind: Sketch = sketch_behind()

// These hide whoever is in bed or in the bath.
pub const in_front: Sketch = sketch_in_front()

fn sketch_behind() -> Sketch {
  var sketch = Sketch {}
  add_ladder(edit sketch)
  for room in plan.living_rooms { add_lamp(edit sketch, room) }
  for bed in Bed.all { add_bedstead(edit sketch, bed) }
  add_washhouse(edit sketch)
  add_kitchen(edit sketch)
  add_picture(edit sketch, 14.6, 19.4, 0x7fae9b)
  add_picture(edit sketch, 14.6, 30.4, 0xd98b6a)
  add_picture(edit sketch, 14.6, 41.4, 0x7d9cc4)
  add_picture(edit sketch, 57.6, 51.6, 0xc9a85c)
  add_towel(edit sketch)
  add_armchair(edit sketch)
  add_rocking_horse(edit sketch)
  add_kettle(edit sketch, routines.kitchen_kettle)
  add_kettle(edit sketch, routines.parlor_kettle)
  sketch
}

fn sketch_in_front() -> Sketch {
  var sketch = Sketch {}
  for bed in Bed.all { add_blanket(edit sketch, bed) }
  add_bathtub(edit sketch)
  add_table(edit sketch)
  sketch
}

fn add_ladder(edit sketch: Sketch) {
  sketch.move_to(vec2(ladder_x, 0))
  for floor in [26, 37, 48] { sketch.box(-2, F32(floor), 2, F32(floor) + 0.36, 0x8f6238) }
  for rung in 0..32 {
    sketch.box(-0.9, 16.4 + F32(rung) * 1.3, 0.9, 16.65 + F32(rung) * 1.3, 0x7d4f28, finish: :paint)
  }

  sketch.box(-1.1, 15.6, -0.75, 59, oak)
  sketch.box(0.75, 15.6, 1.1, 59, oak)
}

pub table lamp_place(room: Room) -> (F32, F32) {
  :attic     => (15.4, 7.6)
  :aglets    => (6.8, 17.6)
  :parlor    => (33, 17.6)
  :brogues   => (6.8, 28.6)
  :nursery   => (28.8, 28.6)
  :welts     => (6.8, 39.6)
  :bathroom  => (26, 39.6)
  :washhouse => (15.4, 50.6)
  :kitchen   => (31, 50.6)
  :toe       => (59, 47.9)
  :stairs    => (20, 38)
}

fn add_lamp(edit sketch: Sketch, room: Room) {
  (x, y) = lamp_place(room)
  sketch.move_to(vec2(x, y))
  sketch.box(-0.05, -2, 0.05, -0.5, 0x3a2a20, finish: :paint)
  sketch.box(-0.75, -0.7, 0.75, 0, 0x3f7a63, taper: 0.7)
}

pub fn add_bulb(edit sketch: Sketch, room: Room, brightness: F32) {
  (x, y) = lamp_place(room)
  sketch.move_to(vec2(x, y))
  if brightness > 0.5 { sketch.disc(0, 0.05, 0.33, 0xfff3c4, finish: :glow) }
  sketch.puff(vec2(0, 0.2), 1.7, rgb(1.4, 1.3, 1), brightness * 0.45)
}

fn add_picture(edit sketch: Sketch, x: F32, y: F32, color: u32) {
  sketch.move_to(vec2(x, y))
  sketch.box(-0.8, -1, 0.8, 1, 0xb8893c, rounding: 0.7)
  sketch.box(-0.55, -0.75, 0.55, 0.75, color, rounding: 0.55, finish: :paint)
  sketch.disc(0, -0.15, 0.26, 0x3a2a28, finish: :paint)
  sketch.box(-0.35, 0.12, 0.35, 0.6, 0x3a2a28, taper: 0.5, finish: :paint)
}

fn add_bedstead(edit sketch: Sketch, bed: Bed) {
  sketch.move_to(vec2(0, bed.room.floor()))
  sketch.box(bed.left, -mattress_height, bed.right, -0.9, enamel, rounding: 0.3)
  sketch.box(
    bed.left + 0.2,
    -mattress_height - 0.55,
    bed.left + 1.7,
    -1.6,
    0xffffff,
    rounding: 0.35,
  )
  sketch.box(
    bed.right - 1.7,
    -mattress_height - 0.55,
    bed.right - 0.2,
    -1.6,
    0xffffff,
    rounding: 0.35,
  )
}

const blankets: [u32; 7] = [0xc8553d, 0x4f86a8, 0x5f8f6b, 0xd69a3a, 0x6f9fc9, 0xb5546b, 0x6b5f9e]

fn add_blanket(edit sketch: Sketch, bed: Bed) {
  sketch.move_to(vec2(0, bed.room.floor()))
  (left, right) = (bed.left + 1.55, bed.right - 1.55)
  sketch.box(bed.left, -1.1, bed.right, -0.6, oak)
  sketch.box(left, -mattress_height - 0.6, right, -0.45, blankets[Int(bed)], rounding: 0.5)
  sketch.box(left + 0.1, -1.15, right - 0.1, -0.95, 0xf3e6c8, finish: :paint)
  for x in [bed.left, bed.right] {
    sketch.box(x - 0.2, -2.7, x + 0.2, 0, oak)
    sketch.disc(x, -2.8, 0.3, oak)
  }
}

const laundry: [u32; 5] = [0xfaf7ee, 0xc8553d, 0x8fb4d6, 0xfaf7ee, 0xe3b74f]

// The washhouse has a copper for boiling clothes, and a line to hang them on.
fn add_washhouse(edit sketch: Sketch) {
  sketch.move_to(vec2(routines.copper.x, Room.washhouse.floor()))
  sketch.box(-1.7, -2.9, 1.7, -1.2, copper, rounding: 0.5)
  sketch.box(-1.9, -3.1, 1.9, -2.7, 0xe08d4e, rounding: 0.2)
  sketch.box(-1.9, -1.7, 1.9, 0, 0x8c4a36)
  sketch.box(-0.6, -1.15, 0.6, -0.1, 0x24150f, rounding: 0.4)
  sketch.line(vec2(-4.5, -8.2), vec2(3.4, -8.2), 0.04, 0x4a3a2a, finish: :paint)
  for k, color in laundry {
    left = F32(k) * 1.25 - 3.1
    sketch.box(left, -8.3, left + 0.95, -7 + F32(k % 2) * 0.6, color, taper: F32(k % 3) * 0.12)
  }
}

// Pans hang on the kitchen wall, and jars stand on its shelf.
fn add_kitchen(edit sketch: Sketch) {
  sketch.move_to(vec2(24.6, 52.6))
  for k, color in laundry {
    sketch.box(0.3 + F32(k), -1.3 + F32(k % 2) * 0.35, 1.05 + F32(k), 0, color, rounding: 0.25)
  }

  sketch.box(0, 0, 5.4, 0.3, oak)
  for k in 0..3 {
    sketch.move_to(vec2(39.4 + F32(k) * 1.35, 51.2), scale: 1 - F32(k) * 0.15)
    sketch.box(-0.11, 0, 0.11, 1.3, 0x3a2a20)
    sketch.disc(0, 1.8, 0.68, copper)
  }
}

fn add_table(edit sketch: Sketch) {
  sketch.move_to(vec2(34.5, Room.kitchen.floor()))
  sketch.box(-3.7, -2, -3.25, 0, oak)
  sketch.box(3.25, -2, 3.7, 0, oak)
  sketch.box(-4.2, -2.2, 4.2, -1.45, 0xc8553d, rounding: 0.2)
  sketch.box(-4.1, -1.8, 4.1, -1.65, enamel, finish: :paint)
  sketch.box(-1.5, -2.85, -0.1, -2.15, 0xd9a05a, rounding: 0.4)
  sketch.box(1.2, -2.7, 2.2, -2.15, 0x8fb4d6, rounding: 0.2, taper: -0.4)
}

fn add_bathtub(edit sketch: Sketch) {
  sketch.move_to(vec2(routines.bathtub.x, Room.bathroom.floor()))
  sketch.box(-2.3, -0.7, -1.7, 0, 0xd9a441, rounding: 0.2)
  sketch.box(1.7, -0.7, 2.3, 0, 0xd9a441, rounding: 0.2)
  sketch.box(-3.2, -2.3, 3.2, -0.4, enamel, rounding: 0.8, taper: -0.16)
  sketch.box(-3.5, -2.45, 3.5, -2, 0xffffff, rounding: 0.25)
}

fn add_kettle(edit sketch: Sketch, at: Vec2) {
  sketch.move_to(at + vec2(0, 0.5))
  sketch.line(vec2(-0.5, -0.4), vec2(-1.1, -1.05), 0.16, copper)
  for side in both_sides {
    sketch.line(vec2(side * 0.5, -1), vec2(0, -1.6), 0.08, 0x3a2a20, finish: :paint)
  }

  sketch.box(-0.8, -1.15, 0.8, 0, 0xe08d4e, rounding: 0.4, taper: 0.25)
}

fn add_armchair(edit sketch: Sketch) {
  sketch.move_to(vec2(31.4, Room.parlor.floor()))
  sketch.box(-1.4, -3.5, 1.4, -0.3, 0xa8454a, rounding: 0.9)
  sketch.box(-1.3, -1.5, 1.3, -0.7, 0xc25a58, rounding: 0.3)
  for side in both_sides {
    sketch.box(side * 1.1, -2.1, side * 1.9, 0, 0x963c42, rounding: 0.35)
  }
}

fn add_rocking_horse(edit sketch: Sketch) {
  sketch.move_to(vec2(24.4, Room.attic.floor()))
  for side in both_sides {
    sketch.line(vec2(side * 0.5, -1.3), vec2(side * 0.9, -0.3), 0.14, enamel)
    sketch.line(vec2(0, -0.15), vec2(side * 1.4, -0.45), 0.14, 0xc8553d)
  }

  sketch.line(vec2(-0.55, -1.4), vec2(0.55, -1.4), 0.4, enamel)
  sketch.line(vec2(0.65, -1.5), vec2(0.9, -2.3), 0.26, enamel)
  sketch.line(vec2(0.9, -2.35), vec2(1.4, -2.1), 0.24, enamel)
}

fn add_towel(edit sketch: Sketch) {
  sketch.move_to(vec2(30.4, 42.6))
  sketch.line(vec2(-1.1, 0), vec2(1.1, 0), 0.12, 0xd9a441)
  sketch.box(-0.7, -0.2, 0.7, 2, 0xd9776a)
}
