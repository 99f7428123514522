// Quilts hang on the wall as patchwork, a square to a cell.
import shading { random, vec2 }
import ../house/plan
import ../rules/stores { Quilts }
import ./sketch { Sketch }

const patches: [u32; 6] = [0xe0705a, 0xf0c05e, 0xf7ead0, 0xe89a78, 0xcf5f6c, 0xf2d9a0]

pub fn add_quilts(edit sketch: Sketch, quilts: Quilts) {
  for cell in plan.room_cells {
    if not quilts.hung[cell] { continue }
    choice = (random(cell) * 6).to_int_clamped(0, 5)
    sketch.move_to(plan.center_of(cell))
    sketch.box(-0.54, -0.54, 0.54, 0.54, patches[choice], rounding: 0.2)
    sketch.line(vec2(-0.16, -0.16), vec2(0.16, 0.16), 0.045, 0x8c4a36, finish: :paint)
    sketch.line(vec2(0.16, -0.16), vec2(-0.16, 0.16), 0.045, 0x8c4a36, finish: :paint)
  }
}
