// Shows what the hand is about to work on, and which room a row of the table is about.
import shading { Vec2, vec2 }
import ../house/fittings { Fittings }
import ../house/plan { Area, Room }
import ../play/hand { Hand }
import ../rules/grid { Cell }
import ./sketch { Sketch, both_sides }

pub fn sketch(hand: Hand, furnishings: Fittings, picked_out: Room?) -> Sketch {
  var marks = Sketch {}
  if picked_out is some(room) { add_border(edit marks, room) }
  if hand.target(furnishings) is some(target) { add_brackets(edit marks, target.area(furnishings)) }
  at = hand.at else return marks
  center = plan.cell_under(at) else return marks
  match hand.tool {
    :hand => {}
    :quilt => add_squares(edit marks, fittings.reach_of_quilt(center), 0xffc94a)
    :take_down => add_squares(edit marks, fittings.reach_of_quilt(center), 0x20304a)
    :cloth => add_squares(edit marks, furnishings.reach_of_cloth(center), 0xd4107a, alpha: 0.7)
  }

  marks
}

fn add_squares(edit marks: Sketch, cells: [Cell], color: u32, alpha: F32 = 0.5) {
  marks.alpha = alpha
  for cell in cells {
    marks.move_to(plan.center_of(cell))
    marks.box(-0.45, -0.45, 0.45, 0.45, color, finish: :glow)
  }
}

// A dash runs along each side of a cell that's on the edge of the room.
fn add_border(edit marks: Sketch, room: Room) {
  for cell in room.cells() {
    for outward in [vec2(1, 0), vec2(-1, 0), vec2(0, 1), vec2(0, -1)] {
      if plan.room_under(plan.center_of(cell) + outward) == room { continue }
      side = plan.center_of(cell) + outward * 0.5
      along = outward.perpendicular() * 0.25
      add_stroke(edit marks, side - along, side + along)
    }
  }
}

fn add_brackets(edit marks: Sketch, area: Area) {
  marks.move_to(area.center())
  for x in both_sides {
    for y in both_sides {
      corner = (area.size() / 2 + 0.45) * vec2(x, y)
      add_stroke(edit marks, corner, corner - vec2(x * 0.6, 0))
      add_stroke(edit marks, corner, corner - vec2(0, y * 0.6))
    }
  }
}

// A dark edge keeps a light stroke visible on any wall.
fn add_stroke(edit marks: Sketch, from: Vec2, to: Vec2) {
  marks.line(from, to, 0.24, 0x2a1a10, finish: :glow)
  marks.line(from, to, 0.15, 0xfff2b8, finish: :glow)
}
