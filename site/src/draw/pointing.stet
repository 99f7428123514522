// Shows what the hand is about to work on.
import shading { Vec2, vec2 }
import ../house/fittings { Fittings }
import ../house/plan { Area }
import ../play/hand { Hand }
import ./sketch { Sketch, both_sides }

pub fn sketch(hand: Hand, furnishings: Fittings) -> Sketch {
  var marks = Sketch {}
  if hand.target(furnishings) is some(target) { add_brackets(edit marks, target.area(furnishings)) }
  if hand.tool != :hand and hand.at is some(at) {
    marks.alpha = 0.5
    for cell in fittings.dab_at(at) {
      marks.move_to(plan.center_of(cell))
      marks.box(
        -0.45,
        -0.45,
        0.45,
        0.45,
        if hand.tool == :quilt { 0xffc94a } else { 0x20304a },
        finish: :glow,
      )
    }
  }

  marks
}

fn add_brackets(edit marks: Sketch, area: Area) {
  marks.move_to(area.center())
  for x in both_sides {
    for y in both_sides {
      corner = (area.size() / 2 + 0.45) * vec2(x, y)
      add_stroke(edit marks, corner, corner - vec2(x * 0.6, 0))
      add_stroke(edit marks, corner, corner - vec2(0, y * 0.6))
    }
  }
}

// A dark edge keeps a light stroke visible on any wall.
fn add_stroke(edit marks: Sketch, from: Vec2, to: Vec2) {
  marks.line(from, to, 0.19, 0x2a1a10, finish: :glow)
  marks.line(from, to, 0.11, 0xfff2b8, finish: :glow)
}
