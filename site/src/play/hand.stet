// The player's hand: what it's over, and what pressing, dragging and tapping do there.
import shading { Vec2, vec2 }
import ../house/fittings { Fittings }
import ../house/house { House }
import ../house/plan { Area, Opening }
import ../rules/grid { Cell }
import ../rules/stroke

pub table Tool | title: Str {
  hand         | "Hand"
  quilt        | "Quilt"
  take_down    | "Take down"
  cloth        | "Cloth"
}

// Each holds a position in one of the lists in Fittings.
pub type Target = opening(Size) | stove(Size) | wardrobe(Size)

// `held` is the wardrobe that was pressed on. While the hand is pressed, `dragged_to` is where its
// stroke has got to, and `undabbed` has the cells that it has passed through but not yet worked
// on.
pub type Hand {
  pub tool: Tool = :hand,
  pub at: Vec2? = none,
  pub readonly held: Size? = none,
  dragged_to: Vec2? = none,
  undabbed: List<Cell> = [],
}

pub fn Hand.new() -> Hand { Hand {} }

// While the hand is at work, dragging doesn't move the camera.
pub fn Hand.is_working(self) -> Bool {
  @held is not none or (@dragged_to is not none and @tool != :hand)
}

// A press changes nothing until it turns out to be a drag or a tap.
pub fn Hand.press(edit self, fittings: Fittings, at: Vec2) {
  (@at, @dragged_to, @undabbed) = (at, at, [])
  if plan.cell_under(at) is some(cell) { @undabbed.push(cell) }
  if @target(fittings) is some(:wardrobe(wardrobe)) { @held = wardrobe }
}

// Nor does a move, which may be the start of a pinch.
pub fn Hand.move(edit self, to: Vec2) {
  from = @dragged_to else return
  @dragged_to = to
  if @tool != :hand { @undabbed.append(stroke.cells_entered(from, to)) }
}

pub fn Hand.drag(edit self, edit house: House, to: Vec2) {
  @move(to)
  if @held is some(wardrobe) { house.fittings.move_wardrobe(wardrobe, to) }
  @dab_stroke(edit house)
}

// Ends a press that went nowhere, or so little a way that it counts as a tap.
pub fn Hand.tap(edit self, edit house: House) {
  @dab_stroke(edit house)
  @let_go()
  match @target(house.fittings) {
    some(:opening(opening)) => house.fittings.toggle(opening)
    some(:stove(stove)) => house.fittings.turn_stove(stove)
    some(:wardrobe(_)) | none => {}
  }
}

pub fn Hand.let_go(edit self) { (@held, @dragged_to, @undabbed) = (none, none, []) }

fn Hand.dab_stroke(edit self, edit house: House) {
  for cell in replace(edit @undabbed, []) {
    match @tool {
      :hand => {}
      :quilt => house.fittings.hang_quilts(cell)
      :take_down => house.fittings.take_down_quilts(cell)
      :cloth => house.wipe(cell)
    }
  }
}

// What a press would work on. Small things come first, so that a wardrobe can't hide them.
pub fn Hand.target(self, fittings: Fittings) -> Target? {
  if @held is some(wardrobe) { return :wardrobe(wardrobe) }
  at = try @at
  if @tool != :hand { return none }
  if fittings.stoves.find_where(stove => is_near(at, stove.area(), vec2(0.3, 0.2))) is some(stove) {
    return :stove(stove)
  }

  if plan.openings.find_where(opening => is_near(at, opening.area, reach_of(opening)))
      is some(opening) {
    return :opening(opening)
  }

  :wardrobe(try fittings.wardrobes.find_where(area => is_near(at, area, Vec2.zero())))
}

pub fn Target.area(self, fittings: Fittings) -> Area {
  match self {
    :opening(opening) => plan.openings[opening].area
    :stove(stove) => fittings.stoves[stove].area()
    :wardrobe(wardrobe) => fittings.wardrobes[wardrobe]
  }
}

// Doors and grates are thin, so a press beside one counts.
fn reach_of(opening: Opening) -> Vec2 {
  match opening.kind {
    :door => vec2(1.1, 0)
    :grate => vec2(0.2, 0.7)
    :trapdoor => vec2(0.6, 1.6)
    :vent => vec2(0.4, 0.2)
  }
}

fn is_near(at: Vec2, area: Area, reach: Vec2) -> Bool {
  beyond = (at - area.center()).abs() - area.size() / 2 - reach
  beyond.x <= 0 and beyond.y <= 0
}
