// The keyboard's marker, which is a hand of its own that goes from square to square.
import shading { Vec2 }
import ../house/house { House }
import ../house/plan
import ../rules/grid { Cell }
import ./hand { Hand, Tool }

pub table Direction | columns: Int | rows: Int {
  left              | -1           | 0
  right             | 1            | 0
  up                | 0            | -1
  down              | 0            | 1
}

// It's shown while the keyboard is on the picture, and keeps its square in between.
pub type Marker { pub readonly square: Cell, pub readonly hand: Hand, pub readonly is_shown: Bool }
  // It carries nothing once the keyboard has left the picture, or with any tool but the Hand.
  claim @hand.held is none or (@is_shown and @hand.tool == :hand)

// It starts on the bathroom's wall, near the middle of the house.
pub fn Marker.new() -> Marker {
  var marker = Marker { square: grid.cell_at(26, 42), hand: Hand(), is_shown: false }
  marker.hand.at = marker.place()
  marker
}

pub fn Marker.place(self) -> Vec2 { plan.center_of(@square) }

pub fn Marker.show(edit self) { @is_shown = true }
pub fn Marker.let_go(edit self) { @hand.let_go() }

pub fn Marker.hide(edit self) {
  @let_go()
  @is_shown = false
}

pub fn Marker.choose(edit self, tool: Tool) {
  if tool != @hand.tool { @let_go() }
  @hand.tool = tool
}

pub fn Marker.step(edit self, edit house: House, direction: Direction) {
  // A step neither picks a wardrobe up nor drops one.
  claim @hand.held == old @hand.held

  @show()
  (column, row) =
    (grid.column_of(@square) + direction.columns, grid.row_of(@square) + direction.rows)
  @square = grid.find_cell(column, row) else return
  @hand.at = @place()
  if @hand.held is not none { @hand.drag(edit house, @place()) }
}

// It's a click, except that it takes hold of a wardrobe or lets it go. A marker that couldn't be
// seen only shows itself.
pub fn Marker.press(edit self, edit house: House) {
  if not @is_shown {
    @show()
  } else if @hand.held is not none {
    @let_go()
  } else {
    @hand.press(house.fittings, @place())
    if @hand.held is none { @hand.tap(edit house) }
  }
}
