// Which squares a pointer passes through, as it goes straight from one place to another.
import shading { Vec2, vec2 }
import ./grid { Cell }

// The cells that it enters, in order, which leaves out the one that it starts in.
pub fn cells_entered(from: Vec2, to: Vec2) -> List<Cell> {
  squares_between(Place(from), Place(to))[1..]
    .filter_map(square => grid.find_cell(square.column, square.row))
}

expect cells_entered(vec2(1.5, 0.5), vec2(-3.5, 0.5)) == [0]
expect cells_entered(vec2(-3.5, 0.5), vec2(1.5, 0.5)) == [0, 1]

// The line is worked out in whole numbers, which count these parts of a square.
const parts = 65536

data Place { x: Int, y: Int }

fn Place.new(at: Vec2) -> Place {
  fine = at * F32(parts)
  Place { x: fine.x.floor().to_int_clamped(), y: fine.y.floor().to_int_clamped() }
}

// Unlike a cell, it may be off the grid.
data Square { column: Int, row: Int }

fn Place.square(self) -> Square {
  Square { column: @x.floor_div(parts), row: @y.floor_div(parts) }
}

// The squares in order, from the one that has `from` to the one that has `to`. A line that meets a
// corner exactly passes below it.
fn squares_between(from: Place, to: Place) -> List<Square> {
  // It has both ends, skips nothing between them and never turns back.
  claim result.first() == from.square() and result.last() == to.square()
  claim every i in 1..result.size { steps_between(result[i - 1], result[i]) == 1 }
  claim result.size == steps_between(from.square(), to.square()) + 1

  // Nor does it stray from the line.
  claim every square in result { is_on_line(square, from, to) }

  (dx, dy, last) = (to.x - from.x, to.y - from.y, to.square())
  var square = from.square()
  var squares: List<Square> = [square]
  proof ends_are_on_line(from, to)
  while square != last {
    invariant squares.first() == from.square() and squares.last() == square
    invariant squares.size + steps_between(square, last) == steps_between(from.square(), last) + 1
    invariant is_between(from.square().column, square.column, last.column)
    invariant is_between(from.square().row, square.row, last.row)
    invariant every passed in squares { is_on_line(passed, from, to) }

    proof can_go_straight_on(square, from, to)

    // The line leaves by one of the two sides that meet at the corner ahead.
    corner = Place {
      x: (square.column + (if dx > 0 { 1 } else { 0 })) * parts,
      y: (square.row + (if dy > 0 { 1 } else { 0 })) * parts,
    }

    is_below = ((corner.x - from.x) * dy - (corner.y - from.y) * dx) * dx.sign() >= 0
    if square.column == last.column or (square.row != last.row and is_below == (dy > 0)) {
      square.row += dy.sign()
    } else {
      square.column += dx.sign()
    }

    squares.push(square)
  }

  squares
}

spec fn steps_between(a: Square, b: Square) -> Int {
  (a.column - b.column).abs() + (a.row - b.row).abs()
}

spec fn is_between(a: Int, n: Int, b: Int) -> Bool { a <= n <= b or b <= n <= a }

// Its sign says which side of the line a corner is on.
spec fn side(column: Int, row: Int, from: Place, to: Place) -> Int {
  (column * parts - from.x) * (to.y - from.y) - (row * parts - from.y) * (to.x - from.x)
}

// A line misses a square if the two corners that are furthest across it are on the same side.
spec fn is_on_line(square: Square, from: Place, to: Place) -> Bool {
  (right, down) = (if to.y > from.y { 1 } else { 0 }, if to.x > from.x { 0 } else { 1 })
  side(square.column + right, square.row + down, from, to) >= 0
    and side(square.column + 1 - right, square.row + 1 - down, from, to) <= 0
}

proof fn ends_are_on_line(from: Place, to: Place) {
  claim is_on_line(from.square(), from, to) and is_on_line(to.square(), from, to)

  (dx, dy) = (to.x - from.x, to.y - from.y)
  (right, down) = (if dy > 0 { 1 } else { 0 }, if dx > 0 { 0 } else { 1 })
  prove every end in [from, to] {
    square = end.square()
    ((square.column + right) * parts - end.x) * dy >= 0
      and ((square.column + 1 - right) * parts - end.x) * dy <= 0
      and ((square.row + down) * parts - end.y) * dx <= 0
      and ((square.row + 1 - down) * parts - end.y) * dx >= 0
  }
}

// In the last square's column or row, the next square is between two that are on the line.
proof fn can_go_straight_on(square: Square, from: Place, to: Place) {
  spec last = to.square()

  require is_on_line(square, from, to) and is_on_line(last, from, to)

  claim every row: Int {
    if square.column == last.column and is_between(square.row, row, last.row) {
      is_on_line(Square { ..square, row }, from, to)
    }
  }

  claim every column: Int {
    if square.row == last.row and is_between(square.column, column, last.column) {
      is_on_line(Square { ..square, column }, from, to)
    }
  }
}
