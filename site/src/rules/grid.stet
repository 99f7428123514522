// The house is laid out on a grid of square cells, which are numbered in rows from the top left. A
// cell is a third of a meter on a side, and holds half a cubic meter of air.

pub const width = 72
pub const height = 62
pub const cell_count = width * height

pub type Cell = Int where 0 <= it < cell_count

pub fn cell_at(column: Int, row: Int) -> Cell {
  require 0 <= column < width and 0 <= row < height

  row * width + column
}

// It's none off the grid.
pub fn find_cell(column: Int, row: Int) -> Cell? {
  if 0 <= column < width and 0 <= row < height { cell_at(column, row) } else { none }
}

pub fn column_of(cell: Cell) -> Int { cell % width }
pub fn row_of(cell: Cell) -> Int { cell / width }
