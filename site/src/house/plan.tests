import ./refitting { opening_of }

fn neighbors(cell: Cell) -> List<Cell> {
  [cell - 1, cell + 1, cell - grid.width, cell + grid.width]
}

test "no two rooms share a cell, or touch without a partition between them" {
  for cell in room_cells {
    expect Room.all.count(room => room.area.has(cell)) == 1
    expect neighbors(cell).all(next => room_at(next) is none or room_at(next) == room_at(cell))
  }
}

test "every indoor cell has four neighbors on the grid" {
  for cell in indoor_cells {
    expect 0 < grid.column_of(cell) < grid.width - 1 and 0 < grid.row_of(cell) < grid.height - 1
  }
}

test "each cell of a door or a grate joins its room to one other" {
  for opening in openings.filter(opening => opening.kind != :vent) {
    for cell in opening.area.cells() {
      joined = neighbors(cell).filter_map(next => room_at(next))
      expect joined.size == 2 and joined.count(room => room == opening.room) == 1
    }
  }
}

test "each living room has a vent, which leads outdoors" {
  for room in living_rooms {
    vent = openings[opening_of(room, :vent)]
    expect vent.area.cells().all(cell => room_at(cell) == room)
    expect boot.distance(vent.area.center() + vent.outward * 3) > 0
  }
}

test "each living room has a whole window" {
  for i, room in living_rooms { expect windows[i].cells().all(cell => room_at(cell) == room) }
}

// The claims about dew and mildew take the plan's word for what's wall and what's glass.
test "every indoor cell of a room's area has a wall, and only its window is glass" {
  for room in Room.all {
    expect room.cells() == room.area.cells().filter(is_indoors) and room.cells().size > 100
  }

  expect room_cells == all_cells.filter(cell => Room.all.any(room => room.cells().has(cell)))
  expect all_cells.filter(is_glass) == windows.flat_map(window => window.cells()).sorted()
  expect all_cells.count(is_glass) == 115
}

test "a place off the grid has no cell" {
  expect cell_under(vec2(-0.5, 3)) is none and cell_under(vec2(72, 3)) is none
  expect cell_under(vec2(2.9, 1.1)) == 74
}
