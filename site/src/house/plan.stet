// The floor plan: the rooms, their windows, and the openings that air can pass through.
import shading { Vec2, vec2 }
import ../rules/grid { Cell, cell_count }
import ./boot

// A rectangle of cells. `right` and `bottom` are just past its last ones.
pub data Area { left: Int, top: Int, right: Int, bottom: Int }

pub fn Area.new(left: Int, top: Int, width: Int, height: Int) -> Area {
  Area { left, top, right: left + width, bottom: top + height }
}

pub fn Area.has(self, cell: Cell) -> Bool {
  @left <= grid.column_of(cell) < @right and @top <= grid.row_of(cell) < @bottom
}

pub fn Area.cells(self) -> List<Cell> {
  claim every cell in 0..cell_count { result.has(cell) == @has(cell) }

  var cells = List<Cell>()
  for row in max(@top, 0)..min(@bottom, grid.height) {
    for column in max(@left, 0)..min(@right, grid.width) {
      invariant every cell in 0..cell_count {
        cells.has(cell) == (@has(cell) and cell < row * grid.width + column)
      }

      cells.push(grid.cell_at(column, row))
    }
  }

  cells
}

pub fn Area.overlaps(self, other: Area) -> Bool {
  @left < other.right and other.left < @right and @top < other.bottom and other.top < @bottom
}

pub fn Area.size(self) -> Vec2 { vec2(F32(@right - @left), F32(@bottom - @top)) }
pub fn Area.center(self) -> Vec2 { vec2(F32(@left), F32(@top)) + @size() / 2 }

pub fn center_of(cell: Cell) -> Vec2 {
  vec2(F32(grid.column_of(cell)), F32(grid.row_of(cell))) + 0.5
}

pub fn cell_under(at: Vec2) -> Cell? {
  grid.find_cell(try at.x.floor().to_int(), try at.y.floor().to_int())
}

// A room is the part of its area that's inside the boot.
pub table Room | title: Str      | area: Area {
  attic        | "Attic"         | Area(3, 0, 34, 15)
  aglets       | "Aglets' room"  | Area(3, 16, 14, 10)
  parlor       | "Parlor"        | Area(23, 16, 14, 10)
  brogues      | "Brogues' room" | Area(3, 27, 14, 10)
  nursery      | "Nursery"       | Area(23, 27, 16, 10)
  welts        | "Welts' room"   | Area(3, 38, 14, 10)
  bathroom     | "Bathroom"      | Area(23, 38, 28, 10)
  washhouse    | "Washhouse"     | Area(3, 49, 14, 10)
  kitchen      | "Kitchen"       | Area(23, 49, 28, 10)
  toe          | "Toe"           | Area(52, 44, 18, 15)
  stairs       | "Stairs"        | Area(18, 16, 4, 43)
}

// Its name in the middle of a sentence.
pub fn Room.phrase(self) -> Text {
  if self is :aglets | :brogues | :welts { @title } else { @title.lower_ascii() }
}

pub fn Room.floor(self) -> F32 { F32(@area.bottom) }

// Every room but the stairs has a stove and a vent.
pub const living_rooms: List<Room> = Room.all.filter(room => room != :stairs)

pub const windows: List<Area> = [
  Area(18, 5, 4, 3),
  Area(8, 18, 3, 4),
  Area(29, 18, 3, 4),
  Area(8, 29, 3, 4),
  Area(30, 29, 3, 4),
  Area(8, 40, 3, 4),
  Area(33, 40, 3, 3),
  Area(11, 51, 3, 3),
  Area(34, 51, 4, 4),
  Area(60, 49, 3, 3),
]

// A door or a grate joins `room` to a neighbor. A grate is in that room's ceiling. A vent lets its
// air out through the leather, in the direction `outward`.
pub type Kind = door | trapdoor | grate | vent
pub data Opening { kind: Kind, room: Room, area: Area, outward: Vec2 = Vec2.zero() }

fn door(room: Room, column: Int) -> Opening {
  Opening { kind: :door, room, area: Area(column, room.area.bottom - 7, 1, 7) }
}

fn grate(room: Room, column: Int) -> Opening {
  Opening { kind: :grate, room, area: Area(column, room.area.top - 1, 4, 1) }
}

fn vent(room: Room, column: Int, row: Int, outward: Vec2) -> Opening {
  Opening { kind: :vent, room, area: Area(column, row, 2, 2), outward: outward.normalize_or_zero() }
}

pub const openings: List<Opening> = [
  Opening { kind: :trapdoor, room: :attic, area: Area(18, 15, 4, 1) },
  door(:aglets, 17),
  door(:parlor, 22),
  door(:brogues, 17),
  door(:nursery, 22),
  door(:welts, 17),
  door(:bathroom, 22),
  door(:washhouse, 17),
  door(:kitchen, 22),
  door(:toe, 51),
  grate(:aglets, 12),
  grate(:parlor, 24),
  grate(:brogues, 12),
  grate(:nursery, 25),
  grate(:welts, 12),
  grate(:bathroom, 28),
  grate(:washhouse, 6),
  grate(:kitchen, 41),
  vent(:attic, 25, 8, vec2(0.6, -0.8)),
  vent(:aglets, 3, 16, vec2(-1, 0)),
  vent(:parlor, 35, 16, vec2(1, 0)),
  vent(:brogues, 3, 27, vec2(-1, 0)),
  vent(:nursery, 35, 27, vec2(1, 0)),
  vent(:welts, 3, 38, vec2(-1, 0)),
  vent(:bathroom, 37, 39, vec2(0.9, -0.45)),
  vent(:washhouse, 3, 49, vec2(-1, 0)),
  vent(:kitchen, 49, 49, vec2(0.2, -1)),
  vent(:toe, 65, 50, vec2(0.8, -0.6)),
]

// The other room that it joins. A vent has none.
pub fn Opening.far_side(self) -> Room? {
  across = match @kind {
    :door => vec2(1, 0)
    :trapdoor | :grate => vec2(0, 1)
    :vent => return none
  }

  one_side = room_under(@area.center() + across)
  if one_side == @room { room_under(@area.center() - across) } else { one_side }
}

// The position in `openings` of one of a room's own.
pub fn find_opening(room: Room, kind: Kind) -> Size? {
  openings.find_where(opening => opening.room == room and opening.kind == kind)
}

const all_cells: List<Cell> = Area(0, 0, grid.width, grid.height).cells()

const indoors: List<Bool> = all_cells.map(cell => boot.distance(center_of(cell)) < 0)

// Whether a cell is inside the leather, as the floors and the partitions are too.
pub fn is_indoors(cell: Cell) -> Bool { indoors[cell] }

pub const indoor_cells: List<Cell> = all_cells.filter(is_indoors)

const room_of_cell: List<Room?> = all_cells.map(cell => {
  Room.all.first_where(room => room.area.has(cell) and is_indoors(cell))
})

pub fn room_at(cell: Cell) -> Room? { room_of_cell[cell] }
pub fn room_under(at: Vec2) -> Room? { room_at(try cell_under(at)) }

// The cells that have a wall behind them for dew to form on.
pub const room_cells: List<Cell> = all_cells.filter(cell => room_at(cell) is not none)

// The same, with the doorways and the grates.
pub const air_cells: List<Cell> = all_cells.filter(cell => {
  room_at(cell) is not none or openings.any(opening => opening.area.has(cell))
})

const cells_by_room: List<List<Cell>> =
  Room.all.map(room => room_cells.filter(cell => room_at(cell) == room))

pub fn Room.cells(self) -> read List<Cell> { cells_by_room[Int(self)] }

const glazed: List<Bool> =
  List.filled_by(cell_count, cell => windows.any(window => window.has(cell)))

pub fn is_glass(cell: Cell) -> Bool { glazed[cell] }
