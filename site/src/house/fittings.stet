// All that the player can change: the doors, grates and vents, the stoves, the wardrobes and the
// quilts.
import shading { Vec2, vec2 }
import ../rules/grid { Cell, cell_count }
import ../rules/stores { Quilts }
import ./plan { Area, Room }
import ./stoves { Stove }

const wardrobe_width = 3
const wardrobe_height = 7

// `open` has an entry for each of the plan's openings.
pub type Fittings {
  pub readonly open: List<Bool>,
  pub stoves: List<Stove>,
  pub readonly wardrobes: List<Area>,
  pub readonly quilts: Quilts,
} where open.size == plan.openings.size
  // No quilt is wasted on glass, on a floor or outdoors.
  claim every cell in 0..cell_count { not @quilts.hung[cell] or is_papered(cell) }

spec fn is_papered(cell: Cell) -> Bool {
  plan.room_at(cell) is not none and not plan.is_glass(cell)
}

// The families have done the obvious things. They keep out the cold air, leave the kitchen doors
// open, and push their wardrobes into the corners.
pub fn Fittings.new() -> Fittings {
  Fittings {
    open: plan.openings.map(opening => match opening.kind {
      :door => opening.room is :kitchen | :parlor
      :trapdoor => true
      :grate | :vent => false
    }),
    stoves: stoves.first_stoves,
    wardrobes: [
      wardrobe_in(:aglets, 3),
      wardrobe_in(:parlor, 34),
      wardrobe_in(:brogues, 3),
      wardrobe_in(:nursery, 34),
      wardrobe_in(:welts, 3),
      wardrobe_in(:toe, 64),
    ],
    quilts: Quilts(),
  }
}

fn wardrobe_in(room: Room, column: Int) -> Area {
  Area(column, room.area.bottom - wardrobe_height, wardrobe_width, wardrobe_height)
}

pub fn Fittings.toggle(edit self, opening: Size) { @open[opening] = not @open[opening] }

pub fn Fittings.is_open(self, room: Room, kind: plan.Kind) -> Bool {
  plan.find_opening(room, kind) is some(opening) and @open[opening]
}

// Whether air can rise from one room to another, by the grate between them or by the stairs.
pub fn Fittings.leads_up(self, from: Room, to: Room) -> Bool {
  if plan.find_opening(from, :grate) is some(grate) and @open[grate] {
    if plan.room_under(plan.openings[grate].area.center() - vec2(0, 1)) == to { return true }
  }

  to.area.bottom < from.area.bottom and @opens_on_stairs(from) and @opens_on_stairs(to)
}

fn Fittings.opens_on_stairs(self, room: Room) -> Bool {
  match room {
    :attic => @is_open(:attic, :trapdoor)
    :toe => @is_open(:toe, :door) and @is_open(:kitchen, :door)
    else => @is_open(room, :door)
  }
}

pub fn Fittings.find_stove(self, room: Room) -> Size? {
  @stoves.find_where(stove => stove.room == room)
}

pub fn Fittings.turn_stove(edit self, stove: Size) {
  @stoves[stove].turn_to(@stoves[stove].setting.next())
}

// Stands a wardrobe in the room at `at`, as near to that as it fits. It stays where it is if
// there's no such room, or no space in it.
pub fn Fittings.move_wardrobe(edit self, wardrobe: Size, at: Vec2) {
  room = plan.room_under(at) else return
  if room == :stairs { return }
  places =
    List.filled_by(room.area.right - room.area.left, k => wardrobe_in(room, room.area.left + k))
  nearest = places
    .filter(place => @has_space(room, place, wardrobe))
    .min_by(place => { ((place.center().x - at.x).abs() * 100).to_int_clamped() })

  if nearest is some(place) { @wardrobes[wardrobe] = place }
}

fn Fittings.has_space(self, room: Room, place: Area, wardrobe: Size) -> Bool {
  for other, area in @wardrobes {
    if other != wardrobe and area.overlaps(place) { return false }
  }

  place.cells().all(cell => plan.room_at(cell) == room)
    and not @stoves.any(stove => stove.area().overlaps(place))
}

// A cell, and those of its eight neighbors that are in the same room.
fn cells_around(center: Cell) -> List<Cell> {
  room = plan.room_at(center) else return []
  around = Area(grid.column_of(center) - 1, grid.row_of(center) - 1, 3, 3).cells()
  around.filter(cell => plan.room_at(cell) == room)
}

// The cells that one dab of quilting covers. They're all in one room, and none is glass.
pub fn reach_of_quilt(center: Cell) -> List<Cell> {
  claim every cell in result { is_papered(cell) }

  cells_around(center).filter(cell => not plan.is_glass(cell))
}

// The cells that one dab of the cloth reaches, which may be glass but aren't behind a wardrobe.
pub fn Fittings.reach_of_cloth(self, center: Cell) -> List<Cell> {
  claim every cell in 0..cell_count { result.has(cell) == @lets_cloth_reach(cell, center) }

  cells_around(center).filter(cell => not @wardrobes.any(wardrobe => wardrobe.has(cell)))
}

pub spec fn Fittings.lets_cloth_reach(self, cell: Cell, center: Cell) -> Bool {
  (column, row) = (grid.column_of(cell), grid.row_of(cell))
  (column - grid.column_of(center)).abs() <= 1
    and (row - grid.row_of(center)).abs() <= 1
    and plan.room_at(center) is not none
    and plan.room_at(cell) == plan.room_at(center)
    and every area in @wardrobes {
      not (area.left <= column < area.right and area.top <= row < area.bottom)
    }
}

pub fn Fittings.hang_quilts(edit self, center: Cell) {
  for cell in reach_of_quilt(center) { @quilts.hang(cell) }
}

pub fn Fittings.take_down_quilts(edit self, center: Cell) {
  for cell in reach_of_quilt(center) { @quilts.take_down(cell) }
}
