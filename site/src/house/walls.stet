// The temperature of the wall behind each cell. A wall is warmed by the air in front of it and
// cooled by the night behind it, and settles somewhere between the two.
import shading { exp, noise, smoothstep }
import ../rules/grid { Cell, cell_count, width }
import ../rules/stores { Quilts }
import ./air { Air }
import ./boot
import ./plan

// The shares of a difference in temperature that are evened out each minute.
const warming_by_air = 0.016
const cooling_of_air = 0.006
const loss_outdoors = 0.0045
const spread_sideways = 0.012

// A quilt cuts a wall's loss to this share. A wardrobe cuts its warming to this one, but does
// nothing to keep vapor away.
const loss_through_quilt = 0.2
const warming_behind_wardrobe = 0.22

const exposures: List<F64> = List.filled_by(cell_count, cell => F64(exposure(cell)))

// How fast a wall loses heat, where the middle of a room is about 0.7. It loses more beside the
// leather, most of all in a corner, and more on the north side, which is the back of the boot.
fn exposure(cell: Cell) -> F32 {
  if plan.is_glass(cell) { return 5.5 }
  at = plan.center_of(cell)
  from_sides = max(-boot.distance_above_sole(at), 0)
  beside_leather = exp(-from_sides / 3.4) * (1 + smoothstep(20, 3, at.x) * 0.3)
  area = plan.room_at(cell)?.area else return 0.4 + beside_leather * 3
  under_ceiling = exp((F32(area.top) - at.y) / 2.2)
  above_floor = exp((at.y - F32(area.bottom)) / 2.2)
  flaws = noise(at * 0.31) * 0.6
  0.35 + flaws + beside_leather * (0.6 + under_ceiling * 5.5 + above_floor * 2.2)
}

// `warming` and `loss` scale each wall's trade with the air and with the outdoors.
pub type Walls { pub readonly temperature: List<F64>, warming: List<F64>, loss: List<F64> }
  where temperature.size == cell_count and loss.size == cell_count

// Each wall begins as it would end up, between air at these two temperatures.
pub fn Walls.new(indoors: F64, outdoors: F64) -> Walls {
  temperature = exposures.map(loss => {
    (indoors * warming_by_air + outdoors * loss * loss_outdoors)
      / (warming_by_air + loss * loss_outdoors)
  })

  Walls { temperature, warming: List.filled(cell_count, 1.0), loss: exposures }
}

// A wall is insulated just where a quilt hangs now, whatever hung there before.
pub spec fn Walls.is_quilted_by(self, quilts: Quilts) -> Bool {
  every cell in plan.room_cells {
    share = if quilts.hung[cell] { loss_through_quilt } else { 1.0 }
    identical(@loss[cell], exposures[cell] * share)
  }
}

pub fn Walls.furnish(edit self, quilts: Quilts, wardrobes: [plan.Area]) {
  claim @is_quilted_by(quilts)

  for cell in plan.room_cells {
    @loss[cell] = exposures[cell] * (if quilts.hung[cell] { loss_through_quilt } else { 1.0 })
    @warming[cell] = 1.0
  }

  for area in wardrobes {
    for cell in area.cells() { @warming[cell] = warming_behind_wardrobe }
  }
}

pub fn Walls.step(edit self, edit air: Air, outdoors: F64) {
  claim identical(@loss, old @loss)

  for cell in plan.room_cells {
    gap = (air.temperature[cell] - @temperature[cell]) * @warming[cell]
    air.temperature[cell] -= gap * cooling_of_air
    @temperature[cell] += gap * warming_by_air
  }

  // This takes in the floors and the partitions, so a warm room warms its neighbors.
  for cell in plan.indoor_cells {
    @temperature[cell] += (outdoors - @temperature[cell]) * @loss[cell] * loss_outdoors
    if plan.is_indoors(cell + 1) { @spread(cell, cell + 1) }
    if plan.is_indoors(cell + width) { @spread(cell, cell + width) }
  }
}

fn Walls.spread(edit self, cell: Cell, neighbor: Cell) {
  flow = (@temperature[cell] - @temperature[neighbor]) * spread_sideways
  @temperature[cell] -= flow
  @temperature[neighbor] += flow
}
