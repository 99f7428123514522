// The air in the house. It rises where it's warm, and carries its heat and its vapor with it. One
// step is a minute, and speeds are in cells a minute.
import shading { Vec2, vec2 }
import ../rules/grid { Cell, cell_count, width }
import ../rules/moisture { Moisture, micrograms }
import ./plan

const lift_per_degree = 0.014
const drag = 0.04
const grate_draft = 0.3

// Any faster, and a cell could lose more air in a step than it has.
const top_speed = 0.38

// The share of their air that neighbors swap each minute, by eddies too small for the grid.
const mixing = 0.06

// The pressure changes little from step to step, so a few sweeps from the last answer are enough.
// Overshooting each correction spreads it through the house sooner.
const pressure_sweeps = 6
const overshoot = 1.7

// `east` and `south` are the flows through each cell's right and bottom sides. `open` is 1.0 for a
// cell that air can enter and 0.0 for any other, so that it can scale a flow. `earlier` has
// the last step's temperatures.
pub type Air {
  pub temperature: List<F64>,
  earlier: List<F64>,
  open: List<F64>,
  east: List<F64>,
  south: List<F64>,
  pressure: List<F64>,
}

// Every door and grate begins shut.
pub fn Air.new(temperature: F64) -> Air {
  zeros = List.filled(cell_count, 0.0)
  Air {
    temperature: List.filled(cell_count, temperature),
    earlier: List.filled(cell_count, temperature),
    open: List.filled_by(cell_count, cell => if plan.room_at(cell) is none { 0.0 } else { 1.0 }),
    east: zeros,
    south: zeros,
    pressure: zeros,
  }
}

pub fn Air.set_open(edit self, cell: Cell, is_open: Bool) {
  @open[cell] = if is_open { 1.0 } else { 0.0 }
}

pub fn Air.is_open(self, cell: Cell) -> Bool { @open[cell] > 0.0 }

// Air passes both ways through a grate, in streams too fine for the grid. To stand in for them,
// it's drawn up through one half and down through the other.
pub fn Air.draw_through(edit self, grate: plan.Area) {
  for cell in grate.cells() {
    is_rising = plan.center_of(cell).x < grate.center().x
    @south[cell] += if is_rising { -grate_draft } else { grate_draft }
  }
}

pub fn Air.mean_temperature(self, room: plan.Room) -> F64 {
  var total = 0.0
  for cell in room.cells() { total += @temperature[cell] }
  total / F64(room.cells().size)
}

// The flow at any place. It dies away toward a wall, so what it carries never crosses one.
pub fn Air.velocity(self, at: Vec2) -> Vec2 {
  cell = plan.cell_under(at) else return Vec2.zero()
  if not @is_open(cell) { return Vec2.zero() }
  (across, down) = (shading.fract(at.x), shading.fract(at.y))
  vec2(
    shading.mix(F32(@east[cell - 1]), F32(@east[cell]), across),
    shading.mix(F32(@south[cell - width]), F32(@south[cell]), down),
  )
}

pub fn Air.step(edit self) {
  @rise()
  for _ in 0..pressure_sweeps { @relax_pressure() }
  @apply_pressure()
  @carry_heat()
}

// Air rises if it's warmer than the rest of the air at its height.
fn Air.rise(edit self) {
  usual = @mean_temperature_by_row()
  for cell in plan.air_cells {
    (below, row) = (cell + width, grid.row_of(cell))
    warmth = (@temperature[cell] - usual[row] + @temperature[below] - usual[row + 1]) / 2.0
    @east[cell] = slowed(@east[cell]) * @open[cell] * @open[cell + 1]
    @south[cell] = slowed(@south[cell] - warmth * lift_per_degree) * @open[cell] * @open[below]
  }
}

// Drag grows with speed, so the limit on speed is seldom reached.
fn slowed(speed: F64) -> F64 { speed / (1.0 + drag + speed * speed * 1.5) }

fn Air.mean_temperature_by_row(self) -> List<F64> {
  var totals = List.filled(grid.height, 0.0), counts = List.filled(grid.height, 0.0)
  for cell in plan.air_cells {
    totals[grid.row_of(cell)] += @temperature[cell] * @open[cell]
    counts[grid.row_of(cell)] += @open[cell]
  }

  List.filled_by(grid.height, row => totals[row] / max(counts[row], 1.0))
}

// Moves toward the pressures at which as much air enters each cell as leaves it.
fn Air.relax_pressure(edit self) {
  for cell in plan.air_cells {
    (left, right, above, below) = (cell - 1, cell + 1, cell - width, cell + width)
    sides = @open[left] + @open[right] + @open[above] + @open[below]
    around = @pressure[left] * @open[left]
      + @pressure[right] * @open[right]
      + @pressure[above] * @open[above]
      + @pressure[below] * @open[below]
    inflow = @east[left] - @east[cell] + @south[above] - @south[cell]
    @pressure[cell] += ((around + inflow) / sides - @pressure[cell]) * overshoot
  }
}

fn Air.apply_pressure(edit self) {
  for cell in plan.air_cells {
    (right, below, here) = (cell + 1, cell + width, @pressure[cell])
    @east[cell] = limited(@east[cell] + here - @pressure[right]) * @open[cell] * @open[right]
    @south[cell] = limited(@south[cell] + here - @pressure[below]) * @open[cell] * @open[below]
  }
}

fn limited(speed: F64) -> F64 { speed.clamp(-top_speed, top_speed) }

// The share of a cell's air that crosses one of its sides, given the flow out through that side.
fn share(outflow: F64) -> F64 { max(outflow, 0.0) + mixing }

// Each cell takes on the temperature of the air that flows into it.
fn Air.carry_heat(edit self) {
  swap(edit @temperature, edit @earlier)
  for cell in plan.air_cells {
    (left, right, above, below) = (cell - 1, cell + 1, cell - width, cell + width)
    here = @earlier[cell]
    gain = (@earlier[left] - here) * share(@east[left]) * @open[left]
      + (@earlier[right] - here) * share(-@east[cell]) * @open[right]
      + (@earlier[above] - here) * share(@south[above]) * @open[above]
      + (@earlier[below] - here) * share(-@south[cell]) * @open[below]
    @temperature[cell] = here + gain * @open[cell]
  }
}

// However the flows come out, Moisture sees to it that no water is made or lost.
pub fn Air.carry_vapor(self, edit moisture: Moisture) {
  claim moisture.dew == old moisture.dew and moisture.vented == old moisture.vented
  claim moisture.released == old moisture.released

  before = moisture.vapor.map(amount => F64(amount))
  for cell in plan.air_cells {
    if not @is_open(cell) { continue }
    (right, below) = (cell + 1, cell + width)
    if @is_open(right) { trade(edit moisture, before, cell, right, @east[cell]) }
    if @is_open(below) { trade(edit moisture, before, cell, below, @south[cell]) }
  }
}

fn trade(edit moisture: Moisture, vapor: [F64], from: Cell, to: Cell, flow: F64) {
  net = vapor[from] * share(flow) - vapor[to] * share(-flow)
  amount = micrograms(net.abs())
  if net > 0.0 { moisture.carry(from, to, amount) } else { moisture.carry(to, from, amount) }
}
