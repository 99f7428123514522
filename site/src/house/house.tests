import ./refitting { opening_of, toggle }

pub fn run(edit house: House, hours: Int) {
  for _ in 0..hours * 60 { house.step() }
}

test "overnight, dew comes to a bedroom's corner and its glass, and mildew to the corner alone" {
  var house = House()
  run(edit house, 14)
  (corner, middle, glass) = (grid.cell_at(3, 47), grid.cell_at(13, 43), grid.cell_at(9, 41))
  expect house.moisture.dew[corner] > 0 and house.mildew[corner].growth > 0
  expect house.moisture.dew[glass] > 0 and house.mildew[glass].growth == 0
  expect house.moisture.dew[middle] == 0 and house.mildew[middle].growth == 0
}

test "steam leaves dew on the wall of every room, and of the stairs, and then it dries" {
  var house = House()
  for cell in plan.air_cells { house.moisture.release(cell, :kettles, 20_000_000) }
  house.step()
  for room in plan.Room.all {
    expect room.cells().all(cell => house.moisture.dew[cell] > 0)
  }

  expect house.moisture.dew[grid.cell_at(20, 30)] > 0

  for cell in plan.air_cells { house.moisture.vent(cell, 100_000_000) }
  run(edit house, 1)
  expect house.moisture.dew.sum() == 0
}

test "a stove holds its room near its setting, and a higher one burns more coal" {
  var house = House()
  run(edit house, 12)
  expect (house.air.mean_temperature(:welts) - 14.0).abs() < 1.0
  expect (house.air.mean_temperature(:nursery) - 20.0).abs() < 1.0

  var thrifty = House()
  for edit stove in thrifty.fittings.stoves { stove.turn_to(:low) }
  run(edit thrifty, 12)
  expect 0 < thrifty.coal.burned < house.coal.burned * 3 / 4
}

test "with no coal left, a stove gives no heat" {
  var house = House()
  _ = house.coal.burn(house.coal.left)
  run(edit house, 6)
  expect house.fittings.stoves.all(stove => stove.burning == 0)
  expect house.air.mean_temperature(:nursery) < 14.0
}

test "an open vent dries its room, and costs coal" {
  var shut = House(), aired = House()
  toggle(edit aired.fittings, :nursery, :vent)
  run(edit shut, 8)
  run(edit aired, 8)
  middle = grid.cell_at(30, 33)
  expect aired.moisture.vapor[middle] < shut.moisture.vapor[middle] * 9 / 10
  expect aired.moisture.vented > shut.moisture.vented and aired.coal.left < shut.coal.left
}

test "drafts swap 0.12% of every room's air for fresh in a minute, and an open vent 10% of its own" {
  outdoors = Weather { temperature: -4.0, vapor: 1_000_000.0, snowfall: 0.0 }
  var shut = House(), aired = House()
  toggle(edit aired.fittings, :nursery, :vent)
  shut.ventilate(outdoors)
  aired.ventilate(outdoors)

  // Each amount is rounded down, which may lose a microgram.
  (cells, fresh) = (plan.room_cells.size, shut.moisture.released[3] - House().moisture.released[3])
  expect cells * 5639 <= shut.moisture.vented <= cells * 5640
  expect cells * 1199 <= fresh <= cells * 1200
  expect plan.room_cells.all(cell => (shut.air.temperature[cell] - 15.976).abs() < 1e-9)

  expect aired.moisture.vented - shut.moisture.vented == 4 * 469_556
  expect aired.moisture.released[3] - shut.moisture.released[3] == 4 * 100_000
  expect (aired.air.temperature[grid.cell_at(35, 27)] - 13.9784).abs() < 1e-9
}

test "kettles, baths and sleepers all give off steam in a day, and nobody is cold" {
  var house = House()
  run(edit house, 24)
  for source in [moisture.Source.kettles, :baths, :sleepers] {
    expect 1_000_000_000 < house.moisture.released[Int(source)] < 8_000_000_000
  }

  expect house.shivering_minutes == 0
}

test "with no coal there's no hot water, and people shiver" {
  var house = House()
  _ = house.coal.burn(house.coal.left)
  run(edit house, 24)
  expect house.moisture.released[..2] == [0, 0] and house.shivering_minutes > 1000
}

fn mildew_in(house: House, room: plan.Room) -> Int {
  room.cells().sum(cell => house.mildew[cell].growth)
}

test "opening the washhouse's grate eases its mildew, and moves the trouble upstairs" {
  var shut = House(), open = House()
  toggle(edit open.fittings, :washhouse, :grate)
  run(edit shut, 48)
  run(edit open, 48)
  expect mildew_in(open, :washhouse) < mildew_in(shut, :washhouse) * 9 / 10
  expect mildew_in(open, :welts) > mildew_in(shut, :welts) * 13 / 10
}

test "pulling a wardrobe out of the corner cuts the mildew there" {
  var left = House(), moved = House()
  moved.fittings.move_wardrobe(2, plan.center_of(grid.cell_at(15, 33)))
  run(edit left, 48)
  run(edit moved, 48)
  behind = grid.cell_at(4, 33)
  expect moved.mildew[behind].growth < left.mildew[behind].growth / 2
}

test "a quilt warms its wall while it hangs, and no longer" {
  cell = grid.cell_at(4, 28)
  var bare = House(), quilted = House()
  quilted.fittings.hang_quilts(cell)
  run(edit bare, 3)
  run(edit quilted, 3)
  expect quilted.surface(cell) > bare.surface(cell) + 30

  quilted.fittings.take_down_quilts(cell)
  run(edit bare, 5)
  run(edit quilted, 5)
  expect (quilted.surface(cell) - bare.surface(cell)).abs() < 5
}

// How many of an opening's cells the air can pass through.
fn gap_in(house: House, opening: Size) -> Int {
  plan.openings[opening].area.cells().count(cell => house.air.is_open(cell))
}

test "a shut grate or trapdoor is tight, and a shut door has a gap under it" {
  var house = House()
  for is_open in [true, false, true] {
    for i, was_open in copy house.fittings.open {
      if was_open != is_open { house.fittings.toggle(i) }
    }

    house.open_doors()
    for i, opening in plan.openings {
      expect gap_in(house, i) == match opening.kind {
        :door => if is_open { 7 } else { 1 }
        :grate | :trapdoor => if is_open { 4 } else { 0 }
        :vent => 4
      }
    }

    expect house.air.is_open(grid.cell_at(17, 58))
  }
}

test "air is drawn up through one half of an open grate and down the other, and nowhere else" {
  var house = House()
  toggle(edit house.fittings, :washhouse, :grate)
  house.open_doors()
  flows = plan.air_cells.map(cell => (cell, house.air.velocity(plan.center_of(cell)).y))
  rising = flows.filter(flow => flow.1 < 0).map(flow => flow.0)
  sinking = flows.filter(flow => flow.1 > 0).map(flow => flow.0)
  expect rising == plan.Area(6, 48, 2, 2).cells() and sinking == plan.Area(8, 48, 2, 2).cells()
}

test "a shut door opens for whoever passes, and shuts behind them" {
  var house = House()
  door = opening_of(:washhouse, :door)
  var crossings = 0, open_minutes = 0
  for _ in 0..weather.day_minutes {
    house.step()
    if gap_in(house, door) == 7 { open_minutes += 1 }
    for resident in house.residents {
      if resident.at.y == 59 and (resident.was_at.x < 17.5) != (resident.at.x < 17.5) {
        crossings += 1
        expect gap_in(house, door) == 7
      }
    }
  }

  // Ada and Winnie each go in and come out.
  expect crossings == 4 and open_minutes < 90 and not house.fittings.open[door]
}

type Meddling = toggle(u8) | turn(u8) | wardrobe(u8, u8) | quilt(u8, u8) | take_down(u8, u8)
type Meddlings = List<Meddling> where it.size <= 8

fn meddle(edit fittings: Fittings, meddling: Meddling) {
  match meddling {
    :toggle(which) => fittings.toggle(Int(which) % plan.openings.size)
    :turn(which) => fittings.turn_stove(Int(which) % fittings.stoves.size)
    :wardrobe(x, y) => fittings.move_wardrobe(Int(x) % 6, plan.center_of(cell_of(x, y)))
    :quilt(x, y) => fittings.hang_quilts(cell_of(x, y))
    :take_down(x, y) => fittings.take_down_quilts(cell_of(x, y))
  }
}

fn cell_of(x: u8, y: u8) -> Cell { grid.cell_at(Int(x) % grid.width, Int(y) % grid.height) }

test "whatever is changed, temperatures stay sensible and water stays in the rooms" (
  meddlings: Meddlings,
) {
  set_time_limit(2m)
  var house = House()
  for meddling in meddlings {
    meddle(edit house.fittings, meddling)
    chosen = copy house.fittings
    for _ in 0..15 { house.step() }
    expect house.fittings.open == chosen.open and house.fittings.wardrobes == chosen.wardrobes
    expect house.fittings.stoves.map(stove => stove.setting)
      == chosen.stoves.map(stove => stove.setting)
  }

  expect plan.air_cells.all(cell => -15.0 < house.air.temperature[cell] < 60.0)
  expect plan.air_cells.sum(cell => house.moisture.vapor[cell]) == house.moisture.vapor.sum()
  expect plan.room_cells.sum(cell => house.moisture.dew[cell]) == house.moisture.dew.sum()
}

// Micrograms in a cell of air that's full. This is Buck's formula, and the house uses another.
fn full_at(celsius: F64) -> F64 {
  pascals = 611.21 * ((18.678 - celsius / 234.5) * celsius / (257.14 + celsius)).exp()
  pascals * 18.015 / (8.314 * (celsius + 273.15)) * 0.5e6
}

// The claims share the table of capacities with the code, so this watches without it. It allows 1%
// for the two formulas, and for rounding a wall's temperature to a tenth of a degree.
test "through two days, an onlooker sees dew and mildew just where they should be" {
  set_time_limit(2m)
  var house = House(), damp_minutes = List.filled(cell_count, 0)
  for minute in 0..2 * weather.day_minutes {
    if minute % 100 == 0 { house.fittings.toggle(minute / 100 % plan.openings.size) }
    (dew_before, mildew_before) = (copy house.moisture.dew, copy house.mildew)
    house.step()
    for cell in plan.room_cells {
      (before, dew) = (dew_before[cell], house.moisture.dew[cell])
      humidity = F64(house.moisture.vapor[cell]) / full_at(house.walls.temperature[cell])
      if humidity > 1.01 { expect dew > before or dew == moisture.sodden }
      if humidity < 0.99 { expect dew < before or dew == 0 }

      damp_minutes[cell] = if dew > 0 { damp_minutes[cell] + 1 } else { 0 }
      has_grown = house.mildew[cell].growth > mildew_before[cell].growth
      expect has_grown == (damp_minutes[cell] > 8 * 60 and not plan.is_glass(cell))
    }
  }

  // Some walls were still growing mildew, and some had dried after it began.
  expect plan.room_cells.any(cell => damp_minutes[cell] > 8 * 60)
  expect plan.room_cells.any(cell => damp_minutes[cell] == 0 and house.mildew[cell].growth > 0)
}

test "with everything open and every stove high, the air stays sensible through two days" {
  var house = House()
  for i, is_open in Fittings().open {
    if not is_open { house.fittings.toggle(i) }
  }

  for edit stove in house.fittings.stoves { stove.turn_to(:high) }
  for _ in 0..48 {
    run(edit house, 1)
    expect plan.air_cells.all(cell => -15.0 < house.air.temperature[cell] < 60.0)
  }
}

test "a wipe takes the dew from under a quilt, leaves the mildew, and breaks the spell of damp" {
  var house = House()
  run(edit house, 14)
  corner = grid.cell_at(3, 51)
  house.fittings.hang_quilts(corner)
  before = copy house
  growth = before.mildew[corner].growth
  expect growth > 0 and house.fittings.quilts.hung[corner]

  house.wipe(corner)
  wiped = plan.Area(3, 50, 2, 3).cells()
  water = wiped.sum(cell => before.moisture.dew[cell])
  expect house.cloth.taken == water and house.moisture.vented == before.moisture.vented + water
  for cell in 0..cell_count {
    expect house.moisture.dew[cell] == if wiped.has(cell) { 0 } else { before.moisture.dew[cell] }
  }

  // The wall is wet again in the very next minute, and stays so.
  house.fittings.take_down_quilts(corner)
  for cell in plan.Room.washhouse.cells() { house.moisture.release(cell, :baths, 20_000_000) }
  run(edit house, 8)
  expect house.mildew[corner].spell == 8 * 60 and house.mildew[corner].growth == growth
  house.step()
  expect house.mildew[corner].growth == growth + 1
}

test "a cloth is soaked at just 200 ml, and the dab that reaches that is finished in full" {
  var house = House()
  run(edit house, 4)
  window = grid.cell_at(35, 52)
  before = copy house
  house.cloth.taken = 200_000_000
  house.wipe(window)
  expect house.moisture == before.moisture

  house.cloth.taken -= 1
  house.wipe(window)
  expect plan.Area(34, 51, 3, 3)
    .cells()
    .all(cell => before.moisture.dew[cell] > 0 == house.moisture.dew[cell])
}

test "each midnight brings a dry cloth, and in spring it does nothing" {
  set_time_limit(2m)
  var house = House(), replaced = List<Size>()
  while house.minute < weather.spring_minute {
    house.cloth.taken = 1
    house.step()
    if house.cloth.taken == 0 { replaced.push(house.minute) }
  }

  expect replaced == List.filled_by(10, day => (day + 1) * 24 * 60)
  in_spring = copy house
  for cell in plan.room_cells { house.wipe(cell) }
  expect house == in_spring and house.moisture.dew[grid.cell_at(35, 52)] > 0
}
