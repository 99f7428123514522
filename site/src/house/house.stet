// The whole house, which moves on a minute at a time.
import ../rules/grid { Cell, cell_count }
import ../rules/mildew { Patch }
import ../rules/moisture { Moisture, Source, keeps_dew_rule, micrograms }
import ../rules/saturation { Tenths, capacity }
import ../rules/stores { Cloth, Coal }
import ./air { Air }
import ./fittings { Fittings }
import ./plan { Room }
import ./residents { Resident }
import ./stoves { Stove }
import ./walls { Walls }
import ./weather { Weather }

// A winter begins at one in the afternoon, with the air still damp from the autumn.
const first_minute = 13 * 60
const first_temperature = 16.0
const first_vapor = 4_700_000

// The share of a cell's air that's replaced each minute, by drafts anywhere and at an open vent.
pub const leak = 0.0012
pub const through_vent = 0.1

// `shivering_minutes` is added up over all the residents. `wiped` has all the dew that has been
// wiped up in each Room this winter, in micrograms.
pub type House {
  pub fittings: Fittings,
  pub readonly minute: Size,
  pub readonly coal: Coal,
  pub readonly cloth: Cloth = Cloth {},
  pub readonly air: Air,
  pub readonly walls: Walls,
  pub readonly moisture: Moisture,
  pub readonly mildew: List<Patch>,
  pub readonly wiped: List<Size>,
  pub readonly residents: List<Resident>,
  pub readonly shivering_minutes: Size = 0,
} where mildew.size == cell_count and wiped.size == Room.all.size
  // The coal, the water and the mildew change only as a minute passes, or as dew is wiped up.
  claim every pub method {
    @minute == old @minute + 1
      or ((@minute, @coal) == (old @minute, old @coal)
        and is_at_most_wiped(old @moisture, old @mildew, @moisture, @mildew))
  }

// Each cell is as it was, or has been wiped dry, which breaks its spell of damp. No water has come,
// and none has gone to the air.
spec fn is_at_most_wiped(before: Moisture, was: [Patch], now: Moisture, patches: [Patch]) -> Bool {
  now.vapor == before.vapor and now.released == before.released and every cell in 0..cell_count {
    (now.dew[cell] == before.dew[cell] and patches[cell] == was[cell])
      or (now.dew[cell] == 0 and patches[cell] == was[cell].after_minute(false))
  }
}

// Within a winter no coal arrives, no mildew shrinks, and nothing is struck out of the accounts.
pub spec fn House.carries_on_from(self, earlier: House) -> Bool {
  @minute >= earlier.minute
    and @coal.left <= earlier.coal.left
    and @shivering_minutes >= earlier.shivering_minutes
    and @moisture.carries_on_from(earlier.moisture)
    and every cell in 0..cell_count { @mildew[cell].growth >= earlier.mildew[cell].growth }
}

pub spec fn House.is_refitting_of(self, earlier: House) -> Bool {
  identical(self, House { ..earlier, fittings: @fittings })
}

// Nothing has happened since, but that fittings were changed and dew was wiped up.
pub spec fn House.is_same_minute_of(self, earlier: House) -> Bool {
  is_at_most_wiped(earlier.moisture, earlier.mildew, @moisture, @mildew)
    and @cloth.taken - earlier.cloth.taken == @moisture.vented - earlier.moisture.vented >= 0
    and identical(self, House {
      ..earlier,
      fittings: @fittings,
      cloth: @cloth,
      wiped: @wiped,
      moisture: @moisture,
      mildew: @mildew,
    })
}

pub fn House.new(take fittings: Fittings = Fittings()) -> House {
  claim result.minute == first_minute and result.coal.burned == 0 and result.cloth.taken == 0
  claim every cell in 0..cell_count {
    result.moisture.dew[cell] == 0 and result.mildew[cell] == Patch()
  }

  var moisture = Moisture()
  for cell in plan.air_cells { moisture.release(cell, :weather, first_vapor) }

  House {
    fittings,
    minute: first_minute,
    coal: Coal(),
    air: Air(first_temperature),
    walls: Walls(first_temperature, weather.at(first_minute).temperature),
    moisture,
    mildew: List.filled(cell_count, Patch()),
    wiped: List.filled(Room.all.size, 0),
    residents: residents.everyone(weather.hour_of(first_minute)),
  }
}

pub fn House.surface(self, cell: Cell) -> Tenths { saturation.to_tenths(@walls.temperature[cell]) }

pub fn House.step(edit self) {
  claim @minute == old @minute + 1 and @carries_on_from(old self)

  // A wall gets wetter only if it's too cold for the vapor beside it.
  claim every cell in 0..cell_count {
    if @moisture.dew[cell] > (old @moisture).dew[cell] {
      @moisture.vapor[cell] > capacity(@surface(cell))
    }
  }

  // The wall of every room, the stairs too, takes dew when it should and dries when it should.
  claim every cell in 0..cell_count {
    has_settled(cell, (old @moisture).dew[cell], @moisture, @walls)
  }

  // Every patch of mildew is told of every minute, and is damp only if there's dew on it.
  claim every cell in 0..cell_count {
    is_damp = @moisture.dew[cell] > 0 and not plan.is_glass(cell)
    @mildew[cell] == (old @mildew)[cell].after_minute(is_damp)
  }

  // The accounts for kettles, baths and sleepers go up by just what those residents gave off.
  claim every source: Source {
    given_off = @moisture.released[Int(source)] - (old @moisture).released[Int(source)]
    source == :weather or given_off == steam_from(@residents, source)
  }

  // Every stove and every kettle takes its coal from the heap, and nothing else takes any, apart
  // from the last scraps.
  claim @coal.is_down_by(burning(@fittings.stoves) + boiling(@residents), old @coal)

  // A wall is insulated just while a quilt hangs on it.
  claim @walls.is_quilted_by(@fittings.quilts) and @fittings.quilts == old @fittings.quilts

  // A dry cloth comes at midnight, and at no other time.
  claim @cloth.taken == (if @minute % (24 * 60) == 0 { 0 } else { old @cloth.taken })
  claim @wiped == old @wiped

  @minute += 1
  if @minute % weather.day_minutes == 0 { @cloth = Cloth {} }
  outdoors = weather.at(@minute)
  feed_stoves(edit @fittings.stoves, edit @air, edit @coal)
  @move_residents()
  @open_doors()
  @ventilate(outdoors)
  @walls.furnish(@fittings.quilts, @fittings.wardrobes)
  @air.step()
  @air.carry_vapor(edit @moisture)
  @walls.step(edit @air, outdoors.temperature)
  form_dew(edit @moisture, @walls)
  grow_mildew(edit @mildew, @moisture)
}

// One dab of the cloth, which is finished in full even if that soaks it.
pub fn House.wipe(edit self, center: Cell) {
  spec can_wipe = old @cloth.taken < 200_000_000 and old @minute < weather.spring_minute

  // It takes all the dew off the cells in its reach, and none off any other.
  claim every cell in 0..cell_count {
    is_wiped = can_wipe and @fittings.lets_cloth_reach(cell, center)
    @moisture.dew[cell] == if is_wiped { 0 } else { (old @moisture).dew[cell] }
  }

  // Just that much goes to the cloth, to Vented and to this room's tally.
  claim @cloth.taken - old @cloth.taken == (old @moisture).dew.sum() - @moisture.dew.sum()
  claim @moisture.vented - old @moisture.vented == @cloth.taken - old @cloth.taken
  claim every room: Room {
    lost = @cloth.taken - old @cloth.taken
    @wiped[Int(room)]
      == (old @wiped)[Int(room)] + (if plan.room_at(center) == room { lost } else { 0 })
  }

  // Mildew that has grown stays, and a spell of damp is broken just where dew was taken.
  claim every cell in 0..cell_count {
    (patch, was) = (@mildew[cell], (old @mildew)[cell])
    is_dried = @moisture.dew[cell] < (old @moisture).dew[cell]
    patch.growth == was.growth and patch.spell == if is_dried { 0 } else { was.spell }
  }

  // Nothing else changes, and nothing at all unless some dew was taken.
  claim @is_same_minute_of(old self) and identical(@fittings, old @fittings)
  claim if @cloth.taken == old @cloth.taken { identical(self, old self) }

  if @cloth.is_soaked() or @minute >= weather.spring_minute { return }
  room = plan.room_at(center) else return
  reach = @fittings.reach_of_cloth(center)
  for i, cell in reach {
    invariant every other in 0..cell_count {
      @moisture.dew[other] == if reach[..i].has(other) { 0 } else { (old @moisture).dew[other] }
    }

    if @moisture.dew[cell] == 0 { continue }
    water = @moisture.wipe(cell)
    @cloth.taken += water
    @wiped[Int(room)] += water
    @mildew[cell] = @mildew[cell].after_wipe()
  }
}

spec fn burning(stoves: [Stove]) -> Int { stoves.sum(stove => stove.burning) }
spec fn boiling(everyone: [Resident]) -> Int { everyone.sum(resident => resident.coal_used()) }

spec fn steam_from(everyone: [Resident], source: Source) -> Int {
  everyone.sum(resident => resident.gave_off(source))
}

fn feed_stoves(edit all: List<Stove>, edit air: Air, edit coal: Coal) {
  claim coal.left == old coal.left - burning(all)

  for edit stove in all { stove.step(edit air, edit coal) }
}

fn House.move_residents(edit self) {
  claim @coal.is_down_by(boiling(@residents), old @coal) and @carries_on_from(old self)
  claim @moisture.dew == (old @moisture).dew
  claim every source: Source {
    @moisture.released[Int(source)]
      == (old @moisture).released[Int(source)] + steam_from(@residents, source)
  }

  for i, edit resident in @residents {
    invariant @coal.is_down_by(boiling(@residents[..i]), old @coal)
    invariant every source: Source {
      @moisture.released[Int(source)]
        == (old @moisture).released[Int(source)] + steam_from(@residents[..i], source)
    }

    resident.walk(weather.hour_of(@minute))
    resident.work(edit @air, edit @moisture, edit @coal)
    if resident.is_shivering { @shivering_minutes += 1 }
  }
}

// A door that's kept shut opens for anyone who's going through it.
pub fn House.is_open(self, opening: Size) -> Bool {
  @fittings.open[opening] or @residents.any(resident => resident.is_passing(plan.openings[opening]))
}

// A shut door still has a gap under it.
fn House.open_doors(edit self) {
  for i, opening in plan.openings {
    if opening.kind == :vent { continue }
    is_open = @is_open(i)
    for cell in opening.area.cells() {
      is_gap = opening.kind == :door and grid.row_of(cell) == opening.area.bottom - 1
      @air.set_open(cell, is_open or is_gap)
    }

    if opening.kind == :grate and is_open { @air.draw_through(opening.area) }
  }
}

fn House.ventilate(edit self, outdoors: Weather) {
  claim is_only_aired(old @moisture, @moisture)

  for cell in plan.room_cells { let_in(edit @air, edit @moisture, cell, leak, outdoors) }
  for i, opening in plan.openings {
    if opening.kind != :vent or not @fittings.open[i] { continue }
    for cell in opening.area.cells() {
      let_in(edit @air, edit @moisture, cell, through_vent, outdoors)
    }
  }
}

// No wall has changed, and any new water is put down to the weather.
spec fn is_only_aired(before: Moisture, now: Moisture) -> Bool {
  now.dew == before.dew and now.carries_on_from(before) and every i in 0..4 {
    i == Int(Source.weather) or now.released[i] == before.released[i]
  }
}

// Swaps a share of a cell's air for fresh.
fn let_in(edit air: Air, edit moisture: Moisture, cell: Cell, share: F64, outdoors: Weather) {
  claim is_only_aired(old moisture, moisture)

  moisture.vent(cell, micrograms(F64(moisture.vapor[cell]) * share))
  moisture.release(cell, :weather, micrograms(outdoors.vapor * share))
  air.temperature[cell] += (outdoors.temperature - air.temperature[cell]) * share
}

// A doorway or a grate has no wall behind it.
spec fn has_settled(cell: Cell, dew_before: Size, moisture: Moisture, walls: Walls) -> Bool {
  if plan.room_at(cell) is none { return moisture.dew[cell] == dew_before }
  surface = saturation.to_tenths(walls.temperature[cell])
  keeps_dew_rule(dew_before, moisture.dew[cell], moisture.vapor[cell], surface)
}

fn form_dew(edit moisture: Moisture, walls: Walls) {
  claim every cell in 0..cell_count { has_settled(cell, (old moisture).dew[cell], moisture, walls) }
  claim moisture.released == old moisture.released and moisture.vented == old moisture.vented

  for cell in 0..cell_count {
    // The cells so far have settled, and the rest haven't been touched.
    invariant every done in 0..cell { has_settled(done, (old moisture).dew[done], moisture, walls) }
    invariant every later in cell..cell_count { moisture.dew[later] == (old moisture).dew[later] }

    if plan.room_at(cell) is none { continue }
    moisture.settle(cell, saturation.to_tenths(walls.temperature[cell]))
  }
}

// Nothing grows on glass.
fn grow_mildew(edit patches: List<Patch>, moisture: Moisture) {
  require patches.size == cell_count
  claim patches.size == cell_count
  claim every cell in 0..cell_count {
    is_damp = moisture.dew[cell] > 0 and not plan.is_glass(cell)
    patches[cell] == (old patches)[cell].after_minute(is_damp)
  }

  for cell in 0..cell_count {
    patches[cell] = patches[cell].after_minute(moisture.dew[cell] > 0 and not plan.is_glass(cell))
  }
}
