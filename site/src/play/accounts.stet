// The water's accounts as the panel shows them, in tenths of a liter.
import ../rules/moisture { Moisture, Source }

const tenth_of_liter = 100_000_000

pub data CameFrom { kettles: Int, baths: Int, sleepers: Int, fresh_air: Int }
pub data WentTo { in_air: Int, on_walls: Int, vented: Int }
pub data Accounts { came_from: CameFrom, went_to: WentTo }

pub fn Accounts.new(water: Moisture) -> Accounts {
  claim result.shows(water)

  came_from = CameFrom {
    kettles: tenths_from(water, :kettles),
    baths: tenths_from(water, :baths),
    sleepers: tenths_from(water, :sleepers),
    fresh_air: tenths_from(water, :weather),
  }

  // The air takes up the rounding, since its figure goes up and down anyway.
  total = came_from.kettles + came_from.baths + came_from.sleepers + came_from.fresh_air
  (on_walls, vented) = (water.dew.sum() / tenth_of_liter, water.vented / tenth_of_liter)
  Accounts { came_from, went_to: WentTo { in_air: total - on_walls - vented, on_walls, vented } }
}

fn tenths_from(water: Moisture, source: Source) -> Int {
  water.released[Int(source)] / tenth_of_liter
}

pub spec fn CameFrom.total(self) -> Int { @kettles + @baths + @sleepers + @fresh_air }
pub spec fn WentTo.total(self) -> Int { @in_air + @on_walls + @vented }

// Each source, the walls and what's vented are their own amounts rounded down, and the two sides
// have the same total. That's at most 0.3 L below the true one, rounded down.
pub spec fn Accounts.shows(self, water: Moisture) -> Bool {
  @came_from.kettles == water.released[Int(Source.kettles)] / 100_000_000
    and @came_from.baths == water.released[Int(Source.baths)] / 100_000_000
    and @came_from.sleepers == water.released[Int(Source.sleepers)] / 100_000_000
    and @came_from.fresh_air == water.released[Int(Source.weather)] / 100_000_000
    and @went_to.on_walls == water.dew.sum() / 100_000_000
    and @went_to.vented == water.vented / 100_000_000
    and @went_to.total() == @came_from.total()
    and 0 <= water.released.sum() / 100_000_000 - @came_from.total() <= 3
}
