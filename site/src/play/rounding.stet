// How the house's exact amounts become the figures that the page shows. Each of these rounds up, so
// that only none at all shows as 0.
import ../house/house { House }
import ../house/plan { Room }
import ../rules/grid { Cell }
import ../rules/mildew { fully_grown }

pub fn kilograms(grams: Int) -> Int { grams.ceil_div(1000) }

expect [0, 1, 1000, 1001].map(kilograms) == [0, 1, 1, 2]

pub fn milliliters(micrograms: Int) -> Int { micrograms.ceil_div(1_000_000) }

expect [0, 1, 1_000_000, 1_000_001].map(milliliters) == [0, 1, 1, 2]

// A room's Dew figure.
pub fn dew_milliliters(house: House, room: Room) -> Int {
  milliliters(room.cells().sum(cell => house.moisture.dew[cell]))
}

pub fn mildew_percent(house: House, cells: [Cell]) -> Int {
  (cells.sum(cell => Int(house.mildew[cell].growth)) * 100).ceil_div(cells.size * fully_grown)
}
