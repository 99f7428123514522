// How much vapor air can hold, which decides where dew forms.

// A temperature, in tenths of a degree Celsius.
pub type Tenths = Int where coldest <= it <= hottest

const coldest = -400
const hottest = 600
const cell_cubic_meters = 0.5

const capacities: List<u32> = List.filled_by(hottest - coldest + 1, k => magnus(k + coldest))

pub fn to_tenths(celsius: F64) -> Tenths {
  (celsius * 10.0).round().to_int_clamped(coldest, hottest)
}

// The most vapor that a cell of air holds at this temperature, in micrograms.
pub fn capacity(temperature: Tenths) -> u32 { capacities[temperature - coldest] }

// The coldest temperature at which a cell can hold this much vapor. Anything colder is too cold.
pub fn dew_point(vapor: Size) -> Tenths {
  min(capacities.partition_point(most => most < vapor) + coldest, hottest)
}

pub fn grams_per_cubic_meter(vapor: Size) -> F64 { F64(vapor) / 1e6 / cell_cubic_meters }

// The Magnus formula gives the vapor's pressure, and the gas law turns that into a weight.
fn magnus(tenths: Int) -> u32 {
  celsius = F64(tenths) / 10.0
  pascals = 611.2 * (17.62 * celsius / (243.12 + celsius)).exp()
  kilograms = pascals / (461.5 * (celsius + 273.15)) * cell_cubic_meters
  u32((kilograms * 1e9).to_int_clamped(0, 1_000_000_000))
}
