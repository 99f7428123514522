// The winter's weather, which is the same every year. Minutes count from its first midnight.
import math { tau }
import ../rules/saturation

pub const day_minutes = 24 * 60
pub const day_count = 10

// The mean temperature and the snowfall at each midnight, from the first to the last.
const mean_temperatures: [F64; day_count + 1] = [-2, -2, -1, -4, -2, 0, -6, -10, -7, -1, 6]
const snowfalls: [F64; day_count + 1] = [0.3, 0.4, 0.1, 0.7, 0, 0.5, 1, 0.6, 0, 0.1, 0]

// A winter is over on the morning after its last day.
pub const spring_minute = day_count * day_minutes + 9 * 60

// The coldest of those midnights.
pub const cold_snap_minute = 7 * day_minutes

// `vapor` is what a cell of outdoor air holds, in micrograms. `snowfall` runs from 0.0 to 1.0.
pub data Weather { temperature: F64, vapor: F64, snowfall: F64 }

pub fn at(minute: Size) -> Weather {
  hours_since_warmest = hour_of(minute) - 14.0
  temperature = blend(mean_temperatures, minute) + (hours_since_warmest / 24.0 * tau).cos() * 2.5
  vapor = F64(saturation.capacity(saturation.to_tenths(temperature))) * 0.85
  Weather { temperature, vapor, snowfall: blend(snowfalls, minute) }
}

pub fn hour_of(minute: Size) -> F64 { F64(minute % day_minutes) / 60.0 }

// The first day is day 1.
pub fn day_of(minute: Size) -> Int { minute / day_minutes + 1 }

fn blend(by_day: [F64], minute: Size) -> F64 {
  day = minute / day_minutes
  if day >= day_count { return by_day[day_count] }
  by_day[day] + (by_day[day + 1] - by_day[day]) * hour_of(minute) / 24.0
}

expect at(7 * day_minutes + 2 * 60).temperature < -12.0
expect at(14 * 60).temperature > at(2 * 60).temperature + 3.0
