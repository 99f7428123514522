test "capacities are within 1% of a handbook's" {
  for (tenths, micrograms_per_cubic_meter) in [
    (-200, 1_074_000), (-100, 2_358_000), (0, 4_850_000), (100, 9_400_000), (200, 17_300_000),
    (300, 30_380_000), (400, 51_190_000),
  ] {
    error = Int(capacity(tenths)) * 2 - micrograms_per_cubic_meter
    expect error.abs() * 100 < micrograms_per_cubic_meter
  }
}

test "warmer air always holds more" {
  for tenths in coldest..hottest { expect capacity(tenths) < capacity(tenths + 1) }
}

test "the dew point is the temperature at which the air is just full" {
  for tenths in coldest..hottest {
    expect dew_point(capacity(tenths)) == tenths
    expect dew_point(capacity(tenths) + 1) == tenths + 1
  }
}

test to_tenths {
  12.34  => 123
  -5.06  => -51
  1000.0 => 600
  12.36  => 124
  -99.0  => -400
}

expect grams_per_cubic_meter(4_700_000) == 9.4
