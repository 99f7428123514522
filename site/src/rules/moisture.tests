// Air at 10°C holds about 4.7 grams in a cell.
const chilly = 100

fn with_vapor(amount: Size) -> Moisture {
  var moisture = Moisture()
  moisture.release(7, :kettles, amount)
  moisture
}

test "a cold wall takes the vapor that its air can't hold, and gives it back when it's warmed" {
  var moisture = with_vapor(6_000_000)
  for _ in 0..1500 { moisture.settle(7, chilly) }
  expect 0 < moisture.vapor[7] - capacity(chilly) < slowness
  expect moisture.dew[7] == 6_000_000 - moisture.vapor[7]

  for _ in 0..120 { moisture.settle(7, 200) }
  expect moisture.dew[7] == 0 and moisture.vapor[7] == 6_000_000
}

test "in a minute, a wall trades an eightieth of what its air has too much or too little" {
  var moisture = with_vapor(capacity(chilly) + 800_000)
  moisture.settle(7, chilly)
  expect moisture.dew[7] == 10_000

  // Drying is rounded up, so that the last of the dew does go.
  moisture.vent(7, 790_000 + 8040)
  moisture.settle(7, chilly)
  expect moisture.dew[7] == 10_000 - 101
}

test "air that's exactly full leaves no dew" {
  var moisture = with_vapor(capacity(chilly))
  moisture.settle(7, chilly)
  expect moisture.dew[7] == 0
}

test "a sodden wall takes no more" {
  var moisture = with_vapor(sodden * 2)
  for _ in 0..600 { moisture.settle(7, chilly) }
  expect moisture.dew[7] == sodden
}

test "a draft can't carry or vent more than there is" {
  var moisture = with_vapor(100)
  moisture.carry(7, 8, 130)
  moisture.vent(8, 30)
  expect (moisture.vapor[7], moisture.vapor[8], moisture.vented) == (0, 70, 30)
  moisture.vent(8, 500)
  expect (moisture.vapor[8], moisture.vented) == (0, 100)
}
