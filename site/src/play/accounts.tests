import ../house/house { House }
import ../house/plan
import ../house/weather

test "the air takes up what the other figures lose by being rounded down" {
  var water = Moisture()
  for source in Source.all { water.release(0, source, 199_999_999) }
  water.vent(0, 160_000_000)
  expect Accounts(water) == Accounts {
    came_from: CameFrom { kettles: 1, baths: 1, sleepers: 1, fresh_air: 1 },
    went_to: WentTo { in_air: 3, on_walls: 0, vented: 1 },
  }
}

test "on the first evening, Fresh air and Vented are their own amounts" {
  var house = House()
  while house.minute < 18 * 60 + 40 { house.step() }
  earlier = Accounts(house.moisture)
  for _ in 0..10 { house.step() }
  later = Accounts(house.moisture)

  expect later.came_from.fresh_air >= earlier.came_from.fresh_air
  expect earlier.came_from == CameFrom { kettles: 7, baths: 9, sleepers: 0, fresh_air: 110 }
  expect earlier.went_to == WentTo { in_air: 85, on_walls: 7, vented: 34 }
  expect later.came_from == CameFrom { kettles: 8, baths: 10, sleepers: 0, fresh_air: 110 }
  expect later.went_to == WentTo { in_air: 86, on_walls: 7, vented: 35 }
}

test "even a house with every vent open never reads as having less than no water in its air" {
  set_time_limit(2m)
  var house = House()
  for i, opening in plan.openings {
    if opening.kind == :vent { house.fittings.toggle(i) }
  }

  while house.minute < weather.spring_minute {
    house.step()
    expect Accounts(house.moisture).went_to.in_air > 0
  }
}
