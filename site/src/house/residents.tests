// Calls `look` after each minute of two days.
fn follow_everyone(look: fn([Resident])) {
  var residents = everyone(0.0)
  for minute in 0..2 * 24 * 60 {
    for edit resident in residents { resident.walk(F64(minute % (24 * 60)) / 60.0) }
    look(residents)
  }
}

test "nobody walks through a wall or a floor" {
  var is_air = List.filled(72 * 62, false)
  for cell in plan.air_cells { is_air[cell] = true }
  follow_everyone(residents => {
    for resident in residents {
      expect plan.cell_under(resident.at - vec2(0, 0.5)) is some(cell) and is_air[cell]
    }
  })
}

test "there's only ever one person at the bath, the copper, each kettle and each pillow" {
  follow_everyone(residents => {
    spouts = residents.filter(one => one.has_arrived()).filter_map(one => one.errand.spout())
    expect spouts.all(spout => spouts.count(other => other == spout) == 1)
  })
}

test "everyone gets to each errand before it's time for the next" {
  var earlier = everyone(0.0)
  follow_everyone(residents => {
    for i, resident in residents {
      expect resident.errand == earlier[i].errand or earlier[i].has_arrived()
      earlier[i] = resident
    }
  })
}

test "everyone is in bed at three in the morning, and out of it at noon" {
  expect everyone(3.0).all(resident => resident.errand.activity == Activity.sleep)
  expect everyone(12.0).all(resident => resident.errand.activity != Activity.sleep)
}

test "someone who has arrived is in their errand's room" {
  expect everyone(12.0).all(resident => resident.room() == resident.errand.room)
}

data Minute { resident: Resident, air: Air, moisture: Moisture, coal_grams: Int }

// A minute of one person's work, in air at `celsius`.
fn work_at(hour: F64, person: Person, celsius: F64 = 16.0, coal_left: Size = 1000) -> Minute {
  var resident = everyone(hour)[Int(person)]
  var air = Air(celsius), moisture = Moisture(), coal = Coal()
  _ = coal.burn(coal.left - coal_left)
  resident.work(edit air, edit moisture, edit coal)
  Minute { resident, air, moisture, coal_grams: coal_left - coal.left }
}

test "each chore's steam has its own source and room, and takes its own coal" {
  for (hour, person, room, released, coal_grams) in [
    (7.0, Person.granny, plan.Room.kitchen, [2_400_000, 0, 0, 0], 2),
    (7.0, :ada, :parlor, [2_400_000, 0, 0, 0], 2),
    (7.0, :alf, :bathroom, [0, 2_600_000, 0, 0], 3),
    (11.0, :ada, :washhouse, [0, 2_600_000, 0, 0], 3),
    (3.0, :walter, :welts, [0, 0, 450_000, 0], 0),
    (3.0, :pip, :attic, [0, 0, 380_000, 0], 0),
    (12.0, :alf, :kitchen, [0, 0, 0, 0], 0),
    (12.0, :pip, :kitchen, [0, 0, 0, 0], 0),
  ] {
    minute = work_at(hour, person)
    expect minute.moisture.released == released and minute.coal_grams == coal_grams
    expect room.cells().sum(cell => minute.moisture.vapor[cell]) == released.sum()
    expect (minute.air.mean_temperature(room) > 16.0) == (released.sum() > 0)
  }
}

test "everyone who's asleep or at a chore gives off steam, in their own room" {
  for hour in 0..24 {
    for person in Person.all {
      resident = work_at(F64(hour), person).resident
      if resident.errand.activity is :rest | :play { continue }
      steam = resident.steam else panic("no steam")
      expect plan.room_under(steam.at) == resident.errand.room
    }
  }
}

test "a bath needs all of its coal, and sleep needs none" {
  expect work_at(7.0, :alf, coal_left: 3).moisture.vapor.sum() == 2_600_000
  short = work_at(7.0, :alf, coal_left: 2)
  expect short.moisture.vapor.sum() == 0 and short.air.mean_temperature(:bathroom) == 16.0
  expect work_at(3.0, :alf, coal_left: 0).moisture.vapor.sum() == 450_000
}

test "people shiver below 11°C, whether they're up or in bed" {
  for hour in [3.0, 12.0] {
    expect work_at(hour, :alf, celsius: 10.9).resident.is_shivering
    expect not work_at(hour, :alf, celsius: 11.0).resident.is_shivering
  }
}

test "someone who sets off for the bath stops steaming and shivering until they get there" {
  var alf = work_at(5.0, :alf, celsius: 5.0).resident
  expect alf.steam is not none and alf.is_shivering

  var air = Air(5.0), moisture = Moisture(), coal = Coal()
  alf.walk(6.0)
  alf.work(edit air, edit moisture, edit coal)
  expect alf.steam is none and not alf.is_shivering
  expect moisture.vapor.sum() == 0 and coal.burned == 0
}
