// Calls `look` after each minute of two days.
fn follow_everyone(look: fn([Resident])) {
  var residents = everyone(0.0)
  for minute in 0..2 * 24 * 60 {
    for edit resident in residents { resident.walk(F64(minute % (24 * 60)) / 60.0) }
    look(residents)
  }
}

test "nobody walks through a wall or a floor" {
  var is_air = List.filled(72 * 62, false)
  for cell in plan.air_cells { is_air[cell] = true }
  follow_everyone(residents => {
    for resident in residents {
      expect plan.cell_under(resident.at - vec2(0, 0.5)) is some(cell) and is_air[cell]
    }
  })
}

test "there's only ever one person at the bath, the copper, each kettle and each pillow" {
  follow_everyone(residents => {
    spouts = residents.filter(one => one.has_arrived()).filter_map(one => one.errand.spout())
    expect spouts.all(spout => spouts.count(other => other == spout) == 1)
  })
}

test "everyone gets to each errand before it's time for the next" {
  var earlier = everyone(0.0)
  follow_everyone(residents => {
    for i, resident in residents {
      expect resident.errand == earlier[i].errand or earlier[i].has_arrived()
      earlier[i] = resident
    }
  })
}

test "everyone is in bed at three in the morning, and out of it at noon" {
  expect everyone(3.0).all(resident => resident.errand.activity == Activity.sleep)
  expect everyone(12.0).all(resident => resident.errand.activity != Activity.sleep)
}
