import ../house/refitting { toggle }

fn follow(edit house: House, hours: Int) -> Motes {
  var motes = Motes()
  for _ in 0..hours * 60 {
    house.step()
    motes.step(house)
  }

  motes
}

test "motes come from all three sources, and float only in the air" {
  var house = House()
  motes = follow(edit house, 12)
  for source in [Source.kettles, :baths, :sleepers] {
    expect motes.all.count(mote => mote.source == source) > 20
  }

  expect motes.all.all(mote => plan.cell_under(mote.at) is some(cell) and plan.air_cells.has(cell))
}

test "motes settle on wet walls, and go outdoors only by a vent that's open" {
  var house = House()
  toggle(edit house.fittings, :washhouse, :vent)
  motes = follow(edit house, 5)
  expect motes.all.any(mote => mote.state == :settled)
  outdoors = motes.all.filter(mote => mote.state == :outdoors)
  expect not outdoors.is_empty() and outdoors.all(mote => mote.at.x < 3 and mote.at.y > 40)
}
