import ./refitting { toggle }

test "a wardrobe goes where it's put, even in another room" {
  var fittings = Fittings()
  fittings.move_wardrobe(0, vec2(30.5, 52))
  expect fittings.wardrobes[0] == Area(29, 52, 3, 7)
}

test "a wardrobe stands aside for a stove" {
  var fittings = Fittings()
  fittings.move_wardrobe(0, vec2(13.4, 22))
  expect fittings.wardrobes[0] == Area(14, 19, 3, 7)
}

test "a wardrobe can't go outdoors or on the stairs" {
  var fittings = Fittings()
  for at in [vec2(60, 10), vec2(20, 30), vec2(-4, 900)] { fittings.move_wardrobe(0, at) }
  expect fittings.wardrobes[0] == Area(3, 19, 3, 7)
}

test "wardrobes always stand on a floor, clear of each other" (moves: List<(u8, u8, u8)>) {
  var fittings = Fittings()
  for (which, x, y) in moves {
    fittings.move_wardrobe(which % 6, vec2(F32(x % 72), F32(y % 62)))
  }

  for area in fittings.wardrobes {
    room = plan.room_under(area.center()) else panic("it's in no room")
    expect area.bottom == room.area.bottom and area.cells().all(cell => plan.room_at(cell) == room)
    expect fittings.wardrobes.count(other => other.overlaps(area)) == 1
    expect not fittings.stoves.any(stove => stove.area().overlaps(area))
  }
}

test "quilts go on one room's wall, and not on its glass or its floor" {
  expect reach_of_quilt(grid.cell_at(13, 43)).size == 9
  expect reach_of_quilt(grid.cell_at(11, 41)).size == 6
  expect reach_of_quilt(grid.cell_at(3, 47)).size == 4
  expect reach_of_quilt(grid.cell_at(60, 10)).is_empty()
}

test "air rises from the toe only if both its door and the kitchen's are open" {
  var fittings = Fittings()
  expect fittings.leads_up(:kitchen, :attic) and not fittings.leads_up(:toe, :attic)
  toggle(edit fittings, :toe, :door)
  expect fittings.leads_up(:toe, :attic) and not fittings.leads_up(:attic, :toe)
  toggle(edit fittings, :kitchen, :door)
  expect not fittings.leads_up(:toe, :attic)
}

test "the cloth reaches what a quilt would, and glass, but not behind a wardrobe" {
  fittings = Fittings()
  expect fittings.reach_of_cloth(grid.cell_at(11, 41)) == Area(10, 40, 3, 3).cells()
  expect fittings.reach_of_cloth(grid.cell_at(4, 40)) == Area(3, 39, 3, 2).cells()
  expect fittings.reach_of_cloth(grid.cell_at(5, 44)) == Area(6, 43, 1, 3).cells()
  for center in 0..cell_count {
    expect fittings.reach_of_cloth(center).filter(cell => not plan.is_glass(cell))
      == reach_of_quilt(center)
        .filter(cell => not fittings.wardrobes.any(area => area.cells().has(cell)))
  }
}
