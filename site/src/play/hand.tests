import ../rules/grid
import ../rules/stores { quilt_count }

fn click(edit house: House, at: Vec2, tool: Tool = :hand) {
  var hand = Hand { tool }
  hand.press(house.fittings, at)
  hand.tap(edit house)
}

fn drag(edit house: House, from: Vec2, to: Vec2, tool: Tool = :hand) {
  var hand = Hand { tool }
  hand.press(house.fittings, from)
  hand.drag(edit house, to)
  hand.let_go()
  hand.drag(edit house, vec2(30, 55))
}

test "a click on any door, grate or vent changes that one alone" {
  for i, opening in plan.openings {
    var house = House()
    click(edit house, opening.area.center())
    for other, was_open in Fittings().open {
      expect (house.fittings.open[other] != was_open) == (other == i)
    }
  }
}

test "clicks turn a stove from low to high, out, and low again" {
  var house = House()
  for setting in ["high", "out", "low"] {
    click(edit house, vec2(13, 46.5))
    expect house.fittings.stoves[5].setting.name == setting
  }
}

test "a wardrobe follows a drag, and stays where it's let go" {
  var house = House()
  drag(edit house, vec2(4, 44), vec2(9.5, 44))
  expect house.fittings.wardrobes[4] == Area(8, 41, 3, 7)
}

test "one quick stroke hangs a whole strip of quilt, and another takes it down" {
  var house = House()
  drag(edit house, vec2(4.5, 46.5), vec2(14.5, 46.5), tool: :quilt)
  expect house.fittings.quilts.spare == quilt_count - 39
  expect Area(3, 45, 13, 3).cells().all(cell => house.fittings.quilts.hung[cell])
  expect house.fittings.wardrobes == Fittings().wardrobes

  drag(edit house, vec2(4.5, 46.5), vec2(14.5, 46.5), tool: :take_down)
  expect house.fittings.quilts.spare == quilt_count
}

test "quilting over a vent doesn't open it" {
  var house = House()
  click(edit house, vec2(4, 39), tool: :quilt)
  expect house.fittings.open == Fittings().open and house.fittings.quilts.hung[grid.cell_at(4, 39)]
}

test "a new hand hangs nothing until it's pressed" {
  var house = House(), hand = Hand { tool: :quilt }
  hand.drag(edit house, vec2(13.5, 43.5))
  expect house.fittings.quilts.spare == quilt_count
}

test "a wardrobe that's dragged over a stove is still what's in hand" {
  var house = House(), hand = Hand()
  hand.press(house.fittings, vec2(4, 44))
  hand.at = vec2(13, 46.5)
  hand.drag(edit house, vec2(13, 46.5))
  expect hand.target(house.fittings) == :wardrobe(4)
}
