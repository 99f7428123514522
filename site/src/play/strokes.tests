// Strokes by every device, compared with plain models of what they should do.
import random
import shading { vec2 }
import extra/gestures
import ../house/house { House }
import ../house/plan
import ../rules/grid
import ./controls { Control }
import ./game { Game }
import ./hand { Tool }
import ./playing { steps_to, work }
import ./viewport { Viewport }

// What dabs on these squares should leave on each wall, and in the cloth. It's a plain model of the
// cloth's rules, which shares nothing with House.wipe.
fn after_dabs(house: House, squares: [(Int, Int)]) -> (List<Size>, Size) {
  var dew = copy house.moisture.dew, taken = house.cloth.taken
  for (column, row) in squares {
    room = plan.room_at(grid.cell_at(column, row)) else continue
    if taken >= 200_000_000 { break }
    for cell in room.cells() {
      (x, y) = (grid.column_of(cell), grid.row_of(cell))
      is_hidden = house.fittings.wardrobes.any(
        area => area.left <= x < area.right and area.top <= y < area.bottom
      )
      if (x - column).abs() <= 1 and (y - row).abs() <= 1 and not is_hidden {
        taken += replace(edit dew[cell], 0)
      }
    }
  }

  (dew, taken)
}

test "strokes of the cloth take what a plain model says, by keyboard, mouse or finger" {
  set_time_limit(4m)
  tool = Tool.cloth
  var game = Game(), dice = random.new(17), soaked_partway = 0
  game.resize(vec2(820, 730))
  work(edit game, [:show_marker], tool: tool)
  for _ in 0..200 {
    (column, row, length) = (dice.below(40), dice.below(50) + 4, dice.below(8) + 1)
    (across, down) = if dice.below(2) == 0 { (1, 0) } else { (0, 1) }
    squares = List.filled_by(length, k => (column + k * across, row + k * down))
    expected = after_dabs(game.house, squares)
    if game.house.cloth.taken < 200_000_000 <= after_dabs(game.house, squares[..length - 1]).1 {
      soaked_partway += 1
    }

    // The mouse goes to the end in one move, and the finger a square at a time.
    pixels = squares.map(((x, y)) => game.controls.viewport.pixel_of(vec2(F32(x), F32(y)) + 0.5))
    moves = pixels[1..].map(to => Control.gesture(gestures.Motion {
      x: F64(to.x),
      y: F64(to.y),
      pointer_count: 1,
    }))

    var mouse = copy game, finger = copy game
    work(
      edit mouse,
      [Control.press(pixels[0])] + moves[max(moves.size - 1, 0)..] + [:lift(length == 1)],
      tool: tool,
    )
    work(edit finger, [Control.press(pixels[0])] + moves + [:lift(length == 1), :leave], tool: tool)
    for (x, y) in squares {
      work(edit game, steps_to(game, x, y) + [:press_marker], tool: tool)
    }

    expect (game.house.moisture.dew, game.house.cloth.taken) == expected
    expect mouse.house == game.house and finger.house == game.house
    work(edit game, [], tool: tool, seconds: 1.0)
  }

  expect soaked_partway > 0
}

// A place in quarters of a square. None that's drawn here is on a square's edge.
data Quarters { x: Int, y: Int }

// The squares that a straight line enters, in order. It's in those that have a corner on each side
// of it, and a corner that it meets exactly counts as being above it.
fn squares_along(from: Quarters, to: Quarters) -> List<(Int, Int)> {
  (left, right) = if from.x <= to.x { (from, to) } else { (to, from) }
  var squares = List<(Int, Int)>()
  for column in left.x.floor_div(4)..=right.x.floor_div(4) {
    for row in min(from.y, to.y).floor_div(4)..=max(from.y, to.y).floor_div(4) {
      corners_above = [(0, 0), (4, 0), (0, 4), (4, 4)].count(((x, y)) => {
        (row * 4 + y - left.y) * (right.x - left.x)
          <= (column * 4 + x - left.x) * (right.y - left.y)
      })

      if 0 < corners_above < 4 or left.x == right.x { squares.push((column, row)) }
    }
  }

  squares.sorted_by(((column, row)) => {
    (column - from.x.floor_div(4)).abs() + (row - from.y.floor_div(4)).abs()
  })[1..]
}

expect squares_along(Quarters { x: 18, y: 202 }, Quarters { x: 38, y: 218 })
  == [(5, 50), (5, 51), (6, 51), (6, 52), (7, 52), (7, 53), (8, 53), (8, 54), (9, 54)]

// The turns of a stroke, which may begin outdoors, leave the grid and double back.
fn draw_turns(edit dice: random.Rng) -> List<Quarters> {
  var turns = List<Quarters>(), column = dice.below(40), row = dice.below(58) + 4
  reach = [1, 2, 5, 11][dice.below(4)]
  for _ in 0..=dice.below(4) {
    turns.push(Quarters { x: column * 4 + dice.below(3) + 1, y: row * 4 + dice.below(3) + 1 })
    column += dice.below(2 * reach + 1) - reach
    row += dice.below(2 * reach + 1) - reach
  }

  turns
}

// What the page would report of a stroke, with each straight stretch in this many moves. The first
// `slips` of them might still be a tap, and it's one if that's all of them.
fn report(viewport: Viewport, turns: [Quarters], parts: Int, slips: Int) -> List<Control> {
  places = turns.map(turn => vec2(F32(turn.x), F32(turn.y)) / 4)
  var controls: List<Control> = [:press(viewport.pixel_of(places[0]))], moves = 0
  for i in 1..places.size {
    for part in 1..=parts {
      to = viewport.pixel_of(places[i - 1].mix(places[i], F32(part) / F32(parts)))
      controls.push(:move(to))
      moves += 1
      if moves > slips {
        controls.push(:gesture(gestures.Motion { x: F64(to.x), y: F64(to.y), pointer_count: 1 }))
      }
    }
  }

  controls + [:lift(moves <= slips)]
}

test "at any speed and size, a stroke gives the same house as Enter on each of its squares" (
  seed: u64,
) {
  set_time_limit(4m)
  var game = Game(), dice = random.new(seed)
  work(edit game, [:show_marker])
  for _ in 0..40 {
    tool = [Tool.quilt, :take_down, :cloth][dice.below(3)]
    turns = draw_turns(edit dice)

    var pointer = copy game
    pointer.resize(vec2(F32(dice.below(1200) + 360), F32(dice.below(700) + 250)))
    zoom = gestures.Motion { x: 100.0, y: 200.0, scale: F64(dice.below(3) + 1) }
    work(edit pointer, [:hide_marker, :gesture(zoom)], tool: tool)
    (parts, slips) = ([1, 2, 8, 30][dice.below(4)], [0, 1, 5, 100][dice.below(4)])
    work(edit pointer, report(pointer.controls.viewport, turns, parts, slips), tool: tool)

    var squares: List<(Int, Int)> = [(turns[0].x / 4, turns[0].y / 4)]
    for i in 1..turns.size { squares.append(squares_along(turns[i - 1], turns[i])) }
    for (column, row) in squares {
      if 0 <= column < grid.width and 0 <= row < grid.height {
        work(edit game, steps_to(game, column, row) + [:press_marker], tool: tool)
      }
    }

    expect pointer.house == game.house
    work(edit game, [], tool: tool, seconds: 0.25)
  }
}
