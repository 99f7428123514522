import random
import shading { vec2 }
import extra/gestures
import ../house/fittings { Fittings }
import ../house/refitting { opening_of, toggle, turn_stove }
import ../rules/grid
import ./marker { Direction }
import ./playing { work }
import ./probe
import ./viewport

fn zoomed_in() -> Game {
  var game = Game()
  game.resize(vec2(820, 730))
  work(edit game, [:gesture(gestures.Motion { x: 100.0, y: 490.0, scale: 2.0 })])
  game
}

// Drags 60 pixels to the right, as the page would report it.
fn drag_from(pixel: Vec2) -> List<Control> {
  gesture = gestures.Motion { x: F64(pixel.x) + 60.0, y: F64(pixel.y), dx: 60.0, pointer_count: 1 }
  [:press(pixel), :move(pixel + vec2(60, 0)), :gesture(gesture), :lift(false)]
}

test "dragging a wardrobe moves it and not the camera, and dragging a wall does the opposite" {
  var game = zoomed_in()
  zoom = game.controls.viewport.zoom
  work(edit game, drag_from(vec2(100, 490)))
  expect game.house.fittings.wardrobes[4].left == 6 and game.controls.viewport.zoom == zoom

  work(edit game, drag_from(vec2(100, 490)))
  expect game.house.fittings.wardrobes[4].left == 6 and game.controls.viewport.zoom != zoom
}

test "a second finger drops the wardrobe, and pinches" {
  var game = zoomed_in()
  pinch = gestures.Motion { x: 130.0, y: 490.0, scale: 1.5, pointer_count: 2 }
  work(edit game, [:press(vec2(100, 490))])
  expect game.controls.hand.held == 4

  work(edit game, [:gesture(pinch)] + drag_from(vec2(100, 490))[1..])
  expect game.house.fittings.wardrobes == Fittings().wardrobes
    and game.controls.viewport.zoom.scale == 3.0
}

test "a tap works a stove, a drag doesn't, and a quilt is hung by a tap but not by pointing" {
  // At this size a cell is ten pixels, and the Welts' stove is here.
  stove = vec2(185, 515)
  var game = Game()
  game.resize(vec2(820, 730))
  work(edit game, [:press(stove), :lift(false)])
  expect game.house.fittings.stoves[5].setting == :low
  work(edit game, [:press(stove), :lift(true)])
  expect game.house.fittings.stoves[5].setting == :high

  work(edit game, [:move(stove)], tool: :quilt)
  expect game.house.fittings.quilts.spare == 240
  work(edit game, [:press(stove), :lift(true)], tool: :quilt)
  expect game.house.fittings.quilts.spare == 231 and game.house.fittings.stoves[5].setting == :high
}

test "each room's switches work that room's own stove and vent" {
  var game = Game()
  for room in Room.all {
    before = copy game.house.fittings
    game.advance(0.0, Choices {}, [:turn_stove(room), :toggle_vent(room)])
    for i, stove in game.house.fittings.stoves {
      expect (stove.setting != before.stoves[i].setting) == (stove.room == room)
    }

    for i, opening in plan.openings {
      expect (game.house.fittings.open[i] != before.open[i])
        == (opening.room == room and opening.kind == :vent)
    }
  }
}

test "what's only for show keeps up with the house" {
  var game = Game()
  expect game.motion.lamps[Int(Room.kitchen)] == 1 and not game.motion.motes.all.is_empty()

  game.advance(0.125, Choices {}, [:toggle_vent(:toe)])
  expect game.motion.swings[opening_of(:toe, :vent)] == 1
  expect game.motion.progress == 0.5
}

test "each speed runs the house at its own rate" {
  var game = Game()
  for (speed, minutes) in [(Speed.paused, 0), (:usual, 10), (:fast, 60)] {
    before = game.house.minute
    game.advance(0.5, Choices { speed }, [])
    expect game.house.minute == before + minutes
  }
}

test "frames of any length add up to the same minutes" {
  var game = Game()
  before = game.house.minute
  for _ in 0..64 { game.advance(1.0 / 64.0, Choices {}, []) }
  expect game.house.minute == before + 20
}

test "asking for another winter before spring changes nothing" {
  var game = Game()
  game.advance(5.0, Choices { speed: :fast }, [])
  expect game.house.coal.burned > 30_000 and game.house.mildew.any(patch => patch.growth > 0)

  var asked = copy game
  asked.advance(0.0, Choices {}, [:next_winter])
  expect asked.house == game.house
    and asked.diary == game.diary
    and asked.marks == game.marks
    and asked.newsdesk == game.newsdesk
    and asked.yardsticks == game.yardsticks
}

test "the house stops in spring, and the next winter keeps only the player's changes" {
  set_time_limit(2m)
  var game = Game()
  game.advance(0.0, Choices {}, [:toggle_vent(:washhouse), :next_winter])
  expect game.yardsticks.last_winter is none and game.house.fittings.is_open(:washhouse, :vent)

  game.advance(150.0, Choices { speed: :fast }, [])
  expect game.house.minute == weather.spring_minute
  verdict = game.verdict else panic("it's still winter")
  expect verdict == Verdict(game.house) and weather.spring_minute == (10 * 24 + 9) * 60

  // A double click asks twice.
  game.advance(0.0, Choices {}, [:turn_stove(:toe), :next_winter, :next_winter])
  expect game.verdict is none and game.yardsticks.last_winter?.verdict == verdict
  expect game.house.minute == Game().house.minute and game.house.coal.burned < 30_000
  expect game.house.fittings.is_open(:washhouse, :vent)
  expect game.house.mildew.all(patch => patch.growth == 0)

  // It's just as a first winter would have been with those changes.
  var fittings = Fittings()
  toggle(edit fittings, :washhouse, :vent)
  turn_stove(edit fittings, :toe)
  var first = House(fittings)
  for _ in 0..230 { first.step() }
  expect game.house == first
  expect game.diary.entries.map(entry => entry.minute) == [14 * 60, 15 * 60, 16 * 60]
  expect game.newsdesk.said.is_empty()
}

test "after zooming out by the wheel, the note is about what's now under the pointer" {
  var game = zoomed_in()
  pan = gestures.Motion { x: 185.0, y: 515.0, dx: -300.0, dy: 200.0, pointer_count: 1 }
  work(edit game, [:gesture(pan), :move(vec2(185, 515))])
  expect probe.note_for(game.house, game.controls.hand)?.title != "Welts' room: stove low"

  work(edit game, [:gesture(gestures.Motion { x: 185.0, y: 515.0, scale: 0.5 })])
  expect probe.note_for(game.house, game.controls.hand)?.title == "Welts' room: stove low"
}

// Each number is a few pixels, or a part of a zoom.
type Look =
  | point(u8, u8)
  | press(u8, u8)
  | pan(i8, i8)
  | zoom(u8, u8, u8)
  | resize(u8, u8)
  | lift
  | leave

test "however the picture is moved, the hand is at the place under the pointer" (
  looks: List<Look>,
) {
  var game = unplayed()
  var pointer: Vec2? = none
  for look in looks {
    var controls = List<Control>()
    match look {
      :point(x, y) | :press(x, y) => {
        pixel = vec2(F32(x), F32(y)) * 3
        controls.push(if look is :press(_, _) { :press(pixel) } else { :move(pixel) })
        pointer = pixel
      }
      :pan(dx, dy) => controls.push(:gesture(gestures.Motion {
        x: 400.0,
        y: 400.0,
        dx: F64(dx),
        dy: F64(dy),
        pointer_count: 1,
      }))
      :zoom(x, y, amount) => controls.push(:gesture(gestures.Motion {
        x: F64(x) * 3.0,
        y: F64(y) * 3.0,
        scale: 0.5 + F64(amount % 8) / 4.0,
      }))
      :resize(width, height) => game.resize(vec2(F32(width), F32(height)) * 4 + 200)
      :lift => controls.push(:lift(false))
      :leave => {
        controls.push(:leave)
        pointer = none
      }
    }

    work(edit game, controls)
    expect game.controls.hand.at == pointer.map(pixel => game.controls.viewport.place_under(pixel))
  }
}

fn unplayed(size: Vec2 = vec2(820, 730)) -> Game {
  var game = Game { house: House(), motion: Motion() }
  game.resize(size)
  game
}

test "at any size and zoom, the whole of the marker's square stays in view" (
  size: (u8, u8),
  zoom: u8,
  walk: List<(Direction, u8)>,
) {
  var game = unplayed(vec2(F32(size.0), F32(size.1)) * 6 + 200)
  zoom_in = gestures.Motion { x: 0.0, y: 0.0, scale: 1.0 + F64(zoom % 9) / 2.0 }
  work(edit game, [:gesture(zoom_in), :show_marker])
  for (direction, squares) in walk {
    work(edit game, List.filled(Int(squares), Control.step_marker(direction)))
    camera = game.controls.viewport.camera()
    room =
      camera.size / 2 - (game.controls.marker.place() - camera.top_left - camera.size / 2).abs()
    expect room.x > 0.5 and room.y > 0.5 and game.controls.viewport.zoom.scale == zoom_in.scale
  }
}

// The steps that take a marker to a square, going across first.
fn steps_to(marker: Marker, column: Int, row: Int) -> List<Control> {
  (across, down) = (column - grid.column_of(marker.square), row - grid.row_of(marker.square))
  List.filled(across.abs(), Control.step_marker(if across < 0 { :left } else { :right }))
    + List.filled(down.abs(), Control.step_marker(if down < 0 { :up } else { :down }))
}

test "Enter, Escape, a change of tool or leaving the picture lets go, where the wardrobe stands" {
  (tool, controls) = each<(Tool, List<Control>)>(
    (:hand, [:press_marker]),
    (:hand, [:let_go_with_marker]),
    (:hand, [:hide_marker, :show_marker]),
    (:quilt, []),
  )

  var game = unplayed()
  work(edit game, steps_to(game.controls.marker, 4, 20) + [:press_marker])
  expect game.controls.marker.hand.held == 0 and game.house.fittings == Fittings()
  work(edit game, steps_to(game.controls.marker, 30, 20))
  carried = copy game.house.fittings
  expect carried.wardrobes[0] == plan.Area(29, 19, 3, 7)

  work(edit game, controls, tool: tool)
  work(edit game, steps_to(game.controls.marker, 8, 31))
  expect game.house.fittings == carried
}

test "after a click on the picture, Enter only shows the marker" {
  var game = unplayed()
  work(edit game, [:press_marker], tool: :quilt)
  expect game.controls.marker.is_shown and game.house.fittings == Fittings()
}

// Where a job is done. A wardrobe is then carried to `to`, if the tool is the Hand.
type Spot = square(grid.Cell) | opening(u8) | stove(u8) | wardrobe(u8)
data Job { tool: Tool, spot: Spot, to: grid.Cell }
type Jobs = List<Job> where it.size <= 8

fn Spot.place(self, fittings: Fittings) -> Vec2 {
  match self {
    :square(cell) => plan.center_of(cell)
    :opening(i) => plan.openings[Int(i) % plan.openings.size].area.center()
    :stove(i) => fittings.stoves[Int(i) % fittings.stoves.size].area().center()
    :wardrobe(i) => fittings.wardrobes[Int(i) % fittings.wardrobes.size].center()
  }
}

test "the same jobs give the same notes and the same house, by keyboard, mouse or finger" (
  jobs: Jobs,
) {
  var keyboard = unplayed(), pointers = [unplayed(), unplayed()]
  endings: List<List<Control>> = [[], [:linger, :leave]]
  for job in jobs {
    tool = job.tool
    cell = plan.cell_under(job.spot.place(keyboard.house.fittings)) else panic("off the grid")
    work(
      edit keyboard,
      [Control.show_marker]
        + steps_to(keyboard.controls.marker, grid.column_of(cell), grid.row_of(cell)),
      tool: tool,
    )

    note = probe.note_for(keyboard.house, keyboard.controls.leading_hand())
    pixel = keyboard.controls.viewport.pixel_of(keyboard.controls.marker.place())
    work(edit keyboard, [:press_marker], tool: tool)

    var gesture: List<Control> = [:press(pixel)]
    if keyboard.controls.marker.hand.held is not none {
      for step in steps_to(keyboard.controls.marker, grid.column_of(job.to), grid.row_of(job.to)) {
        work(edit keyboard, [step], tool: tool)
        to = keyboard.controls.viewport.pixel_of(keyboard.controls.marker.place())
        drag = gestures.Motion { x: F64(to.x), y: F64(to.y), pointer_count: 1 }
        gesture.append([:move(to), :gesture(drag)])
      }
    }

    gesture.push(:lift(gesture.size == 1))
    work(edit keyboard, [:let_go_with_marker], tool: tool, seconds: 0.1)
    for i, edit game in pointers {
      work(edit game, [:move(pixel)], tool: tool)
      expect probe.note_for(game.house, game.controls.leading_hand()) == note
      work(edit game, gesture + endings[i], tool: tool, seconds: 0.1)
      expect game.house == keyboard.house
    }
  }
}

// What dabs on these squares should leave on each wall, and in the cloth. It's a plain model of the
// cloth's rules, which shares nothing with House.wipe.
fn after_dabs(house: House, squares: [(Int, Int)]) -> (List<Size>, Size) {
  var dew = copy house.moisture.dew, taken = house.cloth.taken
  for (column, row) in squares {
    room = plan.room_at(grid.cell_at(column, row)) else continue
    if taken >= 200_000_000 { break }
    for cell in room.cells() {
      (x, y) = (grid.column_of(cell), grid.row_of(cell))
      is_hidden = house.fittings.wardrobes.any(
        area => area.left <= x < area.right and area.top <= y < area.bottom
      )
      if (x - column).abs() <= 1 and (y - row).abs() <= 1 and not is_hidden {
        taken += replace(edit dew[cell], 0)
      }
    }
  }

  (dew, taken)
}

test "strokes of the cloth take what a plain model says, by keyboard, mouse or finger" {
  set_time_limit(4m)
  tool = Tool.cloth
  var game = Game(), dice = random.new(17), soaked_partway = 0
  game.resize(vec2(820, 730))
  work(edit game, [:show_marker], tool: tool)
  for _ in 0..200 {
    (column, row, length) = (dice.below(40), dice.below(50) + 4, dice.below(8) + 1)
    (across, down) = if dice.below(2) == 0 { (1, 0) } else { (0, 1) }
    squares = List.filled_by(length, k => (column + k * across, row + k * down))
    expected = after_dabs(game.house, squares)
    if game.house.cloth.taken < 200_000_000 <= after_dabs(game.house, squares[..length - 1]).1 {
      soaked_partway += 1
    }

    // The mouse goes to the end in one move, and the finger a square at a time.
    pixels = squares.map(((x, y)) => game.controls.viewport.pixel_of(vec2(F32(x), F32(y)) + 0.5))
    moves = pixels[1..].map(to => Control.gesture(gestures.Motion {
      x: F64(to.x),
      y: F64(to.y),
      pointer_count: 1,
    }))

    var mouse = copy game, finger = copy game
    work(
      edit mouse,
      [Control.press(pixels[0])] + moves[max(moves.size - 1, 0)..] + [:lift(length == 1)],
      tool: tool,
    )
    work(edit finger, [Control.press(pixels[0])] + moves + [:lift(length == 1), :leave], tool: tool)
    for (x, y) in squares {
      work(edit game, steps_to(game.controls.marker, x, y) + [:press_marker], tool: tool)
    }

    expect (game.house.moisture.dew, game.house.cloth.taken) == expected
    expect mouse.house == game.house and finger.house == game.house
    work(edit game, [], tool: tool, seconds: 1.0)
  }

  expect soaked_partway > 0
}

// A place in quarters of a square. None that's drawn here is on a square's edge.
data Quarters { x: Int, y: Int }

// The squares that a straight line enters, in order. It's in those that have a corner on each side
// of it, and a corner that it meets exactly counts as being above it.
fn squares_along(from: Quarters, to: Quarters) -> List<(Int, Int)> {
  (left, right) = if from.x <= to.x { (from, to) } else { (to, from) }
  var squares = List<(Int, Int)>()
  for column in left.x.floor_div(4)..=right.x.floor_div(4) {
    for row in min(from.y, to.y).floor_div(4)..=max(from.y, to.y).floor_div(4) {
      corners_above = [(0, 0), (4, 0), (0, 4), (4, 4)].count(((x, y)) => {
        (row * 4 + y - left.y) * (right.x - left.x)
          <= (column * 4 + x - left.x) * (right.y - left.y)
      })

      if 0 < corners_above < 4 or left.x == right.x { squares.push((column, row)) }
    }
  }

  squares.sorted_by(((column, row)) => {
    (column - from.x.floor_div(4)).abs() + (row - from.y.floor_div(4)).abs()
  })[1..]
}

expect squares_along(Quarters { x: 18, y: 202 }, Quarters { x: 38, y: 218 })
  == [(5, 50), (5, 51), (6, 51), (6, 52), (7, 52), (7, 53), (8, 53), (8, 54), (9, 54)]

// The turns of a stroke, which may begin outdoors, leave the grid and double back.
fn draw_turns(edit dice: random.Rng) -> List<Quarters> {
  var turns = List<Quarters>(), column = dice.below(40), row = dice.below(58) + 4
  reach = [1, 2, 5, 11][dice.below(4)]
  for _ in 0..=dice.below(4) {
    turns.push(Quarters { x: column * 4 + dice.below(3) + 1, y: row * 4 + dice.below(3) + 1 })
    column += dice.below(2 * reach + 1) - reach
    row += dice.below(2 * reach + 1) - reach
  }

  turns
}

// What the page would report of a stroke, with each straight stretch in this many moves. The first
// `slips` of them might still be a tap, and it's one if that's all of them.
fn report(viewport: viewport.Viewport, turns: [Quarters], parts: Int, slips: Int) -> List<Control> {
  places = turns.map(turn => vec2(F32(turn.x), F32(turn.y)) / 4)
  var controls: List<Control> = [:press(viewport.pixel_of(places[0]))], moves = 0
  for i in 1..places.size {
    for part in 1..=parts {
      to = viewport.pixel_of(places[i - 1].mix(places[i], F32(part) / F32(parts)))
      controls.push(:move(to))
      moves += 1
      if moves > slips {
        controls.push(:gesture(gestures.Motion { x: F64(to.x), y: F64(to.y), pointer_count: 1 }))
      }
    }
  }

  controls + [:lift(moves <= slips)]
}

test "at any speed and size, a stroke gives the same house as Enter on each of its squares" (
  seed: u64,
) {
  set_time_limit(4m)
  var game = Game(), dice = random.new(seed)
  work(edit game, [:show_marker])
  for _ in 0..40 {
    tool = [Tool.quilt, :take_down, :cloth][dice.below(3)]
    turns = draw_turns(edit dice)

    var pointer = copy game
    pointer.resize(vec2(F32(dice.below(1200) + 360), F32(dice.below(700) + 250)))
    zoom = gestures.Motion { x: 100.0, y: 200.0, scale: F64(dice.below(3) + 1) }
    work(edit pointer, [:hide_marker, :gesture(zoom)], tool: tool)
    (parts, slips) = ([1, 2, 8, 30][dice.below(4)], [0, 1, 5, 100][dice.below(4)])
    work(edit pointer, report(pointer.controls.viewport, turns, parts, slips), tool: tool)

    var squares: List<(Int, Int)> = [(turns[0].x / 4, turns[0].y / 4)]
    for i in 1..turns.size { squares.append(squares_along(turns[i - 1], turns[i])) }
    for (column, row) in squares {
      if 0 <= column < grid.width and 0 <= row < grid.height {
        work(edit game, steps_to(game.controls.marker, column, row) + [:press_marker], tool: tool)
      }
    }

    expect pointer.house == game.house
    work(edit game, [], tool: tool, seconds: 0.25)
  }
}
