import ../house/fittings { Fittings }
import ../house/plan
import ../rules/grid
import ./game { Game, unplayed }
import ./playing { steps_to, work }
import ./probe

fn zoomed_in() -> Game {
  var game = Game()
  game.resize(vec2(820, 730))
  work(edit game, [:gesture(gestures.Motion { x: 100.0, y: 490.0, scale: 2.0 })])
  game
}

// Drags 60 pixels to the right, as the page would report it.
fn drag_from(pixel: Vec2) -> List<Control> {
  gesture = gestures.Motion { x: F64(pixel.x) + 60.0, y: F64(pixel.y), dx: 60.0, pointer_count: 1 }
  [:press(pixel), :move(pixel + vec2(60, 0)), :gesture(gesture), :lift(false)]
}

test "dragging a wardrobe moves it and not the camera, and dragging a wall does the opposite" {
  var game = zoomed_in()
  zoom = game.controls.viewport.zoom
  work(edit game, drag_from(vec2(100, 490)))
  expect game.house.fittings.wardrobes[4].left == 6 and game.controls.viewport.zoom == zoom

  work(edit game, drag_from(vec2(100, 490)))
  expect game.house.fittings.wardrobes[4].left == 6 and game.controls.viewport.zoom != zoom
}

test "a second finger drops the wardrobe, and pinches" {
  var game = zoomed_in()
  pinch = gestures.Motion { x: 130.0, y: 490.0, scale: 1.5, pointer_count: 2 }
  work(edit game, [:press(vec2(100, 490))])
  expect game.controls.hand.held == 4

  work(edit game, [:gesture(pinch)] + drag_from(vec2(100, 490))[1..])
  expect game.house.fittings.wardrobes == Fittings().wardrobes
    and game.controls.viewport.zoom.scale == 3.0
}

test "a tap works a stove, a drag doesn't, and a quilt is hung by a tap but not by pointing" {
  // At this size a cell is ten pixels, and the Welts' stove is here.
  stove = vec2(185, 515)
  var game = Game()
  game.resize(vec2(820, 730))
  work(edit game, [:press(stove), :lift(false)])
  expect game.house.fittings.stoves[5].setting == :low
  work(edit game, [:press(stove), :lift(true)])
  expect game.house.fittings.stoves[5].setting == :high

  work(edit game, [:move(stove)], tool: :quilt)
  expect game.house.fittings.quilts.spare == 240
  work(edit game, [:press(stove), :lift(true)], tool: :quilt)
  expect game.house.fittings.quilts.spare == 231 and game.house.fittings.stoves[5].setting == :high
}

test "after zooming out by the wheel, the note is about what's now under the pointer" {
  var game = zoomed_in()
  pan = gestures.Motion { x: 185.0, y: 515.0, dx: -300.0, dy: 200.0, pointer_count: 1 }
  work(edit game, [:gesture(pan), :move(vec2(185, 515))])
  expect probe.note_for(game.house, game.controls.hand)?.title != "Welts' room: stove low"

  work(edit game, [:gesture(gestures.Motion { x: 185.0, y: 515.0, scale: 0.5 })])
  expect probe.note_for(game.house, game.controls.hand)?.title == "Welts' room: stove low"
}

// Each number is a few pixels, or a part of a zoom.
type Look =
  | point(u8, u8)
  | press(u8, u8)
  | pan(i8, i8)
  | zoom(u8, u8, u8)
  | resize(u8, u8)
  | lift
  | leave

test "however the picture is moved, the hand is at the place under the pointer" (
  looks: List<Look>,
) {
  var game = unplayed()
  var pointer: Vec2? = none
  for look in looks {
    var controls = List<Control>()
    match look {
      :point(x, y) | :press(x, y) => {
        pixel = vec2(F32(x), F32(y)) * 3
        controls.push(if look is :press(_, _) { :press(pixel) } else { :move(pixel) })
        pointer = pixel
      }
      :pan(dx, dy) => controls.push(:gesture(gestures.Motion {
        x: 400.0,
        y: 400.0,
        dx: F64(dx),
        dy: F64(dy),
        pointer_count: 1,
      }))
      :zoom(x, y, amount) => controls.push(:gesture(gestures.Motion {
        x: F64(x) * 3.0,
        y: F64(y) * 3.0,
        scale: 0.5 + F64(amount % 8) / 4.0,
      }))
      :resize(width, height) => game.resize(vec2(F32(width), F32(height)) * 4 + 200)
      :lift => controls.push(:lift(false))
      :leave => {
        controls.push(:leave)
        pointer = none
      }
    }

    work(edit game, controls)
    expect game.controls.hand.at == pointer.map(pixel => game.controls.viewport.place_under(pixel))
  }
}

test "at any size and zoom, the whole of the marker's square stays in view" (
  size: (u8, u8),
  zoom: u8,
  walk: List<(Direction, u8)>,
) {
  var game = unplayed(vec2(F32(size.0), F32(size.1)) * 6 + 200)
  zoom_in = gestures.Motion { x: 0.0, y: 0.0, scale: 1.0 + F64(zoom % 9) / 2.0 }
  work(edit game, [:gesture(zoom_in), :show_marker])
  for (direction, squares) in walk {
    work(edit game, List.filled(Int(squares), Control.step_marker(direction)))
    camera = game.controls.viewport.camera()
    room =
      camera.size / 2 - (game.controls.marker.place() - camera.top_left - camera.size / 2).abs()
    expect room.x > 0.5 and room.y > 0.5 and game.controls.viewport.zoom.scale == zoom_in.scale
  }
}

test "Enter, Escape, a change of tool or leaving the picture lets go, where the wardrobe stands" {
  (tool, controls) = each<(Tool, List<Control>)>(
    (:hand, [:press_marker]),
    (:hand, [:let_go_with_marker]),
    (:hand, [:hide_marker, :show_marker]),
    (:quilt, []),
  )

  var game = unplayed()
  work(edit game, steps_to(game, 4, 20) + [:press_marker])
  expect game.controls.marker.hand.held == 0 and game.house.fittings == Fittings()
  work(edit game, steps_to(game, 30, 20))
  carried = copy game.house.fittings
  expect carried.wardrobes[0] == plan.Area(29, 19, 3, 7)

  work(edit game, controls, tool: tool)
  work(edit game, steps_to(game, 8, 31))
  expect game.house.fittings == carried
}

test "after a click on the picture, Enter only shows the marker" {
  var game = unplayed()
  work(edit game, [:press_marker], tool: :quilt)
  expect game.controls.marker.is_shown and game.house.fittings == Fittings()
}

// Where a job is done. A wardrobe is then carried to `to`, if the tool is the Hand.
type Spot = square(grid.Cell) | opening(u8) | stove(u8) | wardrobe(u8)
data Job { tool: Tool, spot: Spot, to: grid.Cell }
type Jobs = List<Job> where it.size <= 8

fn Spot.place(self, fittings: Fittings) -> Vec2 {
  match self {
    :square(cell) => plan.center_of(cell)
    :opening(i) => plan.openings[Int(i) % plan.openings.size].area.center()
    :stove(i) => fittings.stoves[Int(i) % fittings.stoves.size].area().center()
    :wardrobe(i) => fittings.wardrobes[Int(i) % fittings.wardrobes.size].center()
  }
}

test "the same jobs give the same notes and the same house, by keyboard, mouse or finger" (
  jobs: Jobs,
) {
  var keyboard = unplayed(), pointers = [unplayed(), unplayed()]
  endings: List<List<Control>> = [[], [:linger, :leave]]
  for job in jobs {
    tool = job.tool
    cell = plan.cell_under(job.spot.place(keyboard.house.fittings)) else panic("off the grid")
    work(
      edit keyboard,
      [Control.show_marker] + steps_to(keyboard, grid.column_of(cell), grid.row_of(cell)),
      tool: tool,
    )

    note = probe.note_for(keyboard.house, keyboard.controls.leading_hand())
    pixel = keyboard.controls.viewport.pixel_of(keyboard.controls.marker.place())
    work(edit keyboard, [:press_marker], tool: tool)

    var gesture: List<Control> = [:press(pixel)]
    if keyboard.controls.marker.hand.held is not none {
      for step in steps_to(keyboard, grid.column_of(job.to), grid.row_of(job.to)) {
        work(edit keyboard, [step], tool: tool)
        to = keyboard.controls.viewport.pixel_of(keyboard.controls.marker.place())
        drag = gestures.Motion { x: F64(to.x), y: F64(to.y), pointer_count: 1 }
        gesture.append([:move(to), :gesture(drag)])
      }
    }

    gesture.push(:lift(gesture.size == 1))
    work(edit keyboard, [:let_go_with_marker], tool: tool, seconds: 0.1)
    for i, edit game in pointers {
      work(edit game, [:move(pixel)], tool: tool)
      expect probe.note_for(game.house, game.controls.leading_hand()) == note
      work(edit game, gesture + endings[i], tool: tool, seconds: 0.1)
      expect game.house == keyboard.house
    }
  }
}
