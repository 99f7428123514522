fn zoomed_in() -> Game {
  var game = Game()
  game.viewport.size = vec2(820, 730)
  game.advance(0.0, Choices {}, [:gesture(gestures.Motion { x: 100.0, y: 490.0, scale: 2.0 })])
  game
}

// Drags 60 pixels to the right, as the page would report it.
fn drag_from(pixel: Vec2) -> List<Input> {
  gesture = gestures.Motion { x: F64(pixel.x) + 60.0, y: F64(pixel.y), dx: 60.0, pointer_count: 1 }
  [:press(pixel), :move(pixel + vec2(60, 0)), :gesture(gesture), :lift(false)]
}

test "dragging a wardrobe moves it and not the camera, and dragging a wall does the opposite" {
  var game = zoomed_in()
  zoom = game.viewport.zoom
  game.advance(0.0, Choices {}, drag_from(vec2(100, 490)))
  expect game.house.fittings.wardrobes[4].left == 6 and game.viewport.zoom == zoom

  game.advance(0.0, Choices {}, drag_from(vec2(100, 490)))
  expect game.house.fittings.wardrobes[4].left == 6 and game.viewport.zoom != zoom
}

test "each speed runs the house at its own rate" {
  var game = Game()
  for (speed, minutes) in [(Speed.paused, 0), (:usual, 10), (:fast, 60)] {
    before = game.house.minute
    game.advance(0.5, Choices { speed }, [])
    expect game.house.minute == before + minutes
  }
}
