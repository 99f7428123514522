fn zoomed_in() -> Game {
  var game = Game()
  game.viewport.size = vec2(820, 730)
  game.advance(0.0, Choices {}, [:gesture(gestures.Motion { x: 100.0, y: 490.0, scale: 2.0 })])
  game
}

// Drags 60 pixels to the right, as the page would report it.
fn drag_from(pixel: Vec2) -> List<Input> {
  gesture = gestures.Motion { x: F64(pixel.x) + 60.0, y: F64(pixel.y), dx: 60.0, pointer_count: 1 }
  [:press(pixel), :move(pixel + vec2(60, 0)), :gesture(gesture), :lift(false)]
}

test "dragging a wardrobe moves it and not the camera, and dragging a wall does the opposite" {
  var game = zoomed_in()
  zoom = game.viewport.zoom
  game.advance(0.0, Choices {}, drag_from(vec2(100, 490)))
  expect game.house.fittings.wardrobes[4].left == 6 and game.viewport.zoom == zoom

  game.advance(0.0, Choices {}, drag_from(vec2(100, 490)))
  expect game.house.fittings.wardrobes[4].left == 6 and game.viewport.zoom != zoom
}

test "each speed runs the house at its own rate" {
  var game = Game()
  for (speed, minutes) in [(Speed.paused, 0), (:usual, 10), (:fast, 60)] {
    before = game.house.minute
    game.advance(0.5, Choices { speed }, [])
    expect game.house.minute == before + minutes
  }
}

test "the house stops in spring, and the next winter keeps only the player's changes" {
  set_time_limit(2m)
  var game = Game()
  game.advance(0.0, Choices {}, [:toggle_vent(:washhouse), :next_winter])
  expect game.last_year is none and game.house.fittings.is_open(:washhouse, :vent)

  game.advance(150.0, Choices { speed: :fast }, [])
  expect game.house.minute == weather.spring_minute
  verdict = game.verdict else panic("it's still winter")

  game.advance(0.0, Choices {}, [:next_winter])
  expect game.verdict is none and game.last_year == verdict
  expect game.house.minute == Game().house.minute and game.house.coal.burned < 30_000
  expect game.house.fittings.is_open(:washhouse, :vent)
  expect game.house.mildew.all(patch => patch.growth == 0)
}
