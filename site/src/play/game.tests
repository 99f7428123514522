import ../house/fittings { Fittings }
import ../house/refitting { opening_of, toggle, turn_stove }

// A game without its head start, which is quick to make.
pub fn unplayed(size: Vec2 = shading.vec2(820, 730)) -> Game {
  var game = Game { house: House(), motion: Motion() }
  game.resize(size)
  game
}

test "each room's switches work that room's own stove and vent" {
  var game = Game()
  for room in Room.all {
    before = copy game.house.fittings
    game.advance(0.0, Choices {}, [:turn_stove(room), :toggle_vent(room)])
    for i, stove in game.house.fittings.stoves {
      expect (stove.setting != before.stoves[i].setting) == (stove.room == room)
    }

    for i, opening in plan.openings {
      expect (game.house.fittings.open[i] != before.open[i])
        == (opening.room == room and opening.kind == :vent)
    }
  }
}

test "what's only for show keeps up with the house" {
  var game = Game()
  expect game.motion.lamps[Int(Room.kitchen)] == 1 and not game.motion.motes.all.is_empty()

  game.advance(0.125, Choices {}, [:toggle_vent(:toe)])
  expect game.motion.swings[opening_of(:toe, :vent)] == 1
  expect game.motion.progress == 0.5
}

test "each speed runs the house at its own rate" {
  var game = Game()
  for (speed, minutes) in [(Speed.paused, 0), (:usual, 10), (:fast, 60)] {
    before = game.house.minute
    game.advance(0.5, Choices { speed }, [])
    expect game.house.minute == before + minutes
  }
}

test "frames of any length add up to the same minutes" {
  var game = Game()
  before = game.house.minute
  for _ in 0..64 { game.advance(1.0 / 64.0, Choices {}, []) }
  expect game.house.minute == before + 20
}

test "asking for another winter before spring changes nothing" {
  var game = Game()
  game.advance(5.0, Choices { speed: :fast }, [])
  expect game.house.coal.burned > 30_000 and game.house.mildew.any(patch => patch.growth > 0)

  var asked = copy game
  asked.advance(0.0, Choices {}, [:next_winter])
  expect asked.house == game.house
    and asked.diary == game.diary
    and asked.marks == game.marks
    and asked.newsdesk == game.newsdesk
    and asked.yardsticks == game.yardsticks
}

test "the house stops in spring, and the next winter keeps only the player's changes" {
  set_time_limit(2m)
  var game = Game()
  game.advance(0.0, Choices {}, [:toggle_vent(:washhouse), :next_winter])
  expect game.yardsticks.last_winter is none and game.house.fittings.is_open(:washhouse, :vent)

  game.advance(150.0, Choices { speed: :fast }, [])
  expect game.house.minute == weather.spring_minute
  verdict = game.verdict else panic("it's still winter")
  expect verdict == Verdict(game.house) and weather.spring_minute == (10 * 24 + 9) * 60

  // A double click asks twice.
  game.advance(0.0, Choices {}, [:turn_stove(:toe), :next_winter, :next_winter])
  expect game.verdict is none and game.yardsticks.last_winter?.verdict == verdict
  expect game.house.minute == Game().house.minute and game.house.coal.burned < 30_000
  expect game.house.fittings.is_open(:washhouse, :vent)
  expect game.house.mildew.all(patch => patch.growth == 0)

  // It's just as a first winter would have been with those changes.
  var fittings = Fittings()
  toggle(edit fittings, :washhouse, :vent)
  turn_stove(edit fittings, :toe)
  var first = House(fittings)
  for _ in 0..230 { first.step() }
  expect game.house == first
  expect game.diary.entries.map(entry => entry.minute) == [14 * 60, 15 * 60, 16 * 60]
  expect game.newsdesk.said.is_empty()
}
