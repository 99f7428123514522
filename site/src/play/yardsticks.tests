import random
import ../draw/lenses { Lens }
import ../house/plan { Room }
import ../house/stoves
import ../rules/grid
import ./comparison { Figures }
import ./diary { Diary }
import ./game { Choices, Game, Input, Outcome }
import ./playing { click, hour, latest, play_to, play_to_spring, send, washhouse_grate }
import ./survey { Survey }

fn mildew_differences(game: Game) -> List<Int> {
  Room.all.map(room => latest(game).mildew(room).difference())
}

test "the first winter offers only Left alone" {
  var game = Game()
  send(edit game, :choose_yardstick(:last_winter))
  expect game.yardsticks.offered() == [:left_alone] and game.yardsticks.chosen == :left_alone
}

test "opening the washhouse's grate at the start moves mildew to the Welts' room" {
  set_time_limit(4m)
  var game = Game()
  click(edit game, washhouse_grate)
  play_to(edit game, hour(5, 12) + 59)
  noon = latest(game)
  expect noon.minute() == hour(5, 12)
  expect mildew_differences(game) == [0, 0, 0, 0, 0, 7, -1, -11, 0, 0, 0]
  expect noon.mildew(:washhouse) == Figures { ours: 36, theirs: 47 }
  expect noon.mildew(:welts) == Figures { ours: 23, theirs: 16 }
  expect noon.dew(:welts) == Figures { ours: 338, theirs: 203 }
  expect noon.coal() == Figures { ours: 872, theirs: 872 }

  play_to_spring(edit game)
  spring = latest(game)
  expect game.compare(hour(5, 12)) == noon and spring.coal() == Figures { ours: 47, theirs: 50 }
  expect [(14, 51), (7, 44), (4, 44)].map(((x, y)) => spring.square(grid.cell_at(x, y))) == [
    Figures { ours: 0, theirs: 87 },
    Figures { ours: 100, theirs: 1 },
    Figures { ours: 100, theirs: 100 },
  ]
}

test "Last winter is the winter as it was played, and not as it was left" {
  set_time_limit(4m)
  var game = Game()
  play_to(edit game, hour(5, 12))
  click(edit game, washhouse_grate)
  play_to_spring(edit game)
  expect game.yardsticks.offered() == [:left_alone]

  send(edit game, :next_winter)
  expect game.yardsticks.offered() == [:left_alone, :last_winter]
  play_to(edit game, hour(5, 12))
  expect latest(game).mildew(:washhouse) == Figures { ours: 36, theirs: 47 }

  play_to_spring(edit game)
  expect latest(game).mildew(:washhouse) == Figures { ours: 57, theirs: 68 }
  expect [Room.washhouse, :welts, :aglets].map(room => mildew_differences(game)[Int(room)])
    == [-11, 2, 1]
  send(edit game, :choose_yardstick(:left_alone))
  expect [Room.washhouse, :welts, :aglets].map(room => mildew_differences(game)[Int(room)])
    == [-24, 18, 1]
}

test "a third winter starts on the second, whose record a change in spring doesn't alter" {
  set_time_limit(4m)
  var game = Game()
  click(edit game, washhouse_grate)
  play_to_spring(edit game)
  send(edit game, :next_winter)
  send(edit game, :toggle_vent(:welts))
  play_to_spring(edit game)
  send(edit game, :toggle_vent(:welts))
  send(edit game, :choose_yardstick(:left_alone))
  send(edit game, :next_winter)
  play_to(edit game, hour(5, 12))
  expect latest(game).yardstick == :last_winter
  expect latest(game).mildew(:welts) == Figures { ours: 23, theirs: 9 }
  expect latest(game).coal() == Figures { ours: 872, theirs: 853 }
  expect game.marks.all.is_empty()
}

// Plays a winter at random, with the same moves for the same seed. The stoves and vents are put
// back in spring. It returns what the panel showed on each hour from 17:00.
fn play_at_random(edit game: Game, seed: u64) -> List<Survey> {
  var dice = random.new(seed), surveys = List<Survey>(), undoing = List<Input>()
  while game.verdict is none {
    room = plan.living_rooms[dice.below(plan.living_rooms.size)]
    if dice.below(200) == 0 {
      game.advance(0.0, Choices {}, [:toggle_vent(room), :turn_stove(room)])
      undoing.append([:toggle_vent(room), :turn_stove(room), :turn_stove(room)])
    }

    play_to(edit game, game.house.minute + 1)
    if game.house.minute % 60 == 0 { surveys.push(Survey(game.house, Diary {})) }
  }

  game.advance(0.0, Choices {}, undoing)
  surveys
}

fn expect_yardstick_to_have(game: Game, surveys: [Survey]) {
  expect surveys.size == 233
  for survey in surveys {
    then = game.compare(survey.minute) else panic("no such hour")
    expect then.coal().theirs == survey.coal_kilograms
    for row in survey.rooms {
      expect (then.dew(row.room).theirs, then.mildew(row.room).theirs) == (row.dew, row.mildew)
    }
  }
}

test "a yardstick has what that winter's panel showed on every hour, whatever is done since" {
  set_time_limit(4m)
  var house = House(), left_alone = List<Survey>()
  while house.minute < weather.spring_minute {
    house.step()
    if house.minute % 60 == 0 and house.minute >= hour(1, 17) {
      left_alone.push(Survey(house, Diary {}))
    }
  }

  var game = Game()
  first = play_at_random(edit game, 1)
  expect first != left_alone
  expect_yardstick_to_have(game, left_alone)

  send(edit game, :next_winter)
  expect play_at_random(edit game, 2) != first
  expect_yardstick_to_have(game, first)
  send(edit game, :choose_yardstick(:left_alone))
  expect_yardstick_to_have(game, left_alone)
}

test "two winters that are played alike have the same record, to the last square" {
  set_time_limit(4m)
  var game = Game()
  for _ in 0..2 {
    send(edit game, :next_winter)
    _ = play_at_random(edit game, 3)
  }

  expect game.yardsticks.winter() == Winter { hours: game.diary.entries, verdict: game.verdict }
  expect game.yardsticks.winter() != game.yardsticks.left_alone
}

test "with every stove high, the nursery ties with the toe as the worst, and comes first" {
  set_time_limit(4m)
  var game = Game()
  for stove in stoves.first_stoves {
    if stove.setting == :low { send(edit game, :turn_stove(stove.room)) }
  }

  play_to_spring(edit game)
  Outcome { ours, last_hour, .. } = game.outcome() else panic("it's still winter")
  expect (ours.mildew, ours.shivering_hours, ours.coal_kilograms) == (18, 263, 0)
  expect last_hour.best_room() == :washhouse and last_hour.worst_room() == :nursery
  expect [Room.washhouse, :nursery, :toe].map(room => last_hour.mildew(room)) == [
    Figures { ours: 51, theirs: 81 },
    Figures { ours: 20, theirs: 17 },
    Figures { ours: 10, theirs: 7 },
  ]
}

test "however yardsticks, lenses and charts are chosen, an untouched winter is the one left alone" {
  set_time_limit(4m)
  var house = House(), game = Game(), dice = random.new(1)
  while house.minute < weather.spring_minute { house.step() }
  for _ in 0..2 {
    send(edit game, :next_winter)
    while game.verdict is none {
      choices = Choices {
        lens: Lens.all[dice.below(Lens.all.size)],
        charted: Room.all.get(dice.below(Room.all.size + 1)),
        picked_hour: game.diary.entries.get(dice.below(240))?.minute,
      }

      game.advance(1.0, choices, [:choose_yardstick(Yardstick.all[dice.below(2)])])
      shown = game.compare(choices.picked_hour) else panic("no such hour")
      expect shown.ours == shown.theirs
      expect shown.minute() == (choices.picked_hour else (game.house.minute / 60 * 60))
    }

    expect game.house == house and game.marks.all.is_empty()
  }
}
