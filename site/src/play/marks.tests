import shading { vec2 }
import ../house/refitting { toggle, turn_stove }
import ../rules/grid
import ./comparison { Figures }
import ./game { Game }
import ./playing { click, dab, hour, play_to, play_to_spring, send, washhouse_grate }
import ./rounding { dew_milliliters }

// What's said of each room that's no longer as it is in a new game.
fn said_of(now: Fittings) -> List<(Room, Text)> {
  Room.all.flat_map(room => alterations(room, Fittings(), now).map(text => (room, text)))
}

test "a door, a trapdoor or a grate counts for both its rooms, and a vent for its own" {
  above: List<(Room, Room)> = [
    (:aglets, :attic), (:parlor, :attic), (:brogues, :aglets), (:nursery, :parlor),
    (:welts, :brogues), (:bathroom, :nursery), (:washhouse, :welts), (:kitchen, :bathroom),
  ]

  for i, opening in plan.openings {
    var now = Fittings()
    now.toggle(i)
    others: List<Room> = match opening.kind {
      :vent => []
      :grate => above.filter(pair => pair.0 == opening.room).map(pair => pair.1)
      :door | :trapdoor => [if opening.room == :toe { :kitchen } else { :stairs }]
    }

    expect said_of(now).map(said => said.0)
      == Room.all.filter(room => room == opening.room or others.has(room))
  }
}

test "each kind of change is put into words" {
  var now = Fittings()
  turn_stove(edit now, :parlor)
  toggle(edit now, :parlor, :vent)
  toggle(edit now, :attic, :trapdoor)
  now.move_wardrobe(2, vec2(9, 33))
  now.move_wardrobe(5, vec2(30, 55))
  expect said_of(now) == [
    (:attic, "The trapdoor between the attic and the stairs was shut."),
    (:parlor, "The stove was turned from high to out."),
    (:parlor, "The vent was opened."),
    (:brogues, "A wardrobe was moved."),
    (:kitchen, "A wardrobe was brought in."),
    (:toe, "A wardrobe was taken out."),
    (:stairs, "The trapdoor between the attic and the stairs was shut."),
  ]
}

test "quilts that are moved are a change, though there are as many as before" {
  var before = Fittings(), now = Fittings()
  before.hang_quilts(grid.cell_at(27, 41))
  now.hang_quilts(grid.cell_at(28, 42))
  expect alterations(:bathroom, before, now)
    == ["5 squares of quilt were hung.", "5 squares of quilt were taken down."]

  now.take_down_quilts(grid.cell_at(28, 42))
  now.hang_quilts(grid.cell_at(27, 41))
  now.take_down_quilts(grid.cell_at(25, 39))
  expect alterations(:bathroom, before, now) == ["1 square of quilt was taken down."]
}

test "a grate is marked on the next hour, and nothing that carries over from spring is" {
  set_time_limit(4m)
  (opened, marked) = each((hour(1, 16) + 50, hour(1, 17)), (hour(5, 12), hour(5, 13)))
  var game = Game()
  play_to(edit game, opened)
  click(edit game, washhouse_grate)
  play_to_spring(edit game)
  text = "The grate between the washhouse and the Welts' room was opened."
  marks = [Room.welts, :washhouse].map(room => Mark { minute: marked, room, text })
  expect game.marks.all == marks

  send(edit game, :turn_stove(:toe))
  expect game.marks.all == marks
  send(edit game, :next_winter)
  play_to(edit game, hour(2, 12))
  expect game.marks.all.is_empty()
}

test "a change that's undone within the hour isn't marked" {
  var game = Game()
  for minutes in [10, 40] {
    play_to(edit game, hour(1, 17) + minutes)
    send(edit game, :toggle_vent(:attic))
  }

  click(edit game, vec2(27.5, 41.5), tool: :quilt)
  play_to(edit game, hour(1, 19))
  expect game.marks.all
    == [Mark { minute: hour(1, 18), room: :bathroom, text: "9 squares of quilt were hung." }]
}

fn wipe_mark(minute: Size, room: Room, amount: Int) -> Mark {
  Mark { minute, room, text: "{amount} ml of dew was wiped up." }
}

test "one wipe is marked once, the cloth lasts until midnight, and in spring it does nothing" {
  set_time_limit(4m)
  var game = Game()
  dab(edit game, 35, 52)
  play_to(edit game, hour(1, 23) + 59)
  expect game.compare(hour(1, 18))?.dew(:kitchen) == Figures { ours: 70, theirs: 94 }
  expect game.house.cloth.taken.ceil_div(1_000_000) == 25
  play_to(edit game, hour(2, 0))
  expect game.house.cloth.taken == 0

  play_to(edit game, hour(11, 8))
  var late = copy game
  play_to_spring(edit game)
  verdict = game.verdict else panic("it's still winter")
  expect (verdict.mildew, verdict.shivering_hours, verdict.coal_kilograms) == (22, 0, 50)
  dab(edit game, 35, 52)
  expect dew_milliliters(game.house, :kitchen) == 31 and game.house.cloth.taken == 0
  expect game.marks.all == [wipe_mark(hour(1, 17), :kitchen, 25)]

  // A wipe in the last hour is marked in spring, and none of it is left for the next winter.
  dab(edit late, 12, 52)
  play_to_spring(edit late)
  taken = late.house.cloth.taken.ceil_div(1_000_000)
  expect taken > 0 and late.marks.all[1..] == [wipe_mark(hour(11, 9), :washhouse, taken)]
  send(edit late, :next_winter)
  play_to(edit late, hour(1, 18))
  expect late.house.cloth.taken == 0 and late.marks.all.is_empty()
}

test "an hour's wipes are added up before they're rounded, and outlast the cloth at midnight" {
  var game = Game()
  for minutes in 50..60 {
    play_to(edit game, hour(1, 23) + minutes)
    dab(edit game, 35, 52)
  }

  taken = game.house.cloth.taken.ceil_div(1_000_000)
  send(edit game, :toggle_vent(:kitchen))
  play_to(edit game, hour(2, 1))
  expect game.marks.all == [
    Mark { minute: hour(2, 0), room: :kitchen, text: "The vent was opened." },
    wipe_mark(hour(2, 0), :kitchen, taken),
  ]
}

test "dabs that wipe nothing up make no mark, and leave the winter just as it was" {
  var game = Game(), untouched = Game()
  for (column, row) in [(26, 42), (4, 44), (17, 44), (60, 10), (-3, 70)] {
    dab(edit game, column, row)
  }

  play_to(edit game, hour(1, 19))
  play_to(edit untouched, hour(1, 19))
  expect game.house == untouched.house and game.diary == untouched.diary
  expect game.newsdesk == untouched.newsdesk
  expect game.marks == untouched.marks and game.marks.all.is_empty()
}
