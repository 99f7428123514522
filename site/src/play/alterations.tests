import shading { vec2 }
import ../house/refitting { toggle, turn_stove }
import ./diary { Mark }
import ./game { Game }
import ./playing { click, hour, play_to, play_to_spring, send, washhouse_grate }

// What's said of each room that's no longer as it is in a new game.
fn said_of(now: Fittings) -> List<(Room, Text)> {
  Room.all.flat_map(room => alterations(room, Fittings(), now).map(text => (room, text)))
}

test "a door, a trapdoor or a grate counts for both its rooms, and a vent for its own" {
  above: List<(Room, Room)> = [
    (:aglets, :attic), (:parlor, :attic), (:brogues, :aglets), (:nursery, :parlor),
    (:welts, :brogues), (:bathroom, :nursery), (:washhouse, :welts), (:kitchen, :bathroom),
  ]

  for i, opening in plan.openings {
    var now = Fittings()
    now.toggle(i)
    others: List<Room> = match opening.kind {
      :vent => []
      :grate => above.filter(pair => pair.0 == opening.room).map(pair => pair.1)
      :door | :trapdoor => [if opening.room == :toe { :kitchen } else { :stairs }]
    }

    expect said_of(now).map(said => said.0)
      == Room.all.filter(room => room == opening.room or others.has(room))
  }
}

test "each kind of change is put into words" {
  var now = Fittings()
  turn_stove(edit now, :parlor)
  toggle(edit now, :parlor, :vent)
  toggle(edit now, :attic, :trapdoor)
  now.move_wardrobe(2, vec2(9, 33))
  now.move_wardrobe(5, vec2(30, 55))
  expect said_of(now) == [
    (:attic, "The trapdoor between the attic and the stairs was shut."),
    (:parlor, "The stove was turned from high to out."),
    (:parlor, "The vent was opened."),
    (:brogues, "A wardrobe was moved."),
    (:kitchen, "A wardrobe was brought in."),
    (:toe, "A wardrobe was taken out."),
    (:stairs, "The trapdoor between the attic and the stairs was shut."),
  ]
}

test "quilts that are moved are a change, though there are as many as before" {
  var before = Fittings(), now = Fittings()
  before.hang_quilts(vec2(27.5, 41.5))
  now.hang_quilts(vec2(28.5, 42.5))
  expect alterations(:bathroom, before, now)
    == ["5 squares of quilt were hung.", "5 squares of quilt were taken down."]

  now.take_down_quilts(vec2(28.5, 42.5))
  now.hang_quilts(vec2(27.5, 41.5))
  now.take_down_quilts(vec2(25.5, 39.5))
  expect alterations(:bathroom, before, now) == ["1 square of quilt was taken down."]
}

test "a grate is marked on the next hour, and nothing that carries over from spring is" {
  set_time_limit(4m)
  (opened, marked) = each((hour(1, 16) + 50, hour(1, 17)), (hour(5, 12), hour(5, 13)))
  var game = Game()
  play_to(edit game, opened)
  click(edit game, washhouse_grate)
  play_to_spring(edit game)
  text = "The grate between the washhouse and the Welts' room was opened."
  marks = [Room.welts, :washhouse].map(room => Mark { minute: marked, room, text })
  expect game.diary.marks == marks

  send(edit game, :turn_stove(:toe))
  expect game.diary.marks == marks
  send(edit game, :next_winter)
  play_to(edit game, hour(2, 12))
  expect game.diary.marks.is_empty()
}

test "a change that's undone within the hour isn't marked" {
  var game = Game()
  for minutes in [10, 40] {
    play_to(edit game, hour(1, 17) + minutes)
    send(edit game, :toggle_vent(:attic))
  }

  click(edit game, vec2(27.5, 41.5), tool: :quilt)
  play_to(edit game, hour(1, 19))
  expect game.diary.marks
    == [Mark { minute: hour(1, 18), room: :bathroom, text: "9 squares of quilt were hung." }]
}
