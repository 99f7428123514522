// Steps that tests of whole games share.
import shading { Vec2, vec2 }
import ../house/plan { Room }
import ../house/weather
import ../rules/grid
import ./comparison { Comparison }
import ./controls { Control }
import ./diary { Diary, Entry }
import ./game { Choices, Game, Input }
import ./hand { Tool }

pub const washhouse_grate = vec2(8, 48.5)

// The minute at which an hour of a day begins.
pub fn hour(day: Int, of_day: Int) -> Size { ((day - 1) * 24 + of_day) * 60 }

pub fn send(edit game: Game, input: Input) { game.advance(0.0, Choices {}, [input]) }

// Does these things on the picture in one frame, which then lasts this long.
pub fn work(edit game: Game, controls: [Control], tool: Tool = :hand, seconds: F64 = 0.0) {
  game.advance(seconds, Choices { tool }, controls.map(control => Input.control(control)))
}

pub fn click(edit game: Game, place: Vec2, tool: Tool = :hand) {
  work(edit game, [:press(game.controls.viewport.pixel_of(place)), :lift(true)], tool: tool)
}

pub fn dab(edit game: Game, column: Int, row: Int) {
  click(edit game, vec2(F32(column), F32(row)) + 0.5, tool: :cloth)
}

// At the usual speed, a minute takes a twentieth of a second.
pub fn play_to(edit game: Game, minute: Size) {
  while game.house.minute < minute { game.advance(0.05, Choices {}, []) }
}

pub fn play_to_spring(edit game: Game) { play_to(edit game, weather.spring_minute) }

pub fn latest(game: Game) -> Comparison { game.compare(none) else panic("no hour has passed") }

// An hour beside a yardstick that's just the same.
pub fn alike(entry: Entry) -> Comparison {
  Comparison { yardstick: :left_alone, ours: entry, theirs: entry }
}

// A diary of 30 hours, in which every room has 40 ml of dew and 5 kg of coal is burned each hour.
pub fn uneventful(coal_at_end: Size) -> Diary {
  Diary {
    entries: List.filled_by(30, i => Entry {
      minute: (i + 15) * 60,
      coal: coal_at_end + (29 - i) * 5000,
      dew: List.filled(Room.all.size, 40),
      mildew: List.filled(Room.all.size, 0),
      squares: List.filled(grid.cell_count, u8(0)),
      has_mildew: false,
      is_anyone_cold: false,
    }),
  }
}

// The same, with these figures in its last six hours.
pub fn with_dew(figures: [(Room, Int)]) -> Diary {
  var diary = uneventful(2_000_000)
  for edit entry in diary.entries[24..] {
    for (room, dew) in figures { entry.dew[Int(room)] = dew }
  }

  diary
}

// An hour with these figures, beside a yardstick in which every room has 40 ml.
pub fn hour_with(figures: [(Room, Int)]) -> Comparison {
  Comparison { ..alike(with_dew([]).entries[29]), ours: with_dew(figures).entries[29] }
}

// The steps that take the marker to a square, going across first.
pub fn steps_to(game: Game, column: Int, row: Int) -> List<Control> {
  from = game.controls.marker.square
  (across, down) = (column - grid.column_of(from), row - grid.row_of(from))
  List.filled(across.abs(), Control.step_marker(if across < 0 { :left } else { :right }))
    + List.filled(down.abs(), Control.step_marker(if down < 0 { :up } else { :down }))
}
