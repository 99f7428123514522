// Steps that tests of whole games share.
import shading { Vec2, vec2 }
import ../house/weather
import ./comparison { Comparison }
import ./diary { Entry }
import ./game { Choices, Game, Input }
import ./hand { Tool }

pub const washhouse_grate = vec2(8, 48.5)

// The minute at which an hour of a day begins.
pub fn hour(day: Int, of_day: Int) -> Size { ((day - 1) * 24 + of_day) * 60 }

pub fn send(edit game: Game, input: Input) { game.advance(0.0, Choices {}, [input]) }

pub fn click(edit game: Game, place: Vec2, tool: Tool = :hand) {
  game.advance(0.0, Choices { tool }, [:press(game.viewport.pixel_of(place)), :lift(true)])
}

pub fn dab(edit game: Game, column: Int, row: Int) {
  click(edit game, vec2(F32(column), F32(row)) + 0.5, tool: :cloth)
}

// At the usual speed, a minute takes a twentieth of a second.
pub fn play_to(edit game: Game, minute: Size) {
  while game.house.minute < minute { game.advance(0.05, Choices {}, []) }
}

pub fn play_to_spring(edit game: Game) { play_to(edit game, weather.spring_minute) }

pub fn latest(game: Game) -> Comparison { game.compare(none) else panic("no hour has passed") }

// An hour beside a yardstick that's just the same.
pub fn alike(entry: Entry) -> Comparison {
  Comparison { yardstick: :left_alone, ours: entry, theirs: entry }
}
