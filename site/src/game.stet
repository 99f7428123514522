// A game in progress, which runs the house by the viewer's clock.
import ./draw/motion { Motion }
import ./house/house { House }

// At the usual speed, a day takes 72 seconds.
const minutes_per_second = 20.0

// The house runs this long unseen, so that the first picture has steam and dew in it.
const head_start_minutes = 230

// `unspent` is the part of the next minute that has passed.
pub type Game {
  pub readonly house: House,
  pub readonly motion: Motion,
  pub readonly unspent: F64 = 0.0,
}

pub fn Game.new() -> Game {
  var game = Game { house: House(), motion: Motion() }
  for _ in 0..head_start_minutes { game.step() }
  game.motion.advance(game.house, 1.0)
  game
}

pub fn Game.advance(edit self, seconds: F64) {
  @motion.advance(@house, seconds)
  @unspent += seconds * minutes_per_second
  while @unspent >= 1.0 {
    @step()
    @unspent -= 1.0
  }

  @motion.progress = F32(@unspent)
}

fn Game.step(edit self) {
  @house.step()
  @motion.motes.step(@house)
}
