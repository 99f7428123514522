// A game in progress, which runs the house by the viewer's clock and does what the player asks.
import shading { Vec2 }
import ../draw/lenses { Lens }
import ../draw/motes { Motes }
import ../draw/motion { Motion }
import ../house/house { House }
import ../house/plan { Room }
import ../house/weather
import ./comparison { Comparison, Yardstick }
import ./controls { Control, Controls }
import ./diary { Diary, Entry }
import ./hand { Tool }
import ./marker { Marker }
import ./marks { Marks }
import ./news { News, Newsdesk }
import ./verdict { Verdict }
import ./yardsticks { Winter, Yardsticks }

// The house runs this long unseen, so that the first picture has steam and dew in it.
const head_start_minutes = 230

// At the usual speed, a day takes 72 seconds.
pub table Speed | title: Str | minutes_per_second: F64 {
  paused        | "Pause"    | 0.0
  usual         | "Play"     | 20.0
  fast          | "Hurry"    | 120.0
}

// What the player has chosen in the toolbox. `picked_out` is the room whose row is under the
// pointer, and `charted` is the one whose chart is open. `picked_hour` is in minutes.
pub data Choices {
  tool: Tool = :hand,
  speed: Speed = :usual,
  lens: Lens = :house,
  picked_out: Room? = none,
  charted: Room? = none,
  picked_hour: Size? = none,
}

// Something that the player did, on the picture or beside it.
pub type Input =
  | control(Control)
  | turn_stove(Room)
  | toggle_vent(Room)
  | choose_yardstick(Yardstick)
  | next_winter

spec fn Input.only_looks(self, marker: Marker) -> Bool {
  match self {
    :control(control) => control.only_looks(marker)
    :choose_yardstick(_) => true
    :turn_stove(_) | :toggle_vent(_) | :next_winter => false
  }
}

// `unspent` is the part of the next minute that has passed. The house stops once there's a
// `verdict`.
pub type Game {
  pub readonly house: House,
  pub readonly motion: Motion,
  pub readonly controls: Controls = Controls(),
  pub readonly diary: Diary = Diary {},
  pub readonly marks: Marks = Marks(),
  pub readonly newsdesk: Newsdesk = Newsdesk(),
  pub readonly verdict: Verdict? = none,
  pub readonly yardsticks: Yardsticks = Yardsticks(),
  unspent: F64 = 0.0,
}
  // There's a verdict just when it's spring, and the clock never runs past that.
  claim @house.minute <= weather.spring_minute
  claim (@verdict is not none) == (@house.minute == weather.spring_minute)

  // Until then, nothing that the player does brings more coal, cleaner walls or fresh accounts.
  claim every method {
    old @verdict is not none or @house.carries_on_from(old @house)
  }

  // Nor does anything alter Last winter, and nothing ever alters an hour of Left alone.
  claim every method {
    (old @verdict is not none or @yardsticks.last_winter == old @yardsticks.last_winter)
      and @yardsticks.left_alone.carries_on_from(old @yardsticks.left_alone)
  }

pub fn Game.new() -> Game {
  var game = Game { house: House(), motion: Motion() }
  game.get_ahead()
  game
}

fn Game.get_ahead(edit self) {
  for _ in 0..head_start_minutes { @step() }
  @motion.advance(@house, 1.0)
}

// The house starts clean, with a new heap of coal and with the fittings as they were left.
fn Game.begin_next_winter(edit self) {
  // The new winter starts on the one that has just finished.
  claim if old @verdict is not none {
    @yardsticks.chosen == :last_winter
      and @yardsticks.last_winter is some(winter)
      and winter.hours == old @diary.entries
      and winter.verdict == old @verdict
  }

  verdict = @verdict.take() else return
  @yardsticks.begin_winter_after(Winter { hours: @diary.entries, verdict })
  (@house, @motion.motes) = (House(@house.fittings), Motes())
  (@diary, @marks, @newsdesk) = (Diary {}, Marks(), Newsdesk())
  @get_ahead()
}

// `size` is the canvas's, in pixels.
pub fn Game.resize(edit self, size: Vec2) { @controls.viewport.size = size }

pub fn Game.advance(edit self, seconds: F64, choices: Choices, inputs: [Input]) {
  @controls.choose(choices.tool)
  @controls.aim()
  for input in inputs {
    invariant old @verdict is not none or (@verdict is none and @house.carries_on_from(old @house))

    @obey(input)
    @controls.aim()
  }

  @unspent += seconds * choices.speed.minutes_per_second
  while @unspent >= 1.0 {
    @step()
    @unspent -= 1.0
  }

  @motion.advance(@house, seconds)
  @motion.progress = if @verdict is none { F32(@unspent) } else { 1 }
}

// Sets the two winters side by side at the latest hour, or at the latest that had come by `minute`.
pub fn Game.compare(self, minute: Size?) -> Comparison? {
  claim if result is some(hour) {
    @diary.entries.has(hour.ours)
      and hour.yardstick == @yardsticks.chosen
      and @yardsticks.has_recorded(hour)
  }

  claim if minute is none { result?.ours == @diary.entries.last() }

  @yardsticks.beside(
    try @diary.entries.last_where(entry => entry.minute <= (minute else entry.minute))
  )
}

// The hour that the Change lens maps, if that's the lens.
pub fn Game.mapped_hour(self, choices: Choices) -> Comparison? {
  if choices.lens == :change { @compare(choices.picked_hour) } else { none }
}

// This winter's verdict and the chosen yardstick's, and the hour at which both were given.
pub data Outcome { ours: Verdict, theirs: Verdict, last_hour: Comparison }

pub fn Game.outcome(self) -> Outcome? {
  Outcome {
    ours: try @verdict,
    theirs: try @yardsticks.winter().verdict,
    last_hour: try @compare(none),
  }
}

fn Game.obey(edit self, input: Input) {
  // Unless it begins a new winter, an input changes nothing in the house but its fittings and what
  // the cloth wipes.
  claim (input is :next_winter and old @verdict is not none)
    or (@house.is_same_minute_of(old @house) and @verdict == old @verdict)

  // With any other tool, or in spring, that leaves just the fittings.
  claim if (old @controls.hand.tool != :cloth and old @controls.marker.hand.tool != :cloth)
      or old @verdict is not none {
    input is :next_winter or @house.is_refitting_of(old @house)
  }

  // So it does whenever the cloth has taken nothing.
  claim if @house.cloth == old @house.cloth {
    input is :next_winter or @house.is_refitting_of(old @house)
  }

  // Nor does it change this winter's record, even in spring.
  claim (input is :next_winter and old @verdict is not none)
    or (identical(@diary, old @diary)
      and identical(@marks, old @marks)
      and identical(@newsdesk, old @newsdesk))

  // Pointing, zooming, pinching, moving an empty-handed marker and choosing a yardstick change
  // nothing in the house at all.
  claim if input.only_looks(old @controls.marker) { identical(@house, old @house) }

  match input {
    :control(control) => @controls.obey(edit @house, control)
    :turn_stove(room) => if @house.fittings.find_stove(room) is some(stove) {
      @house.fittings.turn_stove(stove)
    }
    :toggle_vent(room) => if plan.find_opening(room, :vent) is some(vent) {
      @house.fittings.toggle(vent)
    }
    :choose_yardstick(yardstick) => @yardsticks.choose(yardstick)
    :next_winter => @begin_next_winter()
  }
}

fn Game.step(edit self) {
  claim if old @verdict is none {
    @house.minute == old @house.minute + 1
  } else {
    identical(self, old self)
  }

  if @verdict is not none { return }
  @house.step()
  @yardsticks.step()
  @motion.motes.step(@house)
  if @house.minute == weather.spring_minute { @verdict = Verdict(@house) }
  if @house.minute % 60 == 0 { @record_hour() }
}

fn Game.record_hour(edit self) {
  entry = Entry(@house)
  @newsdesk.add_hour(@yardsticks.beside(entry), @house.fittings)
  @marks.add_hour(@house)
  @diary.entries.push(entry)
}

pub fn Game.take_news(edit self) -> List<News> { @newsdesk.take_news() }
