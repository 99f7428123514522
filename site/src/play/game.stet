// A game in progress, which runs the house by the viewer's clock and does what the player asks.
import shading { Vec2, vec2 }
import extra/gestures
import ../draw/lenses { Lens }
import ../draw/motes { Motes }
import ../draw/motion { Motion }
import ../house/house { House }
import ../house/plan { Room }
import ../house/weather
import ./comparison { Comparison, Yardstick }
import ./diary { Diary, Entry }
import ./hand { Hand, Tool }
import ./marker { Direction, Marker }
import ./marks { Marks }
import ./news { News, Newsdesk }
import ./verdict { Verdict }
import ./viewport { Viewport }
import ./yardsticks { Winter, Yardsticks }

// The house runs this long unseen, so that the first picture has steam and dew in it.
const head_start_minutes = 230

// At the usual speed, a day takes 72 seconds.
pub table Speed | title: Str | minutes_per_second: F64 {
  paused        | "Pause"    | 0.0
  usual         | "Play"     | 20.0
  fast          | "Hurry"    | 120.0
}

// What the player has chosen in the toolbox. `picked_out` is the room whose row is under the
// pointer, and `charted` is the one whose chart is open. `picked_hour` is in minutes.
pub data Choices {
  tool: Tool = :hand,
  speed: Speed = :usual,
  lens: Lens = :house,
  picked_out: Room? = none,
  charted: Room? = none,
  picked_hour: Size? = none,
}

// Something that the player did. Places are in the canvas's pixels. A drag is a gesture by one
// pointer. A finger that has tapped goes by `linger`, which leaves the hand at that place.
pub type Input =
  | press(Vec2)
  | move(Vec2)
  | lift(is_tap: Bool)
  | leave
  | linger
  | gesture(gestures.Motion)
  | show_marker
  | hide_marker
  | step_marker(Direction)
  | press_marker
  | empty_marker
  | turn_stove(Room)
  | toggle_vent(Room)
  | choose_yardstick(Yardstick)
  | next_winter

// A press may yet turn out to be a pinch, and a small move may be a slip during a tap.
spec fn Input.only_looks(self, marker: Marker) -> Bool {
  match self {
    :press(_) | :move(_) | :leave | :linger | :show_marker | :hide_marker | :empty_marker => true
    :choose_yardstick(_) => true
    :step_marker(_) => marker.hand.held is none
    :lift(is_tap) => not is_tap
    :gesture(gesture) => gesture.pointer_count != 1
    :press_marker | :turn_stove(_) | :toggle_vent(_) | :next_winter => false
  }
}

// `hand` is the pointer's, and `pointer` is in the canvas's pixels. `unspent` is the part of the
// next minute that has passed. The house stops once there's a `verdict`.
pub type Game {
  pub readonly house: House,
  pub readonly motion: Motion,
  pub readonly hand: Hand,
  pub readonly marker: Marker = Marker(),
  pub readonly diary: Diary = Diary {},
  pub readonly marks: Marks = Marks(),
  pub readonly newsdesk: Newsdesk = Newsdesk(),
  pub readonly verdict: Verdict? = none,
  pub readonly yardsticks: Yardsticks = Yardsticks(),
  pub viewport: Viewport,
  pointer: Vec2? = none,
  marker_moved_last: Bool = false,
  unspent: F64 = 0.0,
}
  // There's a verdict just when it's spring, and the clock never runs past that.
  claim @house.minute <= weather.spring_minute
  claim (@verdict is not none) == (@house.minute == weather.spring_minute)

  // Until then, nothing that the player does brings more coal, cleaner walls or fresh accounts.
  claim every method {
    old @verdict is not none or @house.carries_on_from(old @house)
  }

  // Nor does anything alter Last winter, and nothing ever alters an hour of Left alone.
  claim every method {
    (old @verdict is not none or @yardsticks.last_winter == old @yardsticks.last_winter)
      and @yardsticks.left_alone.carries_on_from(old @yardsticks.left_alone)
  }

pub fn Game.new() -> Game {
  var game = Game {
    house: House(),
    motion: Motion(),
    hand: Hand(),
    viewport: Viewport { size: vec2(1, 1) },
  }

  game.get_ahead()
  game
}

fn Game.get_ahead(edit self) {
  for _ in 0..head_start_minutes { @step() }
  @motion.advance(@house, 1.0)
}

// The house starts clean, with a new heap of coal and with the fittings as they were left.
fn Game.begin_next_winter(edit self) {
  // The new winter starts on the one that has just finished.
  claim if old @verdict is not none {
    @yardsticks.chosen == :last_winter
      and @yardsticks.last_winter is some(winter)
      and winter.hours == old @diary.entries
      and winter.verdict == old @verdict
  }

  verdict = @verdict.take() else return
  @yardsticks.begin_winter_after(Winter { hours: @diary.entries, verdict })
  (@house, @motion.motes) = (House(@house.fittings), Motes())
  (@diary, @marks, @newsdesk) = (Diary {}, Marks(), Newsdesk())
  @get_ahead()
}

pub fn Game.advance(edit self, seconds: F64, choices: Choices, inputs: [Input]) {
  @hand.tool = choices.tool
  @marker.choose(choices.tool)
  @aim()
  for input in inputs {
    invariant old @verdict is not none or (@verdict is none and @house.carries_on_from(old @house))

    @obey(input)
    @aim()
  }

  @unspent += seconds * choices.speed.minutes_per_second
  while @unspent >= 1.0 {
    @step()
    @unspent -= 1.0
  }

  @motion.advance(@house, seconds)
  @motion.progress = if @verdict is none { F32(@unspent) } else { 1 }
}

// Sets the two winters side by side at the latest hour, or at the latest that had come by `minute`.
pub fn Game.compare(self, minute: Size?) -> Comparison? {
  claim if result is some(hour) {
    @diary.entries.has(hour.ours)
      and hour.yardstick == @yardsticks.chosen
      and @yardsticks.has_recorded(hour)
  }

  claim if minute is none { result?.ours == @diary.entries.last() }

  @yardsticks.beside(
    try @diary.entries.last_where(entry => entry.minute <= (minute else entry.minute))
  )
}

// The hour that the Change lens maps, if that's the lens.
pub fn Game.mapped_hour(self, choices: Choices) -> Comparison? {
  if choices.lens == :change { @compare(choices.picked_hour) } else { none }
}

// This winter's verdict and the chosen yardstick's, and the hour at which both were given.
pub data Outcome { ours: Verdict, theirs: Verdict, last_hour: Comparison }

pub fn Game.outcome(self) -> Outcome? {
  Outcome {
    ours: try @verdict,
    theirs: try @yardsticks.winter().verdict,
    last_hour: try @compare(none),
  }
}

// The hand that has the note, which is the marker's or the pointer's.
pub fn Game.leading_hand(self) -> read Hand {
  if @marker_moved_last { @marker.hand } else { @hand }
}

// The picture can move under a marker or a pointer that's still, as it does in a zoom or a resize.
fn Game.aim(edit self) {
  if @marker_moved_last { @viewport.reveal(@marker.place()) }
  if @pointer is some(pixel) { @hand.at = @viewport.place_under(pixel) }
}

fn Game.obey(edit self, input: Input) {
  // Unless it begins a new winter, an input changes nothing in the house but its fittings and what
  // the cloth wipes.
  claim (input is :next_winter and old @verdict is not none)
    or (@house.is_same_minute_of(old @house) and @verdict == old @verdict)

  // With any other tool, or in spring, that leaves just the fittings.
  claim if (old @hand.tool != :cloth and old @marker.hand.tool != :cloth)
      or old @verdict is not none {
    input is :next_winter or @house.is_refitting_of(old @house)
  }

  // So it does whenever the cloth has taken nothing.
  claim if @house.cloth == old @house.cloth {
    input is :next_winter or @house.is_refitting_of(old @house)
  }

  // Nor does it change this winter's record, even in spring.
  claim (input is :next_winter and old @verdict is not none)
    or (identical(@diary, old @diary)
      and identical(@marks, old @marks)
      and identical(@newsdesk, old @newsdesk))

  // Pointing, zooming, pinching, moving an empty-handed marker and choosing a yardstick change
  // nothing in the house at all.
  claim if input.only_looks(old @marker) { identical(@house, old @house) }

  match input {
    :press(pixel) => {
      (@pointer, @marker_moved_last) = (pixel, false)
      @hand.press(@house.fittings, @viewport.place_under(pixel))
    }
    :move(pixel) => if @pointer != pixel {
      (@pointer, @marker_moved_last) = (pixel, false)
      @hand.move(@viewport.place_under(pixel))
    }
    :lift(is_tap) => if is_tap { @hand.tap(edit @house) } else { @hand.let_go() }
    :choose_yardstick(yardstick) => @yardsticks.choose(yardstick)
    :next_winter => @begin_next_winter()
    :leave => if @pointer is not none { (@pointer, @hand.at) = (none, none) }
    :linger => @pointer = none
    :gesture(gesture) => {
      // A second finger means a pinch, whatever the first was doing.
      if gesture.pointer_count > 1 { @hand.let_go() }
      if not @hand.is_working() {
        @viewport.follow(gesture)
      } else if gesture.pointer_count == 1 {
        to = @viewport.place_under(vec2(F32(gesture.x), F32(gesture.y)))
        @hand.drag(edit @house, to)
      }
    }
    :show_marker => {
      @marker.show()
      @marker_moved_last = true
    }
    :hide_marker => {
      @marker.hide()
      @marker_moved_last = false
    }
    :step_marker(direction) => {
      @marker.step(edit @house, direction)
      @marker_moved_last = true
    }
    :press_marker => {
      @marker.press(edit @house)
      @marker_moved_last = true
    }
    :empty_marker => @marker.let_go()
    :turn_stove(room) => if @house.fittings.find_stove(room) is some(stove) {
      @house.fittings.turn_stove(stove)
    }
    :toggle_vent(room) => if plan.find_opening(room, :vent) is some(vent) {
      @house.fittings.toggle(vent)
    }
  }
}

fn Game.step(edit self) {
  claim if old @verdict is none {
    @house.minute == old @house.minute + 1
  } else {
    identical(self, old self)
  }

  if @verdict is not none { return }
  @house.step()
  @yardsticks.step()
  @motion.motes.step(@house)
  if @house.minute % 60 == 0 { @record_hour() }
  if @house.minute == weather.spring_minute { @verdict = Verdict(@house) }
}

fn Game.record_hour(edit self) {
  entry = Entry(@house)
  @newsdesk.add_hour(@yardsticks.beside(entry), @house.fittings)
  @marks.add_hour(@house)
  @diary.entries.push(entry)
}

pub fn Game.take_news(edit self) -> List<News> { @newsdesk.take_news() }
