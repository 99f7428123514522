// Motes let the eye follow the moisture. Each stands for a few grams from one source. It rides the
// real air, and meets a wet wall or a vent about as often as that water would. They're for show,
// and have no part in the accounts.
import shading { Rgb, Vec2, rgb, smoothstep, vec2, white }
import ../house/house { House, leak, through_vent }
import ../house/plan
import ../house/residents { Steam }
import ../rules/grid { Cell }
import ../rules/moisture { Source }
import ../rules/saturation
import ./fixtures
import ./sketch { Shape, Sketch }

const micrograms_per_mote: F32 = 3_200_000

// A mote that has stopped floating takes this many minutes to fade.
const fading_minutes: F32 = 30

pub type State = floating | settled | seeping | outdoors

// `age` counts the minutes in this state. `eddy` is a slowly changing wander of its own.
pub data Mote {
  source: Source,
  at: Vec2,
  was_at: Vec2,
  eddy: Vec2 = Vec2.zero(),
  state: State = :floating,
  age: F32 = 0,
}

type Dice { rolls: u32 = 0 }

fn Dice.roll(edit self) -> F32 {
  @rolls = @rolls +% 1
  shading.random(@rolls)
}

pub type Motes { pub readonly all: List<Mote> = [], dice: Dice = Dice {} }

pub fn Motes.new() -> Motes { Motes {} }

// Call this after each of the house's minutes.
pub fn Motes.step(edit self, house: House) {
  for edit mote in @all {
    (mote.was_at, mote.age) = (mote.at, mote.age + 1)
    kick = vec2(@dice.roll(), @dice.roll()) - 0.5
    mote.eddy = mote.eddy * 0.92 + kick * 0.09
    match mote.state {
      :floating => mote.float(house, F64(@dice.roll()))
      :outdoors => mote.at += mote.eddy + vec2(0, -0.1)
      :settled | :seeping => {}
    }
  }

  @all.retain(mote => mote.state == :floating or mote.age < fading_minutes)
  for resident in house.residents {
    if resident.steam is some(steam) { @give_off(steam) }
  }
}

fn Motes.give_off(edit self, steam: Steam) {
  if @dice.roll() * micrograms_per_mote >= F32(steam.amount) { return }
  @all.push(Mote { source: steam.source, at: steam.at, was_at: steam.at, eddy: vec2(0, -0.2) })
}

// `luck` is a random number from 0.0 to 1.0.
fn Mote.float(edit self, house: House, luck: F64) {
  next = @at + house.air.velocity(@at) + @eddy
  if plan.cell_under(next) is some(cell) and house.air.is_open(cell) {
    @at = next
  } else {
    @eddy = -@eddy
  }

  cell = plan.cell_under(@at) else return
  if luck < through_vent and open_vent_at(house, cell) is some(vent) {
    (@state, @age, @eddy) = (:outdoors, 0, vent.outward * 0.4)
    (@at, @was_at) = (fixtures.outlet(vent), fixtures.outlet(vent))
  } else if luck < 1.0 / moisture.slowness and is_condensing(house, cell) {
    (@state, @age) = (:settled, 0)
  } else if luck > 1.0 - leak {
    (@state, @age) = (:seeping, 0)
  }
}

fn open_vent_at(house: House, cell: Cell) -> plan.Opening? {
  for i, opening in plan.openings {
    if opening.kind == :vent and house.fittings.open[i] and opening.area.has(cell) {
      return opening
    }
  }

  none
}

fn is_condensing(house: House, cell: Cell) -> Bool {
  house.moisture.dew[cell] > 0
    and house.moisture.vapor[cell] > saturation.capacity(house.surface(cell))
}

// The page's key to the sources has the same colors.
table color_of(source: Source) -> Rgb {
  :kettles  => rgb(1, 0.36, 0.02)
  :baths    => rgb(0.02, 0.55, 0.95)
  :sleepers => rgb(0.72, 0.25, 0.95)
  :weather  => rgb(0.5, 0.5, 0.5)
}

// `progress` is how much of the next minute has passed. Against bright walls, motes are drawn
// darker.
pub fn Motes.sketch(self, progress: F32, brightness: F32) -> Sketch {
  var sketch = Sketch {}
  for mote in @all {
    mote.add_to(edit sketch, progress, color_of(mote.source) * brightness)
  }

  sketch
}

fn Mote.add_to(self, edit sketch: Sketch, progress: F32, color: Rgb) {
  (at, age) = (@was_at.mix(@at, progress), @age + progress)
  freshness = smoothstep(fading_minutes, 0, age)

  // Steam billows as it's given off, and again when it meets the cold outdoors.
  if freshness > 0 and @state is :floating | :outdoors {
    thickness: F32 = if @source == :sleepers and @state == :floating { 0.16 } else { 0.55 }
    sketch.puff(at, 0.5 + age * 0.07, white.mix(color, 0.1) * 1.2, freshness * thickness)
  }

  // A mote is drawn out along its path, and spreads as it soaks into a wall.
  radius = 0.17 + (if @state == :settled { age * 0.012 } else { 0 })
  tail = (@at - @was_at) * 1.8
  sketch.add(Shape {
    center: at - tail,
    half: vec2(radius + tail.length(), radius),
    axis: tail.normalize() else vec2(1, 0),
    color,
    rounding: radius,
    finish: :comet,
    alpha: (if @state == :floating { smoothstep(0, 12, age) } else { freshness }),
  })
}
