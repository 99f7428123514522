// Says what's under the hand: a thing to work on, a resident, or the state of the wall.
import shading { Vec2 }
import ../house/house { House }
import ../house/plan { Area, Opening }
import ../house/residents { Resident }
import ../house/routines { Activity }
import ../house/stoves { Stove }
import ../rules/grid { Cell }
import ../rules/mildew { spell_needed }
import ../rules/moisture { keeps_dew_rule, sodden }
import ../rules/saturation { Tenths }
import ./comparison { Comparison }
import ./hand { Hand, Target }

pub type Cursor = plain | pointer | grab | crosshair

pub data Note { title: Text, lines: List<Text>, cursor: Cursor }

// `mapped` is the hour that the Change lens shows.
pub fn note_for(house: House, hand: Hand, mapped: Comparison? = none) -> Note? {
  if hand.target(house.fittings) is some(target) {
    return describe_target(house, target, hand.at, mapped)
  }

  at = try hand.at
  if hand.tool == :hand
      and house.residents.first_where(resident => is_over(resident, at)) is some(resident) {
    return describe_resident(resident)
  }

  cell = try plan.cell_under(at)
  room = try plan.room_at(cell)
  Note {
    title: room.title,
    lines: describe_wall(house, cell) + describe_change(mapped, cell),
    cursor: if hand.tool == :hand { :plain } else { :crosshair },
  }
}

fn is_over(resident: Resident, at: Vec2) -> Bool {
  height = if resident.is_doing(:sleep) { 3.6 } else { resident.person.height }
  (at.x - resident.at.x).abs() < 1 and 0 < resident.at.y - at.y < height
}

table doing(activity: Activity) -> Str {
  :sleep   => "Asleep"
  :cook    => "At the kettle"
  :bathe   => "In the bath"
  :launder => "Boiling the washing"
  :rest    => "Passing the time"
  :play    => "Playing"
}

fn describe_resident(resident: Resident) -> Note {
  errand = resident.errand
  var lines: List<Text> = [
    if resident.has_arrived() {
      doing(errand.activity)
    } else {
      "Going to the {errand.room.phrase()}"
    },
  ]
  if resident.steam is some(steam) {
    lines.push("That gives off {steam.amount * 60 / 1_000_000} ml of water an hour.")
  }

  if resident.is_shivering { lines.push("Shivering") }
  Note { title: resident.person.title, lines, cursor: :plain }
}

fn describe_target(house: House, target: Target, at: Vec2?, mapped: Comparison?) -> Note {
  match target {
    :opening(i) => describe_opening(plan.openings[i], house.fittings.open[i])
    :stove(i) => describe_stove(house.fittings.stoves[i])
    :wardrobe(i) => describe_wardrobe(house, house.fittings.wardrobes[i], at, mapped)
  }
}

// The hand can be off a wardrobe that it's carrying, so this reads the nearest wall that's behind
// it.
fn describe_wardrobe(house: House, area: Area, at: Vec2?, mapped: Comparison?) -> Note {
  spot = at else area.center()
  cell = grid.cell_at(
    spot.x.to_int_clamped(area.left, area.right - 1),
    spot.y.to_int_clamped(area.top, area.bottom - 1),
  )

  about: List<Text> = [
    "It keeps the warmth off the wall, but not the vapor.",
    "Drag it to any room.",
  ]
  Note {
    title: "Wardrobe",
    lines: about + describe_wall(house, cell) + describe_change(mapped, cell),
    cursor: :grab,
  }
}

fn describe_opening(opening: Opening, is_open: Bool) -> Note {
  purpose = match opening.kind {
    :door | :trapdoor => "It shares warmth and vapor with the next room."
    :grate => "It shares warmth and vapor with the room above."
    :vent => "It swaps damp air for dry, and warm for cold."
  }

  (state, action) = if is_open { ("open", "shut") } else { ("shut", "open") }
  Note {
    title: "{opening.room.title}: {opening.kind.name} {state}",
    lines: [purpose, "Click to {action} it."],
    cursor: :pointer,
  }
}

fn describe_stove(stove: Stove) -> Note {
  action = match stove.setting.next() {
    :out => "put it out"
    :low => "light it"
    :high => "turn it up"
  }

  burning = "It's burning {(F64(stove.burning) * 0.06).to_fixed(1)} kg an hour."
  Note {
    title: "{stove.room.title}: stove {stove.setting.name}",
    lines: [burning, "Click to {action}."],
    cursor: :pointer,
  }
}

fn describe_wall(house: House, cell: Cell) -> List<Text> {
  surface = if plan.is_glass(cell) { "Glass" } else { "Wall" }
  dew_point = saturation.dew_point(house.moisture.vapor[cell])
  var lines: List<Text> = [
    "{surface} {degrees(house.surface(cell))}, dew point {degrees(dew_point)}",
    describe_damp(house, cell),
  ]

  percent = house.mildew[cell].percent()
  if percent > 0 { lines.push("Mildew {percent}%") }
  lines
}

fn describe_change(mapped: Comparison?, cell: Cell) -> List<Text> {
  hour = mapped else return []
  ["Mildew at {hour.name()}: {hour.square(cell).against(hour.yardstick, "%")}"]
}

table Damp | title: Str {
  dry      | "Dry"
  forming  | "Dew is forming"
  sodden   | "Sodden"
  drying   | "Drying"
}

fn damp_of(dew: Size, vapor: Size, surface: Tenths) -> Damp {
  require dew <= sodden
  claim (result == :dry) == (dew == 0)
  claim if result == :sodden { dew == sodden }
  claim if result == :forming { dew < sodden }

  // It never contradicts what the wall has just done.
  claim every before: Size {
    if keeps_dew_rule(before, dew, vapor, surface) {
      (dew <= before or result is :forming | :sodden)
        and (dew >= before or result is :drying | :dry)
    }
  }

  if dew == 0 { return :dry }
  if vapor <= saturation.capacity(surface) { return :drying }
  if dew == sodden { :sodden } else { :forming }
}

fn describe_damp(house: House, cell: Cell) -> Text {
  damp = damp_of(house.moisture.dew[cell], house.moisture.vapor[cell], house.surface(cell))
  spell = house.mildew[cell].spell
  if damp == :dry or plan.is_glass(cell) { return damp.title }
  if spell == spell_needed {
    return "{damp.title}. Damp for over {spell_needed / 60} hours"
  }

  "{damp.title}. Damp for {spell / 60} of the {spell_needed / 60} hours that mildew needs"
}

fn degrees(temperature: Tenths) -> Text { "{(F64(temperature) / 10.0).to_fixed(1)}°C" }
