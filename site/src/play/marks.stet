// The marks under a room's chart, which say what the player did there from one hour to the next.
import ../house/fittings { Fittings }
import ../house/house { House }
import ../house/plan { Opening, Room }
import ./rounding { milliliters }

// One way in which a room was different at `minute` from an hour before, or what was wiped up there
// in between.
pub data Mark { minute: Size, room: Room, text: Text }

// A winter's marks. `last_hour` has the house's `fittings` and `wiped`, as they were then.
pub type Marks { pub readonly all: List<Mark> = [], last_hour: (Fittings, List<Size>)? = none }

pub fn Marks.new() -> Marks { Marks {} }

// Call this on each hour. A winter's first has nothing to be compared with.
pub fn Marks.add_hour(edit self, house: House) {
  (fittings, wiped) = replace(edit @last_hour, (house.fittings, house.wiped)) else return
  for room in Room.all {
    texts = alterations(room, fittings, house.fittings) + wiping(room, wiped, house.wiped)
    for text in texts { @all.push(Mark { minute: house.minute, room, text }) }
  }
}

fn wiping(room: Room, before: [Size], now: [Size]) -> List<Text> {
  claim result.is_empty() == (now[Int(room)] == before[Int(room)])

  water = now[Int(room)] - before[Int(room)]
  if water == 0 { [] } else { ["{milliliters(water)} ml of dew was wiped up."] }
}

// Returns a sentence for each way in which the player has left a room different. It goes by the
// fittings alone, so a door that opens for a resident doesn't count.
fn alterations(room: Room, before: Fittings, now: Fittings) -> List<Text> {
  claim result.is_empty()
    == (has_same_stove(room, before, now)
      and has_same_openings(room, before, now)
      and has_same_quilts(room, before, now)
      and has_same_wardrobes(room, before, now))

  of_stove(room, before, now)
    + of_openings(room, before, now)
    + of_quilts(room, before, now)
    + of_wardrobes(room, before, now)
}

spec fn has_same_stove(room: Room, before: Fittings, now: Fittings) -> Bool {
  if now.find_stove(room) is some(i) { now.stoves[i].setting == before.stoves[i].setting }
}

spec fn has_same_openings(room: Room, before: Fittings, now: Fittings) -> Bool {
  every i, opening in plan.openings {
    now.open[i] == before.open[i] or (opening.room != room and opening.far_side() != room)
  }
}

spec fn has_same_quilts(room: Room, before: Fittings, now: Fittings) -> Bool {
  every cell in room.cells() { now.quilts.hung[cell] == before.quilts.hung[cell] }
}

spec fn has_same_wardrobes(room: Room, before: Fittings, now: Fittings) -> Bool {
  every i, place in now.wardrobes {
    place == before.wardrobes[i]
      or not (place.overlaps(room.area) or before.wardrobes[i].overlaps(room.area))
  }
}

fn of_stove(room: Room, before: Fittings, now: Fittings) -> List<Text> {
  stove = now.find_stove(room) else return []
  (was, setting) = (before.stoves[stove].setting, now.stoves[stove].setting)
  if setting == was { [] } else { ["The stove was turned from {was.name} to {setting.name}."] }
}

fn of_openings(room: Room, before: Fittings, now: Fittings) -> List<Text> {
  claim result.is_empty() == has_same_openings(room, before, now)

  var said = List<Text>()
  for i, opening in plan.openings {
    if now.open[i] != before.open[i] and (opening.room == room or opening.far_side() == room) {
      said.push("The {name_of(opening)} was {if now.open[i] { "opened" } else { "shut" }}.")
    }
  }

  said
}

fn name_of(opening: Opening) -> Text {
  far_side = opening.far_side() else return opening.kind.name
  "{opening.kind.name} between the {opening.room.phrase()} and the {far_side.phrase()}"
}

fn of_quilts(room: Room, before: Fittings, now: Fittings) -> List<Text> {
  claim result.is_empty() == has_same_quilts(room, before, now)

  hung = room.cells().count(cell => now.quilts.hung[cell] and not before.quilts.hung[cell])
  taken_down = room.cells().count(cell => before.quilts.hung[cell] and not now.quilts.hung[cell])
  squares_that_were(hung, "hung") + squares_that_were(taken_down, "taken down")
}

fn squares_that_were(count: Int, done: Str) -> List<Text> {
  if count == 0 { return [] }
  ["{count.with_noun("square of quilt was", "squares of quilt were")} {done}."]
}

fn of_wardrobes(room: Room, before: Fittings, now: Fittings) -> List<Text> {
  claim result.is_empty() == has_same_wardrobes(room, before, now)

  var said = List<Text>()
  for i, place in now.wardrobes {
    if place == before.wardrobes[i] { continue }
    match (before.wardrobes[i].overlaps(room.area), place.overlaps(room.area)) {
      (true, true) => said.push("A wardrobe was moved.")
      (true, false) => said.push("A wardrobe was taken out.")
      (false, true) => said.push("A wardrobe was brought in.")
      (false, false) => {}
    }
  }

  said
}
