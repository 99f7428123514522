// Gathers the things that are drawn as cut paper into the layers of the scene.
import shading { saturate }
import ../house/house { House }
import ../house/plan { Kind }
import ../house/residents { Resident }
import ../house/weather
import ../play/game { Game }
import ./fixtures
import ./furniture
import ./motion { Motion }
import ./people
import ./quilts
import ./rooms
import ./sketch { Sketch }
import ./trimmings

// What's flat against the wall, and so gets damp with it.
pub fn hangings(house: House) -> Sketch {
  var sketch = Sketch {}
  quilts.add_quilts(edit sketch, house.fittings.quilts)
  rooms.add_window_frames(edit sketch)
  sketch
}

// The wardrobe under the hand turns to glass, to show what's growing behind it. They all do while
// the player is quilting.
pub fn wardrobes(game: Game) -> Sketch {
  var sketch = Sketch {}
  hand = game.controls.leading_hand()
  pointed_at = hand.target(game.house.fittings)
  for i, center in game.motion.wardrobes {
    is_looked_into = pointed_at == :wardrobe(i) and hand.held is none
    sketch.alpha = if is_looked_into or hand.tool is :quilt | :take_down { 0.12 } else { 1 }
    fixtures.add_wardrobe(edit sketch, center, i)
  }

  sketch
}

pub fn contents(house: House, motion: Motion) -> Sketch {
  var sketch = Sketch {}
  for room in plan.living_rooms {
    furniture.add_bulb(edit sketch, room, motion.lamps[Int(room)])
  }

  sketch.extend(furniture.behind)
  add_stoves(edit sketch, house, motion)
  add_openings(edit sketch, motion, :door)
  add_people(edit sketch, house.residents.filter(is_tucked_in), motion)
  sketch.extend(furniture.in_front)
  add_people(edit sketch, house.residents.filter(resident => not is_tucked_in(resident)), motion)
  sketch
}

// Those who are in bed, in the bath or at the kitchen table go behind it.
fn is_tucked_in(resident: Resident) -> Bool {
  errand = resident.errand
  resident.has_arrived() and (errand.activity is :sleep | :bathe or errand.room == :kitchen)
}

// The contents of the rooms as they're seen through a lens.
pub fn outlines(house: House, motion: Motion) -> Sketch {
  var sketch = Sketch { outlines_only: true, alpha: 0.4 }
  quilts.add_quilts(edit sketch, house.fittings.quilts)
  for window in plan.windows { add_area(edit sketch, window) }
  for i, center in motion.wardrobes { fixtures.add_wardrobe(edit sketch, center, i) }
  sketch.extend(furniture.in_front)
  (sketch.outlines_only, sketch.alpha) = (false, 1)
  add_stoves(edit sketch, house, motion)
  add_openings(edit sketch, motion, :door)
  add_people(edit sketch, house.residents, motion)
  sketch
}

fn add_area(edit sketch: Sketch, area: plan.Area) {
  half = area.size() / 2
  sketch.move_to(area.center())
  sketch.box(-half.x, -half.y, half.x, half.y, 0xffffff)
}

pub fn structure(motion: Motion) -> Sketch {
  var sketch = Sketch {}
  sketch.extend(rooms.timbers)
  add_openings(edit sketch, motion, :trapdoor)
  add_openings(edit sketch, motion, :grate)
  sketch
}

pub fn exterior(house: House, motion: Motion) -> Sketch {
  var sketch = Sketch {}
  fixtures.add_coal(edit sketch, house.coal)
  add_openings(edit sketch, motion, :vent)
  sketch.extend(trimmings.in_front)
  add_plumes(edit sketch, house, motion)
  trimmings.add_bow(edit sketch, F32(motion.seconds))
  burning = house.fittings.stoves.sum(stove => stove.burning)
  trimmings.add_smoke(edit sketch, F32(motion.seconds), burning)
  sketch
}

// A plume is as thick as the air behind its vent is damper than the air outside.
fn add_plumes(edit sketch: Sketch, house: House, motion: Motion) {
  for i, vent in plan.openings {
    if vent.kind != :vent or not house.fittings.open[i] { continue }
    excess = F64(house.moisture.vapor[vent.area.cells()[0]]) - weather.at(house.minute).vapor
    fixtures.add_plume(edit sketch, vent, saturate(F32(excess) / 1_500_000), F32(motion.seconds))
  }
}

fn add_stoves(edit sketch: Sketch, house: House, motion: Motion) {
  for stove in house.fittings.stoves { fixtures.add_stove(edit sketch, stove, F32(motion.seconds)) }
}

fn add_people(edit sketch: Sketch, residents: [Resident], motion: Motion) {
  for resident in residents {
    people.add_resident(edit sketch, resident, motion.progress, F32(motion.seconds))
  }
}

fn add_openings(edit sketch: Sketch, motion: Motion, kind: Kind) {
  for i, opening in plan.openings {
    if opening.kind == kind { fixtures.add_opening(edit sketch, opening, motion.swings[i]) }
  }
}
