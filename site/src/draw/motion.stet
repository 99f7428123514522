// The things that move only for show, and that the house knows nothing about.
import shading { Vec2, mix }
import ../house/fittings { Fittings }
import ../house/house { House }
import ../house/plan { Room }
import ./motes { Motes }

// `swings` says how far each of the plan's openings has opened, and `lamps` how bright each room's
// lamp is. `wardrobes` has their centers, which glide to where they've been put. `seconds` is how
// long the viewer has been watching, and `progress` is how much of the house's next minute has
// passed.
pub type Motion {
  pub motes: Motes,
  pub readonly swings: List<F32>,
  pub readonly lamps: List<F32>,
  pub readonly wardrobes: List<Vec2>,
  pub readonly seconds: F64 = 0.0,
  pub progress: F32 = 0,
}

pub fn Motion.new() -> Motion {
  Motion {
    motes: Motes(),
    wardrobes: Fittings().wardrobes.map(area => area.center()),
    swings: List.filled(plan.openings.size, 0),
    lamps: List.filled(Room.all.size, 0),
  }
}

pub fn Motion.advance(edit self, house: House, seconds: F64) {
  @seconds += seconds
  easing = F32(min(seconds * 10.0, 1.0))
  for i in 0..@swings.size {
    @swings[i] = mix(@swings[i], if house.is_open(i) { 1 } else { 0 }, easing)
  }

  for i, area in house.fittings.wardrobes {
    @wardrobes[i] = @wardrobes[i].mix(area.center(), easing)
  }

  for room in Room.all {
    @lamps[Int(room)] =
      mix(@lamps[Int(room)], if is_anyone_up(house, room) { 1 } else { 0 }, easing)
  }
}

fn is_anyone_up(house: House, room: Room) -> Bool {
  house.residents.any(resident => not resident.is_doing(:sleep) and resident.room() == room)
}
