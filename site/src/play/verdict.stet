// How a winter turned out.
import ../house/house { House }
import ../house/plan { Room }
import ./rounding { kilograms, mildew_percent }

// `mildew` and `worst_mildew` are percentages, for the whole house and for its worst room.
pub data Verdict {
  mildew: Int,
  worst_room: Room,
  worst_mildew: Int,
  shivering_hours: Int,
  coal_kilograms: Int,
}

pub fn Verdict.new(house: House) -> Verdict {
  claim every room in Room.all { mildew_percent(house, room.cells()) <= result.worst_mildew }
  claim result.worst_mildew == mildew_percent(house, result.worst_room.cells())
  claim 0 <= house.shivering_minutes - result.shivering_hours * 60 < 60

  worst_room =
    Room.all.max_by(room => mildew_percent(house, room.cells())) else panic("there are rooms")
  Verdict {
    mildew: mildew_percent(house, plan.room_cells),
    worst_room,
    worst_mildew: mildew_percent(house, worst_room.cells()),
    shivering_hours: house.shivering_minutes / 60,
    coal_kilograms: kilograms(house.coal.left),
  }
}

pub fn Verdict.headline(self) -> Str {
  claim (result is "Dry, but bitterly cold" | "Cold and clammy") == (@shivering_hours > 24)
  claim (result == "Snug as an old boot") == (@shivering_hours <= 24 and 0 <= @mildew <= 10)

  headline_for(@shivering_hours > 24, @mildew)
}

table headline_for(was_cold: Bool, mildew: Int) -> Str {
  true  | 0..=10  => "Dry, but bitterly cold"
  true  | _       => "Cold and clammy"
  false | 0..=10  => "Snug as an old boot"
  false | 11..=16 => "A little musty"
  false | _       => "Warm, but black with mildew"
}
