// Steps that tests share, to work a room's own fittings.
import ./fittings { Fittings }
import ./plan { Kind, Room }

// Its position in the plan's openings.
pub fn opening_of(room: Room, kind: Kind) -> Size {
  plan.find_opening(room, kind) else panic("the {room.phrase()} has no {kind.name}")
}

pub fn toggle(edit fittings: Fittings, room: Room, kind: Kind) {
  fittings.toggle(opening_of(room, kind))
}

pub fn turn_stove(edit fittings: Fittings, room: Room) {
  fittings.turn_stove(fittings.find_stove(room) else panic("the {room.phrase()} has no stove"))
}
