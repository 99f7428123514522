// Who lives in the house, and how each of them spends the day.
import shading { Vec2, vec2 }
import ./plan { Room }

pub type Activity = sleep | cook | bathe | launder | rest | play

// From this hour until their next errand, a person does something at one place in a room.
pub data Errand { hour: F64, activity: Activity, room: Room, x: F32 }

// The house is so crowded that every bed has a head at each end.
pub table Bed | room: Room | left: F32 | right: F32 {
  north_cot   | :attic     | 7.2       | 12.2
  south_cot   | :attic     | 28.0      | 33.0
  aglets      | :aglets    | 5.6       | 11.8
  brogues     | :brogues   | 5.6       | 11.8
  nursery     | :nursery   | 28.6      | 33.8
  welts       | :welts     | 5.6       | 11.8
  tackets     | :toe       | 57.6      | 63.8
}

pub const mattress_height: F32 = 1.8

// Where the steam comes from.
pub const kitchen_kettle = vec2(44, 55.5)
pub const parlor_kettle = vec2(27, 22.5)
pub const bathtub = vec2(35.5, 45.5)
pub const copper = vec2(7.5, 55.5)

pub table Person | title: Str       | height: F32 {
  ada            | "Ada Aglet"      | 5.6
  alf            | "Alf Aglet"      | 6.0
  pip            | "Pip Aglet"      | 3.9
  dot            | "Dot Aglet"      | 3.6
  ned            | "Ned Aglet"      | 4.3
  tilly          | "Tilly Aglet"    | 4.1
  bea            | "Bea Brogue"     | 5.5
  bram           | "Bram Brogue"    | 6.1
  kit            | "Kit Brogue"     | 3.5
  wren           | "Wren Brogue"    | 3.8
  winnie         | "Winnie Welt"    | 5.4
  walter         | "Walter Welt"    | 5.8
  granny         | "Granny Tacket"  | 5.0
  grandad        | "Grandad Tacket" | 5.3
}

pub fn Person.is_child(self) -> Bool { @height < 4.5 }

fn bed_left(hour: F64, bed: Bed) -> Errand {
  Errand { hour, activity: :sleep, room: bed.room, x: bed.left + 1 }
}

fn bed_right(hour: F64, bed: Bed) -> Errand { Errand { ..bed_left(hour, bed), x: bed.right - 1 } }
fn cook(hour: F64) -> Errand { Errand { hour, activity: :cook, room: :kitchen, x: 46.8 } }
fn make_tea(hour: F64) -> Errand { Errand { hour, activity: :cook, room: :parlor, x: 24.6 } }
fn bathe(hour: F64) -> Errand { Errand { hour, activity: :bathe, room: :bathroom, x: 33.8 } }

fn launder(hour: F64) -> Errand {
  Errand { hour, activity: :launder, room: :washhouse, x: 10.6 }
}

fn rest(hour: F64, room: Room, x: F32) -> Errand { Errand { hour, activity: :rest, room, x } }
fn play(hour: F64, room: Room, x: F32) -> Errand { Errand { hour, activity: :play, room, x } }

// Each routine is in order of the hour, and ends in bed.
fn routine(person: Person) -> List<Errand> {
  match person {
    :ada => [make_tea(6), launder(9.5), rest(14, :parlor, 31), make_tea(18), bed_left(22, :aglets)]
    :alf => [bathe(6), rest(10.5, :kitchen, 29), rest(17, :parlor, 33), bed_right(22.5, :aglets)]
    :pip => [play(7.5, :kitchen, 26), play(14, :attic, 24), bed_left(20, :north_cot)]
    :dot => [play(8, :nursery, 31), bathe(14), play(17.5, :attic, 14), bed_right(20.5, :north_cot)]
    :ned => [play(7, :attic, 25), rest(12, :kitchen, 35), bed_left(20, :south_cot)]
    :tilly => [play(8, :parlor, 29.5), play(13, :toe, 59), bed_right(19.5, :south_cot)]
    :bea => [rest(7, :nursery, 29), cook(10.5), rest(15, :brogues, 15), bed_left(22, :brogues)]
    :bram => [rest(6.5, :kitchen, 41), cook(15.5), rest(20, :kitchen, 41), bed_right(22, :brogues)]
    :kit => [play(7, :nursery, 34), play(12, :bathroom, 42), bed_left(19, :nursery)]
    :wren => [rest(7.5, :kitchen, 32), play(13, :nursery, 31), bed_right(19.5, :nursery)]
    :winnie => [rest(7, :welts, 15), launder(14), rest(19, :kitchen, 37), bed_left(21, :welts)]
    :walter => [rest(6, :kitchen, 38), rest(11, :welts, 9), bathe(19), bed_right(23, :welts)]
    :granny => [cook(5.5), rest(9, :toe, 53.6), rest(16, :kitchen, 26.5), bed_left(20.5, :tackets)]
    :grandad => [
      rest(9, :toe, 61), bed_right(13, :tackets), rest(16, :toe, 62), bed_right(21, :tackets),
    ]
  }
}

const routines: List<List<Errand>> = Person.all.map(routine)

// Before the day's first errand, a person is still on last night's.
pub fn Person.errand_at(self, hour: F64) -> Errand {
  errands = routines[Int(self)]
  errands.last_where(errand => errand.hour <= hour) else errands[errands.size - 1]
}

// Where a person stands for an errand.
pub fn Errand.place(self) -> Vec2 { vec2(@x, @room.floor()) }

// Where its vapor comes out, if it makes any.
pub fn Errand.spout(self) -> Vec2? {
  match @activity {
    :sleep => @place() - vec2(0, mattress_height + 1)
    :cook => if @room == :kitchen { kitchen_kettle } else { parlor_kettle }
    :bathe => bathtub
    :launder => copper
    :rest | :play => none
  }
}
