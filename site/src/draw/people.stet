// Draws the residents. Each is drawn as if they were six cells tall and facing right, and is then
// scaled and turned.
import shading { Vec2, direction, fract, sin, vec2 }
import ../house/residents { Resident }
import ../house/routines { Person, mattress_height }
import ./sketch { Sketch, both_sides }

type Style = cropped | bun | long | bearded

// Each family dresses in its own color.
table Look | clothes: u32 | skin: u32 | hair: u32 | style: Style {
  ada      | 0xc8503a     | 0xf3c9a5  | 0xa8481f  | :bun
  alf      | 0xa93f30     | 0xefbf98  | 0x7a3a1c  | :bearded
  pip      | 0xe0703f     | 0xf3c9a5  | 0xb5521f  | :cropped
  dot      | 0xe2604f     | 0xf6d2b3  | 0xd08a3a  | :long
  ned      | 0xbf5030     | 0xefbf98  | 0x7a3a1c  | :cropped
  tilly    | 0xd9584f     | 0xf3c9a5  | 0xa8481f  | :bun
  bea      | 0x3d6fb0     | 0xa9714b  | 0x241a18  | :long
  bram     | 0x2f5288     | 0x8d5a3a  | 0x1e1716  | :cropped
  kit      | 0x5b93cf     | 0x9c6642  | 0x241a18  | :cropped
  wren     | 0x4a7fc4     | 0xa9714b  | 0x241a18  | :bun
  winnie   | 0x4f9158     | 0xe3b489  | 0x2e2420  | :bun
  walter   | 0x3b7048     | 0xd9a679  | 0x4a382a  | :bearded
  granny   | 0x7d549c     | 0xf0cdb0  | 0xe4e2e6  | :bun
  grandad  | 0x5e437c     | 0xe8bf9f  | 0xd4d2d8  | :bearded
}

fn look_of(person: Person) -> Look {
  Look.from_name(person.name) else panic("everyone has a look")
}

const dark = 0x30241f
const cold_blue = 0x9cc4e8

// The angles of the limbs, where 0.0 hangs straight down and more swings forward.
data Pose { front_arm: F32 = 0.15, back_arm: F32 = -0.15, stride: F32 = 0, lift: F32 = 0 }

// `progress` is how much of the next minute has passed.
pub fn add_resident(edit sketch: Sketch, resident: Resident, progress: F32, seconds: F32) {
  beat = seconds + F32(Int(resident.person)) * 1.7
  tremble = if resident.is_shivering { sin(beat * 45) * 0.07 } else { 0 }
  at = resident.was_at.mix(resident.at, progress) + vec2(tremble, 0)
  if resident.is_doing(:sleep) {
    add_sleeper(edit sketch, resident, at, beat)
  } else if resident.is_doing(:bathe) {
    add_bather(edit sketch, resident, at, beat)
  } else {
    pose = pose_of(resident, at, beat)
    scale = resident.person.height / 6
    sketch.move_to(at - vec2(0, pose.lift), scale: scale, facing: facing_of(resident, beat))
    add_body(edit sketch, look_of(resident.person), pose)
    sketch.move_to(
      sketch.origin - vec2(0, 4.95 * scale),
      scale: 0.4 + scale * 0.6,
      facing: facing_of(resident, beat),
    )
    add_head(edit sketch, resident)
  }
}

fn facing_of(resident: Resident, beat: F32) -> F32 {
  toward = if not resident.has_arrived() {
    resident.at.x - resident.was_at.x
  } else if resident.errand.spout() is some(spout) {
    spout.x - resident.at.x
  } else {
    sin(beat * 0.5)
  }

  if toward < 0 { -1 } else { 1 }
}

fn pose_of(resident: Resident, at: Vec2, beat: F32) -> Pose {
  if resident.at.y != resident.was_at.y {
    reach = sin(at.y * 2)
    return Pose { front_arm: 2.5 + reach * 0.4, back_arm: -2.5 + reach * 0.4, stride: reach * 0.3 }
  }

  if not resident.has_arrived() {
    swing = sin(at.x * 1.9)
    return Pose {
      front_arm: swing * -0.7,
      back_arm: swing * 0.7,
      stride: swing * 0.55,
      lift: swing.abs() * 0.1,
    }
  }

  if resident.is_shivering { return Pose { front_arm: -0.9, back_arm: 0.9 } }
  match resident.errand.activity {
    :cook | :launder => Pose { front_arm: 1.5 + sin(beat * 5) * 0.25, back_arm: 0.9 }
    :play => {
      hop = max(sin(beat * 6), 0) * shading.step(0, sin(beat * 0.9))
      Pose {
        front_arm: 0.4 + hop * 2,
        back_arm: -0.4 - hop * 2,
        stride: hop * 0.3,
        lift: hop * 0.8,
      }
    }
    else => Pose {
      front_arm: 0.15 + shading.smoothstep(0.3, 0.8, sin(beat * 0.8)) * (1.4 + sin(beat * 7) * 0.2),
    }
  }
}

fn add_body(edit sketch: Sketch, look: Look, pose: Pose) {
  add_arm(edit sketch, look, vec2(-0.45, -3.65), pose.back_arm)
  for side in both_sides {
    hip = vec2(side * 0.3, -1.7)
    foot = hip + hanging(pose.stride * side) * 1.5
    sketch.line(hip, foot, 0.24, 0x4a3c38)
    sketch.line(foot, foot + vec2(0.35, 0), 0.22, dark)
  }

  if look.style is :bun | :long {
    sketch.box(-1.25, -4.15, 1.25, -0.9, look.clothes, rounding: 0.35, taper: 0.6)
    sketch.box(-0.2, -2.9, 0.9, -1.2, 0xf7f0e0, rounding: 0.2, taper: 0.35, finish: :paint)
  } else {
    sketch.box(-0.85, -4.15, 0.85, -1.55, look.clothes, rounding: 0.5, taper: 0.2)
    sketch.box(-0.75, -2.15, 0.75, -1.9, dark, finish: :paint)
  }

  add_arm(edit sketch, look, vec2(0.35, -3.65), pose.front_arm)
}

fn hanging(angle: F32) -> Vec2 { direction(1.5708 - angle) }

fn add_arm(edit sketch: Sketch, look: Look, shoulder: Vec2, angle: F32) {
  hand = shoulder + hanging(angle) * 1.55
  sketch.disc(hand.x, hand.y, 0.27, look.skin)
  sketch.line(shoulder, shoulder.mix(hand, 0.8), 0.26, look.clothes)
}

// The head is drawn round the sketch's origin.
fn add_head(edit sketch: Sketch, resident: Resident, is_awake: Bool = true) {
  look = look_of(resident.person)
  if look.style == :bun { sketch.disc(-0.55, -0.9, 0.45, look.hair) }
  if look.style == :long { sketch.box(-1.1, -0.6, 0.1, 1.3, look.hair, rounding: 0.45) }
  sketch.disc(-0.1, -0.14, 0.98, look.hair)
  sketch.box(
    -0.62,
    -0.55,
    0.92,
    0.9,
    if resident.is_shivering { cold_blue } else { look.skin },
    rounding: 0.7,
  )
  if look.style == :bearded { sketch.box(-0.45, 0.38, 0.9, 1.15, look.hair, rounding: 0.4) }
  (wide, tall): (F32, F32) = if is_awake { (0.09, 0.12) } else { (0.16, 0.04) }
  for side in both_sides {
    x = 0.27 + side * 0.29
    sketch.box(x - wide, 0.05 - tall, x + wide, 0.05 + tall, dark, finish: :paint)
  }
}

fn add_sleeper(edit sketch: Sketch, resident: Resident, at: Vec2, beat: F32) {
  head = at - vec2(0, mattress_height + 0.85 + sin(beat * 1.8) * 0.05)
  sketch.move_to(
    head,
    scale: 0.3 + resident.person.height / 11,
    facing: if Int(resident.person) % 2 == 0 { 1 } else { -1 },
  )
  add_head(edit sketch, resident, is_awake: false)

  // A "z" floats up from each sleeper.
  age = fract(beat * 0.3)
  sketch.move_to(head + vec2(0.4 + age, -1.2 - age * 2), scale: sin(age * 3.1416) * 0.32 + 0.01)
  corners = [vec2(-1, -1), vec2(1, -1), vec2(-1, 1), vec2(1, 1)]
  for k in 1..4 {
    sketch.line(corners[k - 1], corners[k], 0.2, 0xe9e4ff, finish: :glow)
  }
}

fn add_bather(edit sketch: Sketch, resident: Resident, at: Vec2, beat: F32) {
  skin = look_of(resident.person).skin
  sketch.move_to(at)
  sketch.box(-0.7, -3, 0.8, -1.8, skin, rounding: 0.5)
  sketch.line(vec2(2.8, -2), vec2(3.7, -2.9 + sin(beat * 3) * 0.3), 0.27, skin)
  for k in 0..6 {
    sketch.disc(
      0.7 + F32(k) * 0.72,
      -2.5 + sin(beat * 2 + F32(k) * 2) * 0.1,
      0.42,
      0xffffff,
      finish: :paint,
    )
  }

  sketch.move_to(at + vec2(0.1, -3.6), scale: 0.4 + resident.person.height / 10)
  add_head(edit sketch, resident)
}
