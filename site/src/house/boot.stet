// The outline of the space inside the boot. The simulation lays its cells out by it, and the
// shaders draw the leather round it. Places are measured in cells, with y running down.
import shading { Vec2, saturate, vec2 }

pub const back: F32 = 3
pub const shin: F32 = 37
pub const cuff: F32 = 15
pub const sole: F32 = 59
pub const ridge = vec2(20, 2)

// The laces run down an arc from the shin to the top of the foot, and the toe is a ball.
pub const instep_center = vec2(56, 30)
pub const instep_radius: F32 = 19
pub const toe_center = vec2(61, 54)
pub const toe_radius: F32 = 8

// How far a place is outside the living space. It's negative indoors.
pub fn distance(at: Vec2) -> F32 { max(distance_to_sides(at), distance_to_roof(at)) }

// The same for a boot that has no sole.
pub fn distance_above_sole(at: Vec2) -> F32 { max(distance_to_upper(at), distance_to_roof(at)) }

// The same for a boot that has no roof.
pub fn distance_to_sides(at: Vec2) -> F32 { max(distance_to_upper(at), at.y - sole) }

fn distance_to_upper(at: Vec2) -> F32 {
  from_instep = at - instep_center
  front = instep_radius - vec2(min(from_instep.x, 0), max(from_instep.y, 0)).length()
  toe = (at - toe_center).length() - toe_radius
  foot = smooth_min(max(front, at.x - toe_center.x), toe, 2)
  max(foot, back - at.x)
}

pub fn distance_to_roof(at: Vec2) -> F32 {
  outward = vec2(cuff - ridge.y, back - ridge.x).normalize_or_zero()
  vec2((at.x - ridge.x).abs(), at.y - ridge.y).dot(outward)
}

// The lesser of two distances, with the crease between them rounded over `reach`.
fn smooth_min(a: F32, b: F32, reach: F32) -> F32 {
  closeness = saturate(1 - (a - b).abs() / reach)
  min(a, b) - closeness * closeness * reach / 4
}
