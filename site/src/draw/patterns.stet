// Small formulas that several shaders use.
import shading { Rgb, Rgba, Vec2, floor, fract, noise, vec2 }

// The distance to a box round the origin that reaches `half` each way. It's negative inside.
pub fn box_distance(at: Vec2, half: Vec2, rounding: F32) -> F32 {
  beyond = at.abs() - half + rounding
  beyond.max(Vec2.zero()).length() + min(max(beyond.x, beyond.y), 0) - rounding
}

// How far `x` is from the nearest multiple of `spacing`.
pub fn line_distance(x: F32, spacing: F32) -> F32 {
  (fract(x / spacing + 0.5) - 0.5).abs() * spacing
}

// A number from 0.0 to 1.0 that's the same all over one unit square.
pub fn square_random(at: Vec2) -> F32 {
  square = at.map(floor)
  mixed = fract(square.x * 0.1031 + square.y * 0.3713 + 0.17) * (31.7 + fract(square.y * 0.713) * 9)
  fract(mixed * (mixed + fract(square.x * 0.577) * 17))
}

// A place chosen at random in the unit square that `at` is in, at least `margin` from its sides.
pub fn square_spot(at: Vec2, margin: F32) -> Vec2 {
  jitter = vec2(square_random(at + vec2(37, 11)), square_random(at + vec2(5, 71)))
  at.map(floor) + margin + jitter * (1 - margin * 2)
}

// Noise at two scales. The finer one is turned, which hides the grid that both are made on.
pub fn clouds(at: Vec2) -> F32 { noise(at) * 0.65 + noise(at.rotate(vec2(2.1, 1.3))) * 0.35 }

// Lays a color over a premultiplied one.
pub fn over(under: Rgba, color: Rgb, alpha: F32) -> Rgba { under.mix(color.opaque(), alpha) }
