// Other ways to look at the house, which paint its rooms by what the eye can't see.
import graphics { Texture }
import shading { Rgb, Rgba, Vec2, mix, rgb, saturate, smoothstep, srgb, vec2, white }
import ./fields { Fields, square_at }
import ./patterns { line_distance }
import ./stage { Stage }

// The page shows a key for each, from `low` to `high`, in the same colors as here.
pub table Lens | title: Str | low: F32 | high: F32 {
  house        | "House"    | 0        | 0
  vapor        | "Vapor"    | 4        | 14
  warmth       | "Warmth"   | 0        | 20
  change       | "Change"   | -100     | 100
}

const vapor_colors = [
  rgb(0.012, 0.016, 0.04), rgb(0.02, 0.08, 0.2), rgb(0.03, 0.3, 0.42), rgb(0.25, 0.65, 0.62),
  rgb(0.9, 0.97, 0.88),
]

const warmth_colors = [
  rgb(0.02, 0.03, 0.22), rgb(0.1, 0.2, 0.6), rgb(0.55, 0.3, 0.5), rgb(0.95, 0.42, 0.16),
  rgb(1, 0.86, 0.45),
]

// Blue and orange stay apart for every common kind of color blindness.
const same_color = srgb(0x4a4a4a)
const better_color = srgb(0x3fb0ff)
const worse_color = srgb(0xff9020)

// The vapor that's in the air, with a contour for each gram in a cubic meter.
pub fn vapor(stage: Stage, fields: Fields, at: Vec2) -> Rgba {
  grams = fields.air_at(at).grams
  slope = vec2(
    fields.air_at(at + vec2(0.2, 0)).grams - grams,
    fields.air_at(at + vec2(0, 0.2)).grams - grams,
  ) / 0.2
  contour = stage.cover(line_distance(grams, 1) / max(slope.length(), 0.01) - 0.02)
  along(vapor_colors, Lens.vapor.fraction(grams)).mix(white, contour * 0.12).opaque()
}

// The temperature of the walls, which are hatched wherever there's dew.
pub fn warmth(stage: Stage, fields: Fields, at: Vec2) -> Rgba {
  wall = fields.wall_at(at)
  hatching =
    stage.cover(line_distance(at.x + at.y, 0.8) * 0.7 - 0.06) * smoothstep(0.03, 0.1, wall.dew)
  along(warmth_colors, Lens.warmth.fraction(wall.celsius))
    .mix(rgb(0.6, 0.9, 1), hatching * 0.6)
    .opaque()
}

// How the mildew on each square differs from the yardstick's. Even a difference of one is tinted.
pub fn change(differences: Texture, at: Vec2) -> Rgba {
  difference = square_at(differences, at)
  strength =
    smoothstep(0.25, 0.75, difference.abs()) * mix(0.08, 1, difference.abs() / Lens.change.high)
  same_color.mix(if difference < 0 { better_color } else { worse_color }, strength).opaque()
}

fn Lens.fraction(self, value: F32) -> F32 { (value - @low) / (@high - @low) }

// The color at a fraction of the way through five.
fn along(colors: [Rgb; 5], fraction: F32) -> Rgb {
  var color = colors[0]
  for k in 1..5 {
    color = color.mix(colors[k], saturate(fraction * 4 - F32(k - 1)))
  }

  color
}
