// What the damp looks like: wet patches, beads and trickles, mildew, and steam in the air.
import shading {
  Rgb, Rgba, Vec2, floor, fract, noise, rgb, saturate, smoothstep, transparent, vec2,
}
import ./fields { Fields }
import ./patterns { clouds, over, square_random, square_spot }
import ./stage { Stage }

const wet_paper = rgb(0.06, 0.26, 0.5)
const tide_mark = rgb(0.3, 0.2, 0.04)
const young_mildew = rgb(0.085, 0.11, 0.035)
const old_mildew = rgb(0.014, 0.02, 0.012)

// All that's on the wall at a place, as a premultiplied color.
pub fn on_wall(stage: Stage, fields: Fields, at: Vec2, light: Rgb) -> Rgba {
  // Looking a little to one side gives the patches ragged edges, and hides the grid.
  ragged = at + vec2(noise(at * 1.4) - 0.5, noise(at * 1.4 + 40) - 0.5) * 0.8
  wall = fields.wall_at(ragged)
  if wall.dew + wall.mildew <= 0 { return transparent }
  wet = over(
    transparent,
    wet_paper * light,
    smoothstep(0.03, 0.12, wall.dew) * (0.33 + wall.dew * 0.2),
  )
  moldy = add_mildew(wet, stage, at, wall.mildew, light)
  add_beads(add_trickle(moldy, stage, at, wall.dew, light), stage, fields, at, light)
}

// A stain spreads first, with a tide mark at its edge. Then specks swell in it until they meet.
fn add_mildew(under: Rgba, stage: Stage, at: Vec2, growth: F32, light: Rgb) -> Rgba {
  if growth <= 0 { return under }
  blotchy = growth * (0.55 + clouds(at * 1.1) * 0.9)
  edge = smoothstep(0.05, 0, (blotchy - 0.1).abs())
  var color = over(under, tide_mark * light, smoothstep(0.06, 0.14, blotchy) * 0.25 + edge * 0.25)
  color = over(color, young_mildew * light, smoothstep(0.1, 0.95, blotchy) * 0.88)
  for layer in 0..3 {
    spacing = 0.3 + F32(layer) * 0.22
    place = at / spacing + F32(layer) * 17.3
    radius = saturate(blotchy * 1.7 - square_random(place) * 0.8 - F32(layer) * 0.12) * 0.34
    distance = (place - square_spot(place, 0.3)).length() + (noise(at * 9) - 0.5) * 0.14
    color = over(
      color,
      old_mildew * light,
      stage.cover((distance - radius) * spacing) * smoothstep(0, 0.08, radius) * 0.9,
    )
  }

  color
}

// Each bead's size comes from the dew at its own center, so there's none where the wall is dry.
fn add_beads(under: Rgba, stage: Stage, fields: Fields, at: Vec2, light: Rgb) -> Rgba {
  spacing: F32 = 0.8
  center = square_spot(at / spacing, 0.33) * spacing
  radius =
    saturate(fields.wall_at(center).dew * 2.8) * (0.09 + square_random(at / spacing).powi(2) * 0.17)
  add_drop(under, stage, at - center, radius, light)
}

// On a wall that's very wet, a drop runs down now and then and leaves a shining track.
fn add_trickle(under: Rgba, stage: Stage, at: Vec2, dew: F32, light: Rgb) -> Rgba {
  (lane, strength) = (floor(at.x / 1.3), smoothstep(0.45, 0.75, dew))
  chance = square_random(vec2(lane, 9))
  across = at.x - (lane + 0.5) * 1.3 + (noise(vec2(lane, at.y * 1.2)) - 0.5) * 0.5
  down = (fract(at.y / 9 - stage.seconds * (0.07 + chance * 0.1) + chance * 7) - 0.9) * 9
  track = stage.cover(across.abs() - 0.06) * smoothstep(-3.5, 0, down) * shading.step(down, 0)
  shining = over(under, rgb(0.6, 0.85, 1) * light, track * strength * 0.6)
  add_drop(shining, stage, vec2(across, down * 0.75), 0.22 * strength, light)
}

// A drop is dark above, bright below where it gathers the light, and has a glint.
fn add_drop(under: Rgba, stage: Stage, offset: Vec2, radius: F32, light: Rgb) -> Rgba {
  coverage = stage.cover(offset.length() - radius) * smoothstep(0, 0.05, radius)
  water =
    rgb(0, 0.08, 0.2).mix(rgb(0.4, 0.72, 0.95), saturate(0.5 + offset.y / max(radius, 0.01) * 0.7))
  glint = stage.cover((offset + vec2(0.3, 0.3) * radius).length() - radius * 0.28) * coverage
  over(over(under, water * (light + 0.15), coverage * 0.7), shading.white, glint * 0.85)
}

// Air that's nearly full of vapor turns misty.
pub fn mist(stage: Stage, fields: Fields, at: Vec2, light: Rgb) -> Rgba {
  thickness = smoothstep(0.86, 1.4, fields.air_at(at).humidity)
  if thickness <= 0 { return transparent }
  swirl = clouds(at * 0.45 + vec2(noise(at * 0.3 + stage.seconds * 0.3) * 1.5, stage.seconds * 0.5))
  over(transparent, light.mix(shading.white, 0.35), thickness * (0.06 + swirl * swirl * 0.8))
}
