// The cut edge of the boot, and the roof on top of it.
import graphics { RenderPass }
import shading { Rgb, Rgba, Vec2, floor, fract, noise, rgb, smoothstep, transparent, vec2 }
import ../house/boot
import ./patterns { clouds, line_distance, square_random }
import ./stage { Stage }

const hide = rgb(0.33, 0.105, 0.035)
const dark_hide = rgb(0.15, 0.045, 0.022)
const lining = rgb(0.72, 0.56, 0.36)
const ink = rgb(0.03, 0.012, 0.008)
const snow = rgb(0.9, 0.93, 1)

const roof_thickness: F32 = 1.9
const eaves_y: F32 = 16.2

pub fn draw(edit pass: RenderPass, stage: Stage) {
  pass.fill_with_alpha(:alpha, pixel => {
    at = pixel.position_2d()
    if boot.distance(at) < -0.5 or boot.distance(at) > 7 { return transparent }
    (side, roof) = (side_color(stage, at), roof_color(stage, at))
    color = side.rgb().mix(roof.rgb(), roof.a / max(max(roof.a, side.a), 0.001))
    (color * light_on(stage, at)).with_alpha(max(side.a, roof.a))
  })
}

// At night, some of the lamplight spills out on to the leather.
pub fn light_on(stage: Stage, at: Vec2) -> Rgb {
  spill = smoothstep(9, 0, boot.distance(at)) * (1 - stage.daylight)
  stage.outdoor_light() + rgb(0.42, 0.25, 0.06) * spill
}

// The leather is doubled at the heel, under the laces and round the toe.
fn thickness(at: Vec2) -> F32 {
  heel = smoothstep(13, 0, (at - vec2(2, 53)).length()) * 2.2
  calf = smoothstep(20, 0, (at - vec2(2, 20)).length()) * 0.9
  laces = smoothstep(30, 37, at.x) * smoothstep(57, 51, at.x) * 2.9
  2 + heel + calf + laces + smoothstep(60, 68, at.x) * 0.6
}

pub fn is_clear_of(at: Vec2) -> Bool {
  boot.distance_to_sides(at) > thickness(at) or boot.distance_to_roof(at) > roof_thickness + 1
}

fn side_color(stage: Stage, at: Vec2) -> Rgba {
  depth = boot.distance_to_sides(at)
  outside = max(depth - thickness(at), max(boot.distance_to_roof(at) - 0.5, at.y - boot.sole - 1.5))
  is_capped = at.x > 62 + (at.y - 44) * 0.1 or (at - vec2(0, 60)).length() < 13
  grain = 0.72
    + clouds(at * 0.5) * 0.4
    + noise(at * 5) * 0.14
    + smoothstep(1.1, 0, (outside + 0.8).abs()) * 0.25
  var color = (if is_capped or depth > 2.1 { dark_hide } else { hide }) * grain
  color = color.mix(ink, stage.cover((depth - 2.1).abs() - 0.04) * 0.7)
  color = color.mix(lining * grain, stage.cover(depth - 0.38))
  color = color.mix(ink, stage.cover(min(depth - 0.07, -outside - 0.12)))

  // Snow settles on the toe.
  drift = smoothstep(54, 58, at.x) * smoothstep(68, 62, at.x) * smoothstep(49, 46, at.y)
    * (0.9 + noise(at * 0.6) * 0.6)
  snowy = stage.cover((outside - drift * 0.3).abs() - drift * 0.7) * smoothstep(0, 0.1, drift)
  color.mix(snow, snowy).with_alpha(max(stage.cover(max(-depth, outside)), snowy))
}

fn roof_color(stage: Stage, at: Vec2) -> Rgba {
  depth = boot.distance_to_roof(at)
  along = (at - boot.ridge).length() - depth * 0.9
  shingles = rgb(0.05, 0.13, 0.15)
      .mix(rgb(0.1, 0.23, 0.22), square_random(vec2(floor(along / 1.3), 1)))
    * (0.6 + fract(along / 1.3) * 0.7)
  var color = shingles.mix(rgb(0.26, 0.13, 0.055), stage.cover(depth - 0.7))
  color = color.mix(ink, stage.cover(line_distance(depth, 0.7) - 0.05) * smoothstep(1, 0.9, depth))

  snow_top = roof_thickness + 0.5 + noise(at * 0.35) * 0.8 - smoothstep(eaves_y - 2, eaves_y, at.y)
  color = color.mix(
    snow * (0.75 + 0.25 * smoothstep(0, 0.7, depth - roof_thickness)),
    stage.cover(roof_thickness - noise(at * 0.9) * 0.5 - depth),
  )
  color.with_alpha(stage.cover(max(max(-depth, depth - snow_top), at.y - eaves_y)))
}
