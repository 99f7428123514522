// The sky, the hills and the snow.
import gpu
import graphics { RenderPass }
import shading {
  Quad, Rgb, Vec2, exp, floor, fract, modulo, noise, random, rgb, sin, smoothstep, vec2, white,
}
import ./patterns { clouds, square_random, square_spot }
import ./stage { Stage, ground_y }

const snow = rgb(0.86, 0.9, 0.97)
const flake_count = 900

pub fn draw_backdrop(edit pass: RenderPass, stage: Stage) {
  pass.fill(pixel => {
    at = pixel.position_2d()
    haze = air_color(stage, 50)
    lit_snow = snow * stage.outdoor_light()
    firs = rgb(0.03, 0.09, 0.1) * stage.outdoor_light()
    (far, near) = (hill_top(at.x, 41, 0.021, 17), hill_top(at.x + 90, 53, 0.03, 10))
    var color = sky_color(stage, at)
    color = color.mix(
      lit_snow.mix(haze, 0.45 + smoothstep(0, 14, at.y - far) * 0.4),
      stage.cover(far - at.y),
    )
    color = color.mix(firs.mix(haze, 0.55), stage.cover(fir_distance(at, near + 0.6, 1.9)))
    color = color.mix(
      lit_snow.mix(haze, 0.15 + smoothstep(0, 9, at.y - near) * 0.35),
      stage.cover(near - at.y),
    )
    color.mix(
      firs.mix(haze, 0.16),
      stage.cover(fir_distance(at + vec2(31, 0), ground_y - 0.5, 5.2)),
    )
  })
}

// The sky's color at a height, without anything in it.
pub fn air_color(stage: Stage, y: F32) -> Rgb {
  top = rgb(0.006, 0.012, 0.045).mix(rgb(0.2, 0.38, 0.66), stage.daylight)
  low = rgb(0.035, 0.06, 0.15).mix(rgb(0.68, 0.77, 0.86), stage.daylight)
  clear = top.mix(low.mix(rgb(0.95, 0.42, 0.24), stage.dusk * 0.8), smoothstep(-20, 56, y).powi(2))
  clear.mix(stage.outdoor_light() * (0.12 + stage.daylight * 0.45), stage.snowfall * 0.45)
}

fn sky_color(stage: Stage, at: Vec2) -> Rgb {
  clearness = (1 - stage.daylight).powi(3) * (1 - stage.snowfall * 0.8)
  twinkle = 0.6 + 0.4 * sin(stage.seconds * 2 + square_random(at / 3) * 90)
  star = smoothstep(0.06, 0.01, (at / 3 - square_spot(at / 3, 0.1)).length())
    * square_random(at / 3).powi(4)
  lights = white * (star * twinkle * clearness)
    + orb(stage, at, stage.hour - 12.4, rgb(1, 0.8, 0.45))
    + orb(stage, at, modulo(stage.hour + 12, 24) - 12, rgb(0.5, 0.56, 0.66)) * (1 - stage.daylight)
  cloud = smoothstep(
    0.62 - stage.snowfall * 0.25,
    0.9,
    clouds(at * vec2(0.035, 0.12) - vec2(stage.seconds * 0.015, 0)),
  )
  (air_color(stage, at.y) + lights).mix(
    stage.outdoor_light() * (0.3 + stage.daylight * 0.6),
    cloud * 0.6,
  )
}

// The sun or the moon, some hours after it was at its highest.
fn orb(stage: Stage, at: Vec2, hours: F32, color: Rgb) -> Rgb {
  distance = (at - vec2(58 + hours * 6, 22 + hours * hours * 1.15)).length()
  color * ((stage.cover(distance - 2.4) + exp(-distance * 0.2) * 0.35) * (1 - stage.snowfall * 0.7))
}

fn hill_top(x: F32, y: F32, scale: F32, height: F32) -> F32 {
  y + (clouds(vec2(x * scale, y)) - 0.5) * height
}

// A row of fir trees, with gaps, that stand `spacing` apart on the line `base`.
fn fir_distance(at: Vec2, base: F32, spacing: F32) -> F32 {
  slot = floor(at.x / spacing)
  vigor = smoothstep(0.35, 0.7, noise(vec2(slot * 0.37, spacing)))
    * (0.6 + square_random(vec2(slot, 3)) * 0.4)
  from_tip = (at.y - base) / spacing + vigor * 2.3
  if vigor < 0.25 or at.y > base + 2 { return 1 }
  half_width = from_tip * 0.16 + fract(from_tip * 2.6) * min(from_tip, 0.6) * 0.17
  ((fract(at.x / spacing) - 0.5).abs() - min(half_width, 0.48)) * spacing
}

// The snow that the boot stands in.
pub fn draw_ground(edit pass: RenderPass, stage: Stage) {
  pass.fill_with_alpha(:alpha, pixel => {
    at = pixel.position_2d()
    depth = at.y - ground_y + noise(vec2(at.x * 0.13, 4)) * 1.1 - 0.3
    if depth < -1 { return shading.transparent }
    drifts =
      smoothstep(0.35, 0.75, noise(at * vec2(0.07, 0.6))) * 0.1 + smoothstep(0, 14, depth) * 0.2
    lamplight = rgb(0.5, 0.24, 0.06)
      * (exp(-((at.x - 35) / 32).powi(4) - depth * 0.25) * (1 - stage.daylight))
    (snow.mix(rgb(0.4, 0.5, 0.75), drifts) * (stage.outdoor_light() + lamplight)).with_alpha(
      stage.cover(-depth)
    )
  })
}

// Flakes have no state, since the time alone says where each one is.
pub fn draw_snowfall(edit pass: RenderPass, stage: Stage) {
  falling = (stage.snowfall * flake_count).to_int_clamped(0, flake_count)
  pass.draw_quads(
    gpu.Buffer.filled_by(flake_count, k => k),
    :alpha,
    k => {
      nearness = random(k *% 3).powi(2)
      x = random(k *% 3 +% 1) * 160
        + stage.seconds * (1 + nearness * 2)
        + sin(stage.seconds + F32(k))
      y = random(k *% 3 +% 2) * 110 + stage.seconds * (2.5 + nearness * 4)
      Quad.square(
        vec2(modulo(x, 160) - 45, modulo(y, 110) - 30),
        if k < falling { 0.12 + nearness * 0.2 } else { 0 },
      )
    },
    (pixel, _) => white.mix(stage.outdoor_light(), 0.6)
      .with_alpha(smoothstep(0.5, 0.25, (pixel.uv - 0.5).length())),
  )
}
