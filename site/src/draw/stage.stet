// What every shader needs to know about a frame: where the camera is, and what the light is like.
import math { tau }
import shading { Camera2d, Rgb, cos, rgb, saturate, smoothstep }

pub const ground_y: F32 = 65

// `pixel` is the size of one of the picture's pixels, in cells. `seconds` is for things that move
// for show, such as flames. `daylight` is 0.0 at night, and `dusk` is 1.0 as the sun rises or sets.
pub data Stage {
  camera: Camera2d,
  pixel: F32,
  seconds: F32,
  hour: F32,
  daylight: F32,
  dusk: F32,
  snowfall: F32,
}

pub fn Stage.new(camera: Camera2d, rows: Int, seconds: F32, hour: F32, snowfall: F32) -> Stage {
  sun_height = -cos((hour - 0.4) / 24 * tau) - 0.25
  Stage {
    camera,
    pixel: camera.size.y / F32(rows),
    seconds,
    hour,
    daylight: smoothstep(-0.25, 0.35, sun_height),
    dusk: smoothstep(0.42, 0, (sun_height + 0.02).abs()),
    snowfall,
  }
}

// How much of a pixel a shape covers, given how far the pixel is outside it.
pub fn Stage.cover(self, distance: F32) -> F32 { saturate(0.5 - distance / @pixel) }

pub fn Stage.outdoor_light(self) -> Rgb {
  rgb(0.2, 0.26, 0.46).mix(rgb(1, 0.99, 0.98), @daylight) + rgb(0.2, 0.02, -0.04) * @dusk
}
