// The light indoors, which is drawn to a small texture that the other shaders look up.
import gpu
import graphics { Frame, Texture }
import shading { Camera2d, Quad, Rgb, Vec2, rgb, smoothstep, vec2 }
import ../house/house { House }
import ../house/plan { Room }
import ../rules/grid
import ./fixtures
import ./furniture
import ./patterns { box_distance }
import ./stage { Stage }

const grid_size = vec2(grid.width, grid.height)

// A light shines only in the box round `room_center`, and is down to half at `reach`.
data Light { at: Vec2, color: Rgb, reach: F32, room_center: Vec2, room_half: Vec2 }

fn light_in(room: Room, at: Vec2, color: Rgb, reach: F32) -> Light {
  Light { at, color, reach, room_center: room.area.center(), room_half: room.area.size() / 2 }
}

// `lamps` says how bright each room's lamp is, from 0.0 to 1.0.
pub fn render(edit frame: Frame, stage: Stage, house: House, lamps: [F32]) -> Texture {
  var lights = List<Light>()
  for room in Room.all {
    (x, y) = furniture.lamp_place(room)
    color = rgb(0.9, 0.62, 0.18) * (lamps[Int(room)] * (1 - stage.daylight * 0.9))
    lights.push(light_in(room, vec2(x, y + 1), color, 10))
  }

  for stove in house.fittings.stoves {
    color =
      rgb(1, 0.38, 0.02) * (fixtures.fire_of(stove, stage.seconds) * (1 - stage.daylight * 0.7))
    lights.push(light_in(stove.room, stove.area().center(), color, 2.8))
  }

  // Even at night there's enough light to see the walls by.
  ambient = rgb(0.15, 0.22, 0.46).mix(rgb(0.9, 0.9, 0.92), stage.daylight)
  frame.render_to_texture(grid.width * 2, grid.height * 2, ambient.opaque(), (edit pass) => {
    pass.camera = Camera2d { top_left: Vec2.zero(), size: grid_size }
    pass.draw_quads(
      gpu.Buffer.of(lights),
      :add,
      light => Quad.rectangle(light.room_center, light.room_half * 2 + 2, 0),
      (pixel, light) => {
        at = pixel.position_2d()
        inside = smoothstep(1, 0, box_distance(at - light.room_center, light.room_half, 0))
        light.color.with_alpha(inside / (1 + ((at - light.at) / light.reach).length_squared()))
      },
    )
  })
}

pub fn light_at(light: Texture, at: Vec2) -> Rgb { light.sample(at / grid_size).rgb() }
