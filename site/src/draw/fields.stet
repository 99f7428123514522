// Puts the house's cells in textures, so that a shader can read them smoothly at any place.
import gpu
import graphics { Frame, Texture }
import shading { Rgba, Vec2, floor, rgba, sqrt, transparent, vec2 }
import ../house/house { House }
import ../house/plan
import ../play/comparison { Comparison }
import ../rules/grid { Cell, cell_count }
import ../rules/mildew { fully_grown }
import ../rules/moisture { sodden }
import ../rules/saturation

// A cell that's in no room is transparent. Dividing by alpha leaves those out of a blend, so a
// room's readings hold right up to its edges and don't leak into the next.
pub type Fields { walls: Texture, air: Texture }

// `dew` and `mildew` run from 0.0 to 1.0, and rise quickly at first so that a little of each shows.
pub data WallReading { dew: F32, mildew: F32, celsius: F32 }

// `grams` is the vapor in a cubic meter, and `humidity` is 1.0 for air that's full.
pub data AirReading { grams: F32, humidity: F32 }

pub fn render(edit frame: Frame, house: House) -> Fields {
  var walls = List.filled(cell_count, transparent), air = List.filled(cell_count, transparent)
  for cell in plan.room_cells { walls[cell] = wall_texel(house, cell) }
  for cell in plan.air_cells {
    if house.air.is_open(cell) { air[cell] = air_texel(house, cell) }
  }

  Fields { walls: upload(edit frame, walls), air: upload(edit frame, air) }
}

// Each cell's percentage of mildew, less the yardstick's.
pub fn render_differences(edit frame: Frame, hour: Comparison) -> Texture {
  upload(
    edit frame,
    List.filled_by(cell_count, cell => rgba(F32(hour.square(cell).difference()), 0, 0, 1)),
  )
}

fn wall_texel(house: House, cell: Cell) -> Rgba {
  dew = F32(house.moisture.dew[cell]) / sodden
  growth = F32(house.mildew[cell].growth) / fully_grown
  rgba(sqrt(dew), sqrt(growth), F32(house.walls.temperature[cell]), 1)
}

fn air_texel(house: House, cell: Cell) -> Rgba {
  vapor = house.moisture.vapor[cell]
  most = saturation.capacity(saturation.to_tenths(house.air.temperature[cell]))
  rgba(F32(saturation.grams_per_cubic_meter(vapor)), F32(vapor) / F32(most), 0, 1)
}

fn upload(edit frame: Frame, texels: [Rgba]) -> Texture {
  buffer = gpu.Buffer.of(texels)
  frame.render_to_texture(grid.width, grid.height, transparent, (edit pass) => {
    pass.fill_with_alpha(
      :replace,
      pixel => buffer.items().get(pixel.row() *% grid.width +% pixel.column()) else transparent,
    )
  })
}

fn read(texture: Texture, at: Vec2) -> Rgba {
  texel = texture.sample(at / vec2(grid.width, grid.height))
  texel / max(texel.a, 0.001)
}

pub fn Fields.wall_at(self, at: Vec2) -> WallReading {
  texel = read(@walls, at)
  WallReading { dew: texel.r, mildew: texel.g, celsius: texel.b }
}

pub fn Fields.air_at(self, at: Vec2) -> AirReading {
  texel = read(@air, at)
  AirReading { grams: texel.r, humidity: texel.g }
}

// A cell's own figure, with none of its neighbors' blended in.
pub fn square_at(differences: Texture, at: Vec2) -> F32 { read(differences, at.map(floor) + 0.5).r }
