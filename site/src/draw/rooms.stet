// The bare rooms: their wallpaper and windows, and the timbers between them.
import gpu
import graphics { RenderPass }
import shading { Quad, Rgb, Vec2, exp, floor, noise, sin, srgb, vec2 }
import ../house/boot
import ../house/plan { Area, Room }
import ../rules/grid
import ./patterns { box_distance, line_distance }
import ./sketch { Finish, Sketch }
import ./sky
import ./stage { Stage }

type Pattern = stripes | dots | trellis | tiles | boards

// `dado` is the color of the paneling along the foot of the wall.
data Wallpaper { center: Vec2, half: Vec2, pattern: Pattern, paper: Rgb, dado: Rgb }

table decor(room: Room) -> (Pattern, u32, u32) {
  :attic     => (:boards, 0xe2c596, 0x9c7c50)
  :aglets    => (:stripes, 0xf2d3c4, 0xdba796)
  :parlor    => (:trellis, 0xf0dc9c, 0xcfa968)
  :brogues   => (:trellis, 0xe3d5e8, 0xb9a5c6)
  :nursery   => (:dots, 0xf8e2d0, 0xeab7a8)
  :welts     => (:dots, 0xe8e4bc, 0xc4c08e)
  :bathroom  => (:tiles, 0xeef0e6, 0xa9cfc8)
  :washhouse => (:tiles, 0xece3d2, 0xd2b89c)
  :kitchen   => (:stripes, 0xf5e6c0, 0xd9a57a)
  :toe       => (:trellis, 0xf0cdbd, 0xc99588)
  :stairs    => (:boards, 0xcdb08a, 0x8f7250)
}

// Each paper runs on a little behind the timbers, so that it shows in the doorways too.
const wallpapers: List<Wallpaper> = Room.all.map(room => {
  (pattern, paper, dado) = decor(room)
  Wallpaper {
    center: room.area.center(),
    half: room.area.size() / 2,
    pattern,
    paper: srgb(paper),
    dado: srgb(dado),
  }
})

pub inline fn draw_wallpaper(edit pass: RenderPass, stage: Stage, light_at: pure fn(Vec2) -> Rgb) {
  pass.draw_quads(
    gpu.Buffer.of(wallpapers),
    :alpha,
    wall => Quad.rectangle(wall.center, wall.half * 2 + 1.02, 0),
    (pixel, wall) => {
      at = pixel.position_2d()
      if boot.distance(at) > 0.3 { return none }
      (wall.color_at(at, stage) * light_at(at)).opaque()
    },
  )
}

fn Wallpaper.color_at(self, at: Vec2, stage: Stage) -> Rgb {
  height = @center.y + @half.y - at.y
  paper = @paper.mix(@dado, stage.cover(pattern_distance(@pattern, at)) * 0.55)
  panel = @dado * (1 - stage.cover(line_distance(at.x, 1) - 0.03) * 0.16)
  rail = if @pattern == :boards { 0 } else { stage.cover((height - 2.8).abs() - 0.1) }
  color = paper
    .mix(panel, if @pattern == :boards { 0 } else { stage.cover(height - 2.8) })
    .mix(@dado * 0.6, rail)
  from_edge = -max(box_distance(at - @center, @half, 1), boot.distance(at))
  color * (0.96 + noise(at * 1.3) * 0.06 - exp(-max(from_edge, 0) * 1.1) * 0.3)
}

fn pattern_distance(pattern: Pattern, at: Vec2) -> F32 {
  match pattern {
    :stripes => line_distance(at.x, 1.4) - 0.2
    :dots => vec2(line_distance(at.x + at.y, 2), line_distance(at.x - at.y, 2)).length() - 0.22
    :trellis =>
      min(line_distance(at.x * 1.4 + at.y, 2.4), line_distance(at.x * 1.4 - at.y, 2.4)) - 0.07
    :tiles => min(line_distance(at.x + floor(at.y) * 0.75, 1.5), line_distance(at.y, 1)) - 0.04
    :boards => line_distance(at.x, 1.33) - 0.04
  }
}

// The floors and the partitions are whatever is indoors and isn't air.
pub const timbers: Sketch = sketch_timbers()

fn sketch_timbers() -> Sketch {
  var sketch = Sketch {}
  for opening in plan.openings.filter(opening => opening.kind == :door) {
    door = opening.area
    top = if opening.room == :toe { 48 } else { opening.room.area.top - 1 }
    sketch.box(F32(door.left), F32(top), F32(door.right), F32(door.top), 0x7a4e2d)
  }

  for floor in [15, 26, 37, 48] {
    for run in solid_runs(floor) { add_joist(edit sketch, run) }
  }

  sketch
}

fn solid_runs(row: Int) -> List<Area> {
  var runs = List<Area>()
  for cell in Area(0, row, 52, 1).cells() {
    if not plan.is_indoors(cell) or plan.air_cells.has(cell) { continue }
    column = grid.column_of(cell)
    if runs.last()?.right == column {
      runs[runs.size - 1].right += 1
    } else {
      runs.push(Area(column, row, 1, 1))
    }
  }

  runs
}

// A floor that meets the leather is let into it.
fn add_joist(edit sketch: Sketch, run: Area) {
  (left, right, top) = (F32(run.left), F32(run.right), F32(run.top))
  overlap: F32 = if plan.is_indoors(grid.cell_at(run.right, run.top)) { 0 } else { 1 }
  sketch.box(left, top, right + overlap, top + 1, 0x6b4226)
  sketch.box(left, top, right + overlap, top + 0.38, 0xb07c48)
}

pub fn draw_windows(edit pass: RenderPass, stage: Stage) {
  pass.draw_quads(
    gpu.Buffer.of(plan.windows.map(window => (window.center(), window.size()))),
    :alpha,
    ((center, size)) => Quad.rectangle(center, size, 0),
    (pixel, _) => {
      at = pixel.position_2d()
      hill = stage.cover((0.7 + sin(at.x * 0.7) * 0.08 - pixel.uv.y) * 4)
      sky.air_color(stage, 15 + pixel.uv.y * 50).mix(stage.outdoor_light() * 0.6, hill).opaque()
    },
  )
}

pub fn add_window_frames(edit sketch: Sketch) {
  for window in plan.windows {
    sketch.move_to(window.center())
    half = window.size() / 2
    for side in 0..3 {
      (x, y) = (half.x * F32(side - 1), half.y * F32(side - 1))
      weight: F32 = if side == 1 { 0.08 } else { 0.17 }
      finish = if side == 1 { Finish.paint } else { :paper }
      sketch.box(x - weight, -half.y, x + weight, half.y, 0xf4ecda, finish: finish)
      sketch.box(-half.x - 0.15, y - weight, half.x + 0.15, y + weight, 0xf4ecda, finish: finish)
    }

    sketch.box(-half.x - 0.5, half.y, half.x + 0.5, half.y + 0.36, 0xe6d8bb)
  }
}
