// Most things are drawn as cut paper: a list of simple shapes, each with an inked edge.
import gpu
import graphics { RenderPass }
import shading { Quad, Rgb, Rgba, Vec2, noise, smoothstep, srgb, vec2, white }
import ./patterns { box_distance }
import ./stage { Stage }

const ink_width: F32 = 0.085

// For drawing a thing on the left and again on the right.
pub const both_sides: [F32; 2] = [-1, 1]

// Paper has an edge and takes the light that falls on it, and paint has no edge. A glow gives its
// own light, as does a comet, which fades toward its tail. Mist fades out from its middle, and an
// outline is only a white edge.
pub type Finish = paper | paint | glow | comet | mist | outline

// A box with round corners, whose width lies along `axis`. With a `taper` of 1.0, its top narrows
// to a point.
pub data Shape {
  center: Vec2,
  half: Vec2,
  color: Rgb,
  rounding: F32,
  finish: Finish,
  axis: Vec2 = vec2(1, 0),
  taper: F32 = 0,
  alpha: F32 = 1,
}

// Places are measured from `origin` and multiplied by `scale`, whose x is negative for a mirror
// image. So a thing is drawn in its own terms, usually with (0, 0) on the floor under it.
pub data Sketch {
  shapes: List<Shape> = [],
  origin: Vec2 = Vec2.zero(),
  scale: Vec2 = vec2(1, 1),
  alpha: F32 = 1,
  outlines_only: Bool = false,
}

pub fn Sketch.move_to(edit self, origin: Vec2, scale: F32 = 1, facing: F32 = 1) {
  (@origin, @scale) = (origin, vec2(scale * facing, scale))
}

pub fn Sketch.add(edit self, shape: Shape) {
  @push(Shape {
    ..shape,
    center: @origin + shape.center * @scale,
    half: shape.half * @scale.y,
    rounding: min(shape.rounding, min(shape.half.x, shape.half.y)) * @scale.y,
    axis: vec2(shape.axis.x, shape.axis.y * shading.sign(@scale.x)),
  })
}

// Adds another sketch's shapes where they already are.
pub fn Sketch.extend(edit self, other: Sketch) {
  for shape in other.shapes { @push(shape) }
}

fn Sketch.push(edit self, shape: Shape) {
  if @outlines_only and shape.finish != :paper { return }
  finish = if @outlines_only { Finish.outline } else { shape.finish }
  @shapes.push(Shape { ..shape, finish, alpha: shape.alpha * @alpha })
}

pub fn Sketch.box(
  edit self,
  left: F32,
  top: F32,
  right: F32,
  bottom: F32,
  color: u32,
  rounding: F32 = 0.1,
  taper: F32 = 0,
  finish: Finish = :paper,
) {
  (center, half) =
    (vec2(left + right, top + bottom) / 2, vec2(right - left, bottom - top).abs() / 2)
  @add(Shape { center, half, color: srgb(color), rounding, finish, taper })
}

pub fn Sketch.disc(edit self, x: F32, y: F32, radius: F32, color: u32, finish: Finish = :paper) {
  @box(x - radius, y - radius, x + radius, y + radius, color, rounding: radius, finish: finish)
}

pub fn Sketch.line(
  edit self,
  from: Vec2,
  to: Vec2,
  radius: F32,
  color: u32,
  finish: Finish = :paper,
) {
  half = vec2((to - from).length() / 2 + radius, radius)
  axis = (to - from).normalize() else vec2(1, 0)
  @add(Shape {
    center: from.mix(to, 0.5),
    half,
    color: srgb(color),
    rounding: radius,
    finish,
    axis,
  })
}

pub fn Sketch.puff(edit self, center: Vec2, radius: F32, color: Rgb, alpha: F32) {
  @add(Shape { center, half: vec2(radius, radius), color, rounding: radius, finish: :mist, alpha })
}

// `light_at` gives the light that falls on a place.
pub inline fn Sketch.draw(
  self,
  edit pass: RenderPass,
  stage: Stage,
  light_at: pure fn(Vec2) -> Rgb,
) {
  if @shapes.is_empty() { return }
  pass.draw_quads(
    gpu.Buffer.of(@shapes),
    :alpha,
    shape => shape.quad(stage),
    (pixel, shape) => shape.color_at(pixel.position_2d(), stage, light_at(pixel.position_2d())),
  )
}

fn Shape.quad(self, stage: Stage) -> Quad {
  reach = @half + stage.pixel
  Quad { center: @center, across: @axis * reach.x, down: @axis.perpendicular() * reach.y }
}

fn Shape.color_at(self, at: Vec2, stage: Stage, light: Rgb) -> Rgba {
  offset = at - @center
  local = vec2(offset.dot(@axis), offset.dot(@axis.perpendicular()))
  height = 0.5 - local.y / @half.y * 0.5
  half = vec2(@half.x * (1 - max(@taper * height, -@taper * (1 - height))), @half.y)
  distance = box_distance(local, half, min(@rounding, max(half.x, 0)))
  coverage = stage.cover(distance) * @alpha
  match @finish {
    :glow => @color.with_alpha(coverage)
    :mist => (@color * light).with_alpha(smoothstep(0, -@half.x, distance) * @alpha)
    :outline => white.with_alpha(coverage * stage.cover(-distance - ink_width))
    :comet => {
      softness = smoothstep(0, -@half.y, distance)
      @color.with_alpha(softness * smoothstep(-@half.x * 1.4, @half.x * 0.5, local.x) * @alpha)
    }
    :paint => (@color * light).with_alpha(coverage)
    :paper => {
      shade =
        0.9 + noise(local * 3.5 + @half * 9) * 0.12 - offset.y / max(@half.length(), 0.8) * 0.12
      edge = (white * 0.2).mix(white * shade, stage.cover(distance + ink_width))
      (@color * edge * light).with_alpha(coverage)
    }
  }
}
