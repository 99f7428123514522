// Draws the whole picture, from back to front.
import browser
import graphics { Frame, RenderPass, Texture }
import shading { Rgba, Vec2, black, transparent, white }
import ../house/boot
import ../house/weather
import ../play/game { Choices, Game }
import ./damp
import ./fields { Fields }
import ./layers
import ./leather
import ./lenses { Lens }
import ./lighting { light_at }
import ./pointing
import ./rooms
import ./sketch { Sketch }
import ./sky
import ./stage { Stage }
import ./trimmings

// What the passes before the last one have worked out. Only the Change lens has `differences`.
data Scene { stage: Stage, light: Texture, fields: Fields, differences: Texture? }

pub fn draw(canvas: HTMLCanvasElement, game: Game, choices: Choices) {
  var frame = Frame.new(canvas)
  (house, motion, lens) = (game.house, game.motion, choices.lens)
  (hour, snowfall) = (weather.hour_of(house.minute), weather.at(house.minute).snowfall)
  now = Stage(
    game.controls.viewport.camera(),
    frame.height,
    F32(motion.seconds),
    F32(hour),
    F32(snowfall),
  )
  scene = Scene {
    stage: now,
    light: lighting.render(edit frame, now, house, motion.lamps),
    fields: fields.render(edit frame, house),
    differences: game.mapped_hour(choices)
      .map(mapped => fields.render_differences(edit frame, mapped)),
  }

  frame.render_to_screen(black, (edit pass) => {
    pass.camera = now.camera
    sky.draw_backdrop(edit pass, now)
    sky.draw_snowfall(edit pass, now)
    scene.draw_outdoors(edit pass, trimmings.behind)
    if lens == :house {
      scene.draw_rooms(edit pass, game)
    } else {
      scene.draw_through(edit pass, game, lens)
    }

    scene.draw_indoors(edit pass, layers.structure(motion))
    leather.draw(edit pass, now)
    scene.draw_outdoors(edit pass, layers.exterior(house, motion))

    // Motes are blue and orange too, and would look like differences.
    if lens != :change {
      scene.draw_indoors(
        edit pass,
        motion.motes.sketch(motion.progress, mote_brightness(now, lens)),
      )
    }

    scene.draw_indoors(
      edit pass,
      pointing.sketch(game.controls.leading_hand(), house.fittings, choices.picked_out),
    )
    sky.draw_ground(edit pass, now)
  })
}

fn mote_brightness(now: Stage, lens: Lens) -> F32 {
  if lens == :vapor { 1 } else { 1 - now.daylight * 0.45 }
}

fn Scene.draw_rooms(self, edit pass: RenderPass, game: Game) {
  (now, light, readings) = (@stage, @light, @fields)
  rooms.draw_wallpaper(edit pass, now, at => light_at(light, at))
  rooms.draw_windows(edit pass, now)
  @draw_indoors(edit pass, layers.hangings(game.house))
  cover_rooms(edit pass, at => damp.on_wall(now, readings, at, light_at(light, at)))
  @draw_indoors(edit pass, layers.wardrobes(game))
  @draw_indoors(edit pass, layers.contents(game.house, game.motion))
  cover_rooms(edit pass, at => damp.mist(now, readings, at, light_at(light, at)))
}

// Through a lens the furniture is only outlined, so that it hides nothing.
fn Scene.draw_through(self, edit pass: RenderPass, game: Game, lens: Lens) {
  (now, readings) = (@stage, @fields)
  if @differences is some(differences) {
    cover_rooms(edit pass, at => lenses.change(differences, at))
  } else if lens == :vapor {
    cover_rooms(edit pass, at => lenses.vapor(now, readings, at))
  } else {
    cover_rooms(edit pass, at => lenses.warmth(now, readings, at))
  }

  layers.outlines(game.house, game.motion).draw(edit pass, now, _ => white)
}

// Lays a premultiplied color over everything indoors.
inline fn cover_rooms(edit pass: RenderPass, color_at: pure fn(Vec2) -> Rgba) {
  pass.fill_with_alpha(:premultiplied, pixel => {
    at = pixel.position_2d()
    if boot.distance(at) < 0.2 { color_at(at) } else { transparent }
  })
}

fn Scene.draw_indoors(self, edit pass: RenderPass, sketch: Sketch) {
  light = @light
  sketch.draw(edit pass, @stage, at => light_at(light, at))
}

fn Scene.draw_outdoors(self, edit pass: RenderPass, sketch: Sketch) {
  now = @stage
  sketch.draw(edit pass, now, at => leather.light_on(now, at))
}
