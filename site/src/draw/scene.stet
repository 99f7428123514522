// Draws the whole picture, from back to front.
import browser
import graphics { Frame, RenderPass, Texture }
import shading { Rgba, Vec2, black, transparent }
import ../house/boot
import ../house/house { House }
import ../house/plan
import ../house/residents { Resident }
import ../house/weather
import ../play/game { Game }
import ./damp
import ./fields
import ./fixtures
import ./furniture
import ./leather
import ./lighting { light_at }
import ./motion { Motion }
import ./people
import ./pointing
import ./quilts
import ./rooms
import ./sketch { Sketch }
import ./sky
import ./stage { Stage }
import ./trimmings

pub fn draw(canvas: HTMLCanvasElement, game: Game) {
  (house, motion) = (game.house, game.motion)
  var frame = Frame.new(canvas)
  camera = game.viewport.camera()
  (hour, snowfall) = (weather.hour_of(house.minute), weather.at(house.minute).snowfall)
  now = Stage(camera, frame.height, F32(motion.seconds), F32(hour), F32(snowfall))
  light = lighting.render(edit frame, now, house, motion.lamps)
  readings = fields.render(edit frame, house)
  frame.render_to_screen(black, (edit pass) => {
    pass.camera = camera
    sky.draw_backdrop(edit pass, now)
    sky.draw_snowfall(edit pass, now)
    draw_outdoors(edit pass, now, trimmings.behind)
    rooms.draw_wallpaper(edit pass, now, at => light_at(light, at))
    rooms.draw_windows(edit pass, now)
    draw_indoors(edit pass, now, light, hangings(house))
    cover_rooms(edit pass, at => damp.on_wall(now, readings, at, light_at(light, at)))
    draw_indoors(edit pass, now, light, contents(game, now))
    cover_rooms(edit pass, at => damp.mist(now, readings, at, light_at(light, at)))
    draw_indoors(edit pass, now, light, structure(motion))
    leather.draw(edit pass, now)
    draw_outdoors(edit pass, now, exterior(house, motion, now))
    draw_indoors(
      edit pass,
      now,
      light,
      motion.motes.sketch(motion.progress, 1 - now.daylight * 0.45),
    )
    draw_indoors(edit pass, now, light, pointing.sketch(game.hand, house.fittings))
    sky.draw_ground(edit pass, now)
  })
}

// Lays a premultiplied color over everything indoors.
inline fn cover_rooms(edit pass: RenderPass, color_at: pure fn(Vec2) -> Rgba) {
  pass.fill_with_alpha(:premultiplied, pixel => {
    at = pixel.position_2d()
    if boot.distance(at) < 0.2 { color_at(at) } else { transparent }
  })
}

fn hangings(house: House) -> Sketch {
  var sketch = Sketch {}
  quilts.add_quilts(edit sketch, house.fittings.quilts)
  rooms.add_window_frames(edit sketch)
  sketch
}

// The wardrobe under the hand turns to glass, to show what's growing behind it.
fn wardrobes(game: Game) -> Sketch {
  var sketch = Sketch {}
  pointed_at = game.hand.target(game.house.fittings)
  for i, center in game.motion.wardrobes {
    sketch.alpha = if pointed_at == :wardrobe(i) and game.hand.held is none { 0.14 } else { 1 }
    fixtures.add_wardrobe(edit sketch, center, i)
  }

  Sketch { shapes: sketch.shapes }
}

fn contents(game: Game, now: Stage) -> Sketch {
  (house, motion) = (game.house, game.motion)
  var sketch = wardrobes(game)
  for room in plan.living_rooms {
    furniture.add_bulb(edit sketch, room, motion.lamps[Int(room)])
  }

  sketch.extend(furniture.behind)
  for stove in house.fittings.stoves { fixtures.add_stove(edit sketch, stove, now.seconds) }
  add_openings(edit sketch, motion, :door)
  (tucked_in, about) =
    (house.residents.filter(is_tucked_in), house.residents.filter(one => not is_tucked_in(one)))
  for resident in tucked_in {
    people.add_resident(edit sketch, resident, motion.progress, now.seconds)
  }

  sketch.extend(furniture.in_front)
  for resident in about {
    people.add_resident(edit sketch, resident, motion.progress, now.seconds)
  }

  sketch
}

// Those who are in bed, in the bath or at the table go behind it.
fn is_tucked_in(resident: Resident) -> Bool {
  resident.has_arrived()
    and (resident.errand.activity is :sleep | :bathe or resident.errand.room == :kitchen)
}

fn structure(motion: Motion) -> Sketch {
  var sketch = Sketch {}
  sketch.extend(rooms.timbers)
  add_openings(edit sketch, motion, :trapdoor)
  add_openings(edit sketch, motion, :grate)
  sketch
}

fn exterior(house: House, motion: Motion, now: Stage) -> Sketch {
  var sketch = Sketch {}
  fixtures.add_coal(edit sketch, house.coal)
  add_openings(edit sketch, motion, :vent)
  sketch.extend(trimmings.in_front)
  trimmings.add_bow(edit sketch, now.seconds)
  trimmings.add_smoke(edit sketch, now.seconds, house.fittings.stoves.sum(stove => stove.burning))
  sketch
}

fn add_openings(edit sketch: Sketch, motion: Motion, kind: plan.Kind) {
  for i, opening in plan.openings {
    if opening.kind == kind { fixtures.add_opening(edit sketch, opening, motion.swings[i]) }
  }
}

fn draw_indoors(edit pass: RenderPass, now: Stage, light: Texture, sketch: Sketch) {
  sketch.draw(edit pass, now, at => light_at(light, at))
}

fn draw_outdoors(edit pass: RenderPass, now: Stage, sketch: Sketch) {
  sketch.draw(edit pass, now, at => leather.light_on(now, at))
}
