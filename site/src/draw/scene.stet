// Draws the whole picture, from back to front.
import browser
import graphics { Frame, RenderPass }
import shading { black, vec2, white }
import ../house/house { House }
import ../house/weather
import ./leather
import ./rooms
import ./sketch { Sketch }
import ./sky
import ./stage { Stage }
import ./trimmings

pub fn draw(canvas: HTMLCanvasElement, house: House, seconds: F32) {
  frame = Frame.new(canvas)
  camera = stage.whole_view(vec2(F32(frame.width), F32(frame.height)))
  (hour, snowfall) = (weather.hour_of(house.minute), weather.at(house.minute).snowfall)
  now = Stage(camera, frame.height, seconds, F32(hour), F32(snowfall))
  frame.render_to_screen(black, (edit pass) => {
    pass.camera = camera
    sky.draw_backdrop(edit pass, now)
    sky.draw_snowfall(edit pass, now)
    draw_outdoors(edit pass, now, trimmings.behind)
    draw_rooms(edit pass, now)
    draw_outside(edit pass, now)
    sky.draw_ground(edit pass, now)
  })
}

fn draw_rooms(edit pass: RenderPass, now: Stage) {
  rooms.draw_wallpaper(edit pass, now, _ => white)
  rooms.draw_windows(edit pass, now)
  var sketch = copy rooms.timbers
  rooms.add_window_frames(edit sketch)
  sketch.draw(edit pass, now, _ => white)
}

fn draw_outside(edit pass: RenderPass, now: Stage) {
  leather.draw(edit pass, now)
  var sketch = copy trimmings.in_front
  trimmings.add_bow(edit sketch, now.seconds)
  draw_outdoors(edit pass, now, sketch)
}

fn draw_outdoors(edit pass: RenderPass, now: Stage, sketch: Sketch) {
  sketch.draw(edit pass, now, at => leather.light_on(now, at))
}
