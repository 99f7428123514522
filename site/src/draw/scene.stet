// Draws the whole picture, from back to front.
import browser
import graphics { Frame }
import shading { black, vec2 }
import ../house/house { House }
import ../house/weather
import ./sky
import ./stage { Stage }

pub fn draw(canvas: HTMLCanvasElement, house: House, seconds: F32) {
  frame = Frame.new(canvas)
  camera = stage.whole_view(vec2(F32(frame.width), F32(frame.height)))
  (hour, snowfall) = (weather.hour_of(house.minute), weather.at(house.minute).snowfall)
  now = Stage(camera, frame.height, seconds, F32(hour), F32(snowfall))
  frame.render_to_screen(black, (edit pass) => {
    pass.camera = camera
    sky.draw_backdrop(edit pass, now)
    sky.draw_snowfall(edit pass, now)
    sky.draw_ground(edit pass, now)
  })
}
