// The page: it runs the game, and draws it on each frame.
import browser
import gpu
import graphics
import ./draw/scene
import ./game { Game }

// A hidden tab gets no frames, and a slow one few, so a frame counts for no more than this.
const longest_frame_seconds = 0.25

var screen: HTMLCanvasElement? = none
var has_gpu: Bool? = none

// A browser may take its GPU away, as after a long sleep, and then have none for a while.
task find_gpu {
  loop {
    @has_gpu = await gpu.start()
    if @has_gpu == true {
      await gpu.lost()
      @has_gpu = none
    }

    await sleep(2s)
  }
}

// Nothing lasts on the GPU from one frame to the next, so the game outlives losing it.
task play {
  var game = Game()
  var last_frame = await Window.next_frame()
  loop {
    now = await Window.next_frame()
    game.advance(min((now - last_frame) / 1000.0, longest_frame_seconds))
    last_frame = now
    if @has_gpu == true and @screen is some(canvas) {
      graphics.resize_to_display(canvas)
      scene.draw(canvas, game.house, game.motion)
    }
  }
}

view Page() {
  <main>
    <canvas
      role="img"
      aria-label="A tall house in the shape of a boot, cut away to show its rooms."
      on.mount={@screen = element}
    ></canvas>
    if @has_gpu == false { <p>"This page needs WebGPU."</p> }
  </main>
}
