// The page's state. The game itself is too large to keep in a var, so a task runs it, and takes the
// player's input from here once a frame.
import browser
import gpu
import graphics
import shading { Vec2, vec2 }
import extra/gestures
import ../draw/lenses { Lens }
import ../draw/scene
import ../house/plan { Room }
import ../play/comparison { Comparison, Yardstick }
import ../play/controls { Control, Controls }
import ../play/game { Choices, Game, Input, Outcome, Speed }
import ../play/hand { Tool }
import ../play/history { History }
import ../play/probe { Cursor, Note }
import ../play/survey { Survey }
import ./news

// A hidden tab gets no frames, and a slow one few, so a frame counts for no more than this.
const longest_frame_seconds = 0.25

// Figures that changed on every frame would be hard to read.
const survey_milliseconds = 240.0

// Where the marker is, in the canvas's pixels.
pub data MarkerBox { corner: Vec2, side: F32, is_carrying: Bool }

pub var has_gpu: Bool? = none
pub var choices = Choices {}
pub var survey: Survey? = none
pub var yardsticks: List<Yardstick> = []
pub var comparison: Comparison? = none
pub var history: History? = none
pub var note: Note? = none
pub var cursor = Cursor.plain
pub var marker: MarkerBox? = none
pub var outcome: Outcome? = none
pub var zoom = 1.0
var kept_hour: Size? = none
var screen: HTMLCanvasElement? = none
var inputs: List<Input> = []

pub fn show_on(canvas: HTMLCanvasElement) { @screen = canvas }
pub fn send(input: Input) { @inputs.push(input) }
pub fn send_control(control: Control) { send(:control(control)) }
pub fn choose_tool(tool: Tool) { @choices.tool = tool }
pub fn choose_lens(lens: Lens) { @choices.lens = lens }
pub fn pick_out(room: Room?) { @choices.picked_out = room }
pub fn choose_speed(speed: Speed) { @choices.speed = speed }
pub fn open_chart(room: Room) { @choices.charted = room }

pub fn close_chart() {
  @choices.charted = none
  keep_hour(none)
}

// An hour that's only pointed at gives way to the one that was kept, once the pointer has gone.
pub fn point_at_hour(minute: Size?) {
  @choices.picked_hour = if minute is none { @kept_hour } else { minute }
}

pub fn keep_hour(minute: Size?) { (@kept_hour, @choices.picked_hour) = (minute, minute) }

pub fn begin_next_winter() {
  choose_speed(:usual)
  keep_hour(none)
  send(:next_winter)
}

// A click or a tap gives the canvas the focus too, and that's no reason to show the marker.
pub fn take_focus() {
  if @screen is some(canvas) and canvas.matches(":focus-visible") { send_control(:show_marker) }
}

// Zooms about the middle of the canvas.
pub fn zoom_by(scale: F64) {
  canvas = @screen else return
  send_control(:gesture(gestures.Motion {
    x: F64(canvas.client_width) / 2.0,
    y: F64(canvas.client_height) / 2.0,
    scale: max(scale, 0.01),
  }))
}

// A browser may take its GPU away, as after a long sleep, and then have none for a while.
task find_gpu {
  loop {
    @has_gpu = await gpu.start()
    if @has_gpu == true {
      await gpu.lost()
      @has_gpu = none
    }

    await sleep(2s)
  }
}

// Nothing lasts on the GPU from one frame to the next, so the game outlives losing it.
task play {
  var game = Game()
  var last_frame = await Window.next_frame(), next_survey = 0.0, surveyed = Choices {}
  loop {
    now = await Window.next_frame()
    canvas = @screen else continue
    game.resize(vec2(F32(max(canvas.client_width, 1)), F32(max(canvas.client_height, 1))))
    done = replace(edit @inputs, [])
    game.advance(min((now - last_frame) / 1000.0, longest_frame_seconds), @choices, done)
    last_frame = now

    if now >= next_survey
        or @choices != surveyed
        or done.any(input => input is not :control(:move(_) | :gesture(_) | :step_marker(_))) {
      publish_figures(game)
      (next_survey, surveyed) = (now + survey_milliseconds, @choices)
    }

    publish(edit game)
    if @has_gpu == true {
      graphics.resize_to_display(canvas)
      scene.draw(canvas, game, @choices)
    }
  }
}

fn publish_figures(game: Game) {
  @survey = Survey(game.house, game.diary)
  (@yardsticks, @comparison) = (game.yardsticks.offered(), game.compare(@choices.picked_hour))
  @history = @choices.charted.map(room => History(room, game.diary, game.marks, game.yardsticks))
}

fn publish(edit game: Game) {
  for piece in game.take_news() { news.show(piece) }
  @note = probe.note_for(game.house, game.controls.leading_hand(), game.mapped_hour(@choices))
  @cursor = probe.note_for(game.house, game.controls.hand)?.cursor else :plain
  @marker = box_of_marker(game.controls)
  @outcome = game.outcome()
  @zoom = game.controls.viewport.zoom.scale
}

fn box_of_marker(controls: Controls) -> MarkerBox? {
  if not controls.marker.is_shown { return none }
  (place, viewport) = (controls.marker.place(), controls.viewport)
  corner = viewport.pixel_of(place - 0.5)
  side = viewport.pixel_of(place + 0.5).x - corner.x
  MarkerBox { corner, side, is_carrying: controls.marker.hand.held is not none }
}
