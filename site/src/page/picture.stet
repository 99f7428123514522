// The canvas, which passes on what the pointer does.
import browser
import shading { Vec2, vec2 }
import extra/gestures
import extra/zoomable/buttons
import ../play/probe { Note }
import ../play/viewport { most_zoom }
import ./session { send }

fn pixel_of(event: PointerEvent) -> Vec2 { vec2(F32(event.x), F32(event.y)) }

pub view Picture() {
  var pointers = gestures.Pointers()

  fn press(event: PointerEvent) {
    if event.button != 0 { return }
    @pointers.press(event)
    if @pointers.count() == 1 { send(:press(pixel_of(event))) }
  }

  fn move(event: PointerEvent) {
    if @pointers.count() <= 1 { send(:move(pixel_of(event))) }
    if @pointers.move(event) is some(gesture) { send(:gesture(gesture)) }
  }

  fn lift(event: PointerEvent) {
    is_tap = @pointers.lift(event)
    send(:lift(is_tap))
    if is_tap and event.touch { send(:linger) }
  }

  <div class="picture">
    <canvas
      class="cursor-{(session.note?.cursor else :plain).name}"
      role="img"
      aria-label="A tall house in the shape of a boot, cut away to show its rooms."
      on.mount={session.show_on(element)}
      on.pointerdown={press(event)}
      on.pointermove={move(event)}
      on.pointerup={lift(event)}
      on.pointercancel={
        @pointers.cancel(event)
        send(:lift(false))
      }
      on.pointerleave={send(:leave)}
      on.wheel.prevent={send(:gesture(gestures.wheel(event, always_zooms: true)))}
    ></canvas>
    if session.note is some(note) { <NoteCard note={note}/> }
    <buttons.Buttons
      can_zoom_in={session.zoom < most_zoom}
      can_zoom_out={session.zoom > 1.0}
      on.zoom={session.zoom_by(value)}
    />
    if session.has_gpu == false {
      <p class="alert">"This page needs WebGPU to draw the house."</p>
    }
  </div>
}

// The card stays up in the sky, where it hides none of the house.
view NoteCard(note: Note) {
  <div class="note">
    <b>{note.title}</b>
    for i, line in note.lines key i { <p>{line}</p> }
  </div>
}
