// The canvas, which passes on what the pointer and the keys do.
import browser
import shading { Vec2, vec2 }
import extra/gestures
import extra/zoomable/buttons
import widgets/shortcuts
import ../play/marker { Direction }
import ../play/probe { Note }
import ../play/viewport { most_zoom }
import ./session { MarkerBox, send_control }

fn pixel_of(event: PointerEvent) -> Vec2 { vec2(F32(event.x), F32(event.y)) }

fn press_key(event: KeyEvent) {
  keys = shortcuts.keys_of(event) else return
  match keys.strip_prefix("shift+") else keys {
    // A key that's held down would flap a door.
    "enter" | "space" => if not event.repeat { send_control(:press_marker) }
    "escape" => send_control(:let_go_with_marker)
    key => {
      direction = Direction.from_name(key) else return
      for _ in 0..(if event.shift { 5 } else { 1 }) { send_control(:step_marker(direction)) }
    }
  }

  event.prevent_default()
}

pub view Picture() {
  var pointers = gestures.Pointers()

  fn press(event: PointerEvent) {
    if event.button != 0 { return }
    @pointers.press(event)
    if @pointers.count() == 1 { send_control(:press(pixel_of(event))) }
  }

  fn move(event: PointerEvent) {
    if @pointers.count() <= 1 { send_control(:move(pixel_of(event))) }
    if @pointers.move(event) is some(gesture) { send_control(:gesture(gesture)) }
  }

  fn lift(event: PointerEvent) {
    // A pointer can lift at a place that no move has reported.
    move(event)
    is_tap = @pointers.lift(event)
    send_control(:lift(is_tap))
    if is_tap and event.touch { send_control(:linger) }
  }

  <div class="picture">
    <canvas
      class="cursor-{session.cursor.name}"
      role="img"
      aria-label="A tall house in the shape of a boot, cut away to show its rooms."
      tabindex="0"
      on.mount={session.show_on(element)}
      on.focus={session.take_focus()}
      on.blur={send_control(:hide_marker)}
      on.keydown={press_key(event)}
      on.pointerdown={press(event)}
      on.pointermove={move(event)}
      on.pointerup={lift(event)}
      on.pointercancel={
        @pointers.cancel(event)
        send_control(:lift(false))
      }
      on.pointerleave={send_control(:leave)}
      on.wheel.prevent={send_control(:gesture(gestures.wheel(event, always_zooms: true)))}
    ></canvas>
    if session.note is some(note) { <NoteCard note={note}/> }
    if session.marker is some(box) { <Marker box={box}/> }
    <buttons.Buttons
      can_zoom_in={session.zoom < most_zoom}
      can_zoom_out={session.zoom > 1.0}
      on.zoom={session.zoom_by(value)}
    />
    if session.has_gpu == false {
      <p class="alert">"This page needs WebGPU to draw the house."</p>
    }
  </div>
}

// The card stays up in the sky, where it hides none of the house, unless the news has its place.
view NoteCard(note: Note) {
  <div class="note">
    <b>{note.title}</b>
    for i, line in note.lines key i { <p>{line}</p> }
  </div>
}

// The marker is an element, so that it shows even over the cards.
view Marker(box: MarkerBox) {
  <div
    class="marker"
    style.left="{box.corner.x}px"
    style.top="{box.corner.y}px"
    style.width="{box.side}px"
  ></div>
  <p class="keys" role="status">
    <span><kbd>"Arrow keys"</kbd> " move"</span>
    <span><kbd>"Shift"</kbd> " five squares"</span>
    if box.is_carrying {
      <span>
        <kbd>"Enter"</kbd> ", " <kbd>"Space"</kbd> " or " <kbd>"Esc"</kbd> " let go of the wardrobe"
      </span>
    } else {
      <span><kbd>"Enter"</kbd> " or " <kbd>"Space"</kbd> " click, or take hold"</span>
      <span><kbd>"Esc"</kbd> " let go"</span>
    }
  </p>
}
