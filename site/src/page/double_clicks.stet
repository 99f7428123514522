// A button that moves the page leaves something else under the pointer, which mustn't get the
// second half of a double click. Stet keeps that from other buttons, but not from a chart or the
// picture. So it's stopped at the window, before any element hears it.
import browser

// A second press is part of the same gesture if it's this soon, and this many pixels away at most.
const longest_gap = 500ms
const mouse_reach = 8.0
const finger_reach = 24.0

// Where in the window the first click was.
var first: (F64, F64)? = none
var is_ignoring = false

// Call this in such a button's `on.click`. A key's click has a count of 0, and no second half.
pub action ignore_second(click: PointerEvent) {
  restart if running

  if click.click_count == 0 { return }
  @first = (click.client_x, click.client_y)
  await sleep(longest_gap)
}

pub fn listen() {
  window.on_pointerdown(event => begin_press(event), capture: true)
  window.on_mousedown(event => follow_press(event), capture: true)
  window.on_pointerup(event => if @is_ignoring { event.stop_propagation() }, capture: true)
  window.on_click(event => end_press(event), capture: true)
}

fn begin_press(event: browser.PointerEvent) {
  reach = if event.pointer_type == "mouse" { mouse_reach } else { finger_reach }
  if @first is some((x, y)) and (event.client_x - x).hypot(event.client_y - y) > reach {
    @first = none
  }

  @is_ignoring = @first is not none and ignore_second.running
  if @is_ignoring { event.stop_propagation() }
}

// This is where the focus would move. It's also the first that's heard of the browser's own count,
// which allows longer if the player has set their mouse that way.
fn follow_press(event: MouseEvent) {
  if @first is not none and event.detail > 1 { @is_ignoring = true }
  if @is_ignoring { event.prevent_default() }
}

fn end_press(event: MouseEvent) {
  if @is_ignoring and event.detail > 0 { event.stop_propagation() } else { @first = none }
  @is_ignoring = false
}
