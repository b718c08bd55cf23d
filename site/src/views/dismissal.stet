// A dialog goes at the first half of a double click, which would leave the second to whatever was
// behind it. This keeps that click from every control, whichever dialog it was. A handler that acts
// on a pointer, without waiting for its click, has to ask `is_second_half`. Stet drops some double
// presses by itself, but not those, nor a click after one outside a dialog.
import browser
import page
import ./controls { double_click_time }

data Release { time: F64, x: F64, y: F64 }

var last_on_dialog: Release? = none
var is_ignoring = false

pub fn is_second_half(press: PointerEvent) -> Bool {
  first = @last_on_dialog else return false

  // A finger's two taps may be this many pixels apart, and a mouse hardly moves.
  reach = if press.touch or press.pen { 100.0 } else { 20.0 }
  press.time_stamp - first.time < double_click_time
    and (press.client_x - first.x).hypot(press.client_y - first.y) <= reach
    and not page.exists(":modal")
}

pub fn note_press(event: PointerEvent) { @is_ignoring = is_second_half(event) }

pub fn note_release(event: PointerEvent) {
  if not page.exists(":modal") { return }
  @last_on_dialog = Release { time: event.time_stamp, x: event.client_x, y: event.client_y }
}

// The mousedown would move the focus, or select a word.
task ignore_second_half {
  window.on_mousedown(event => if @is_ignoring { event.prevent_default() }, capture: true)
  window.on_click(event => filter_click(event), capture: true)
  await sleep(forever)
}

fn filter_click(click: MouseEvent) {
  is_from_key = click.detail == 0
  if is_from_key or not @is_ignoring { return }
  @is_ignoring = false
  click.prevent_default()
  click.stop_propagation()
}
