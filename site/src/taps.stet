// Drops the second half of a double tap, if the first has put something else in its place. Stet
// does that too, but not on a phone so slow that it hears the second half late. So this goes by
// when the taps were made.
import browser
import page { Rect }

const double_tap_ms = 500.0

// The box is where the control was when it was tapped.
data Tap { control: Element, box: Rect, x: F64, y: F64, time_ms: F64 }

var last_counted: Tap? = none

pub fn guard_page() {
  // It's the mousedown that would move the focus.
  window.on_mousedown(event => drop_if_second(event, event.client_x, event.client_y), capture: true)
  window.on_click(event => hear_click(event), capture: true)
}

// A slider moves as soon as it's touched. To hear every touch in the window would slow scrolling.
pub fn guard_slider(slider: Element) {
  slider.on_touchstart(event => {
    for touch in event.changed_touches { drop_if_second(event, touch.client_x, touch.client_y) }
  }, passive: false)
}

// A mouse needs no help, since the browser counts its clicks.
fn hear_click(event: browser.PointerEvent) {
  if event.pointer_type is not ("touch" | "pen") { return }
  (x, y) = (event.client_x, event.client_y)
  if not drop_if_second(event, x, y) { @last_counted = tap_at(event, x, y) }
}

fn drop_if_second(event: Event, x: F64, y: F64) -> ignorable Bool {
  first = @last_counted else return false
  if event.time_stamp - first.time_ms >= double_tap_ms { return false }
  if first.control.contains(event.target_element) { return false }

  // A finger never lands twice on the same spot, so either tap may be just off the other's control.
  is_in_its_place = covers(first.box, x, y)
    or (tap_at(event, x, y) is some(second) and covers(second.box, first.x, first.y))
  if is_in_its_place {
    event.prevent_default()
    event.stop_propagation()
  }

  is_in_its_place
}

fn tap_at(event: Event, x: F64, y: F64) -> Tap? {
  control = try event.target_element?.closest("a, button, input, dialog")
  drawn = control.get_bounding_client_rect()
  box = Rect { x: drawn.x, y: drawn.y, width: drawn.width, height: drawn.height }
  Tap { control, box, x, y, time_ms: event.time_stamp }
}

fn covers(box: Rect, x: F64, y: F64) -> Bool {
  box.x < x < box.x + box.width and box.y < y < box.y + box.height
}
