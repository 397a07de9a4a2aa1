// All that guards against the second half of a double click or tap.
//
// If the first half puts another control in its place, Stet itself drops the second's click for
// half a second, from a mouse or a finger. That leaves three gaps, and each needs its own guard.
//
// 1. A finger or a pen. Stet misses a second tap that a slow phone hears late, or that lands on the
//    slider. `guard_page` and `guard_slider` drop it, by when the taps were made.
// 2. A mouse, or a finger that the first guard lets through. After Remove, the second half would
//    still move the focus. `hold_focus_after` and `keep_held_focus` stop that.
// 3. A mouse or a finger. After Hint, a second half that takes over half a second would take the
//    focus from the question's safe answer. `GuardedQuestion` keeps it there.
import browser
import page { Rect }
import widgets/dialog

const double_press_ms = 500.0

// The box is where the control was when it was tapped.
data Tap { control: Element, box: Rect, x: F64, y: F64, time_ms: F64 }

var last_counted: Tap? = none

pub fn guard_page() {
  // It's the mousedown that would move the focus.
  window.on_mousedown(event => drop_if_second(event, event.client_x, event.client_y), capture: true)
  window.on_click(event => hear_click(event), capture: true)
}

// A slider moves as soon as it's touched. To hear every touch in the window would slow scrolling.
pub fn guard_slider(slider: Element) {
  slider.on_touchstart(event => {
    for touch in event.changed_touches { drop_if_second(event, touch.client_x, touch.client_y) }
  }, passive: false)
}

// Stet never misses a mouse's second click, since the browser counts those.
fn hear_click(event: browser.PointerEvent) {
  if event.pointer_type is not ("touch" | "pen") { return }
  (x, y) = (event.client_x, event.client_y)
  if not drop_if_second(event, x, y) { @last_counted = tap_at(event, x, y) }
}

fn drop_if_second(event: Event, x: F64, y: F64) -> ignorable Bool {
  first = @last_counted else return false
  if event.time_stamp - first.time_ms >= double_press_ms { return false }
  if first.control.contains(event.target_element) { return false }

  // A finger never lands twice on the same spot, so either tap may be just off the other's control.
  is_in_its_place = covers(first.box, x, y)
    or (tap_at(event, x, y) is some(second) and covers(second.box, first.x, first.y))
  if is_in_its_place {
    event.prevent_default()
    event.stop_propagation()
  }

  is_in_its_place
}

fn tap_at(event: Event, x: F64, y: F64) -> Tap? {
  control = try event.target_element?.closest("a, button, input, dialog")
  drawn = control.get_bounding_client_rect()
  box = Rect { x: drawn.x, y: drawn.y, width: drawn.width, height: drawn.height }
  Tap { control, box, x, y, time_ms: event.time_stamp }
}

fn covers(box: Rect, x: F64, y: F64) -> Bool {
  box.x < x < box.x + box.width and box.y < y < box.y + box.height
}

var focus_held_at_ms: F64? = none

// For the next half second no press moves the focus, though a click still counts. A list that has
// closed up may have left anything under the pointer, or nothing.
pub fn hold_focus_after(press: PointerEvent) { @focus_held_at_ms = press.time_stamp }

pub fn keep_held_focus(press: PointerEvent) {
  then = @focus_held_at_ms else return
  if press.time_stamp - then < double_press_ms { press.prevent_default() }
}

// The question before a reveal, in which no press ever moves the focus.
pub view GuardedQuestion() {
  <div on.mousedown={event.prevent_default()}><dialog.ConfirmDialog/></div>
}
