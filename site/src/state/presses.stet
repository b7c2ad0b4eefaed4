// Keeps the second half of a double click or tap from reaching what a dialog had covered.
import browser
import ./dialogs

// A second press comes within this many milliseconds of the first, and a finger's width of it.
const double_time = 500.0
const double_reach = 44.0

// The events' own times are compared, since opening a large shell delays their handlers.
data Lift { x: F64, y: F64, time: F64 }

var last_in_dialog: Lift? = none

// Whether the press that's under way was meant for a dialog.
var is_for_dialog = false

// Whatever acts on `pointerdown`, and not on a click, has to ask this itself.
pub fn is_second(event: PointerEvent) -> Bool {
  first = @last_in_dialog else return false
  event.time_stamp - first.time <= double_time
    and (event.client_x - first.x).abs() <= double_reach
    and (event.client_y - first.y).abs() <= double_reach
}

pub fn press(event: PointerEvent) { @is_for_dialog = dialogs.is_any_open or is_second(event) }

pub fn lift(event: PointerEvent) {
  if dialogs.is_any_open {
    @last_in_dialog = Lift { x: event.client_x, y: event.client_y, time: event.time_stamp }
  }
}

// A second press moves no focus, and clicks nothing.
pub fn hold_back_clicks() {
  window.on_mousedown(event => hold_back(event), capture: true)
  window.on_click(event => {
    // A click that a key makes has a count of 0.
    if event.detail > 0 { hold_back(event) }
    @is_for_dialog = false
  }, capture: true)
}

fn hold_back(event: browser.Event) {
  if @is_for_dialog and not dialogs.is_any_open {
    event.stop_propagation()
    event.prevent_default()
  }
}
