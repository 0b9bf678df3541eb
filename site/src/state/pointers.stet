// What pointers do anywhere in the window. This only watches, and hand.stet decides what that means
// for a press.
import browser
import ../rules/geometry { Point }

const double_click_ms = 500.0
const double_click_pixels = 30.0

// This is its bit among the buttons that are down.
const main_button = 1

data Click { at: Point, time: F64 }

var last_button_click: Click? = none

var fingers = Set<Int>()

// This is true from when a second finger lands until they've all lifted.
pub var has_second_finger = false

pub fn listen() {
  window.on_pointerdown(event => note_click(event), capture: true)
  window.on_pointerup(event => note_click(event), capture: true)
  window.on_pointerdown(event => note_landing(event), capture: true)
  window.on_pointerup(event => note_lifting(event), capture: true)
  window.on_pointercancel(event => note_lifting(event), capture: true)
}

// A dialog's backdrop closes it, as a button would.
fn note_click(event: browser.PointerEvent) {
  if event.target?.as<Element>()?.closest("button, dialog") is none { return }
  @last_button_click = Click {
    at: Point { x: event.client_x, y: event.client_y },
    time: window.performance.now(),
  }
}

// The first half of a double click may have taken its button away, and left the dish in its place.
pub fn repeats_button_click(press: PointerEvent) -> Bool {
  @last_button_click is some(first)
    and press.time_stamp - first.time <= double_click_ms
    and first.at.distance_to(Point { x: press.client_x, y: press.client_y }) <= double_click_pixels
}

// This is never true of a finger, which has no buttons.
pub fn is_main_button_up(event: PointerEvent) -> Bool {
  mouse = browser.event_of(event.handle)?.as<MouseEvent>()
  not event.touch and mouse is some(state) and (state.buttons & main_button) == 0
}

fn note_landing(event: browser.PointerEvent) {
  if event.pointer_type != "touch" { return }

  // A primary finger is the only one down, even if the page never heard another lift.
  if event.is_primary { @fingers.clear() }
  @fingers.add(event.pointer_id)
  @has_second_finger = @fingers.size > 1
}

fn note_lifting(event: browser.PointerEvent) {
  @fingers.swap_remove(event.pointer_id)
  if @fingers.is_empty() { @has_second_finger = false }
}
