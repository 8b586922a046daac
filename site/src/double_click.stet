// A click that closes the question or the results uncovers the kiln or the panel, where the rest of
// a double click would land. Stet drops that if it's on a control, but the kiln is a canvas. So for
// a moment, presses in that spot reach nothing.
import browser
import ./rules/geometry { Point }

const double_click_time = 500ms

// This is in pixels. A finger doesn't come down twice in just the same place.
const spot_radius = 48.0

var dead_spot: Point? = none

// This is settled as a press begins, since its click may come after the time is up.
var is_ignoring_press = false

// The window hears each event before any element does, so this covers every control. It's a
// mousedown that would move the focus.
task ignore_second_clicks {
  window.on_pointerdown(event => begin_press(event), capture: true)
  window.on_mousedown(event => drop_if_ignored(event), capture: true)
  window.on_click(event => end_press(event), capture: true)
  await until false
}

fn begin_press(event: MouseEvent) {
  @is_ignoring_press = @dead_spot is some(spot) and spot.distance_to(place_of(event)) <= spot_radius
  drop_if_ignored(event)
}

fn end_press(event: MouseEvent) {
  // A click with no count comes from a keyboard.
  if event.detail == 0 { return }
  drop_if_ignored(event)
  if not @is_ignoring_press and is_on_a_dialog_button(event) { deaden(place_of(event)) }
  @is_ignoring_press = false
}

fn drop_if_ignored(event: MouseEvent) {
  if not @is_ignoring_press { return }
  event.prevent_default()
  event.stop_propagation()
}

action deaden(spot: Point) {
  restart if running

  @dead_spot = spot
  await sleep(double_click_time)
  @dead_spot = none
}

fn place_of(event: MouseEvent) -> Point { Point { x: event.client_x, y: event.client_y } }

pub fn is_on_a_dialog_button(event: MouseEvent) -> Bool {
  event.target?.as<browser.Element>()?.closest("dialog button") is not none
}
