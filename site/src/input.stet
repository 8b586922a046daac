// Who gets each key and each click: the game, one of the buttons, or nobody.
import browser
import widgets/shortcuts
import ./rules/geometry { Point }
import ./session
import ./sound

// The window hears each event before any element does, so this covers every control. It's a
// mousedown that would move the focus.
task listen {
  window.on_keydown(event => begin_key(event), capture: true)
  window.on_pointerdown(event => begin_press(event), capture: true)
  window.on_mousedown(event => drop_if_ignored(event), capture: true)
  window.on_click(event => end_press(event), capture: true)
  await until false
}

// A button that's worked by a key gets a click too, but one with no count.
fn is_from_keyboard(click_count: Int) -> Bool { click_count == 0 }

fn comes_from(event: Event, selector: Literal) -> Bool {
  event.target?.as<browser.Element>()?.closest(selector) is not none
}

// The game's keys and its one button

pub type Shortcut = press | hurry | pause | mute

pub live commands: List<shortcuts.Command<Shortcut>> = [
  shortcuts.Command { id: :press, label: "Pull", keys: "space" },
  shortcuts.Command { id: :hurry, label: "Hurry", keys: "h" },
  shortcuts.Command { id: :pause, label: "Pause", keys: "p" },
  shortcuts.Command { id: :mute, label: "Mute", keys: "m" },
]

var listener = shortcuts.Listener()

// The listener gets the repeats of a held key too, which keeps the browser from acting on them.
pub fn run_shortcut(event: KeyEvent) {
  shortcut = @listener.press(event, @commands) else return
  if event.repeat { return }
  match shortcut {
    :press => session.press()
    :hurry => session.toggle_hurry()
    :pause => session.toggle_pause()
    :mute => sound.toggle()
  }
}

// Timing matters, so a pointer acts as it goes down, and its click does nothing more. These take
// just the field that they need, since passing a whole PointerEvent makes the browser lay out the
// page to measure it.
pub fn press_by_pointer(mouse_button: Int) {
  if mouse_button == 0 { session.press() }
}

pub fn press_by_keyboard(click_count: Int) {
  if is_from_keyboard(click_count) { session.press() }
}

// The small buttons, which share the space bar with the game

pub type SmallButton = start_over | hurry | pause | mute

var last_focused: SmallButton? = none

// A click gives a button the focus, just as the Tab key does, but mustn't give it the space bar.
var clicked: SmallButton? = none

pub fn notice_focus(button: SmallButton) { @last_focused = button }

pub fn notice_click(button: SmallButton) { @clicked = button }

// Tabbing within a dialog reaches none of them.
fn begin_key(event: KeyboardEvent) {
  if event.key == "Tab" and not comes_from(event, "dialog") { @clicked = none }
}

// Space works one that was reached by the keyboard. Otherwise the key goes on to the shortcuts.
pub fn offer_space(button: SmallButton, event: KeyEvent) {
  if @clicked != button and not event.repeat { event.stop_propagation() }
}

// Clicks on the buttons of a dialog

// A click that closes the question or the results uncovers the kiln or the panel, where the rest of
// a double click would land. Stet drops that if it's on a control, but the kiln is a canvas. So for
// a moment, presses in that spot reach nothing.
var dead_spot: Point? = none

const double_click_time = 500ms

// This is in pixels. A finger doesn't come down twice in just the same place.
const spot_radius = 48.0

// This is settled as a press begins, since its click may come after the time is up.
var is_ignoring_press = false

fn begin_press(event: MouseEvent) {
  @is_ignoring_press = @dead_spot is some(spot) and spot.distance_to(place_of(event)) <= spot_radius
  drop_if_ignored(event)
}

fn end_press(click: MouseEvent) {
  if is_from_keyboard(click.detail) { return }
  drop_if_ignored(click)
  if comes_from(click, "dialog button") {
    // The dialog hands the focus back to the button that last had it, as if that had been clicked.
    @clicked = @last_focused
    if not @is_ignoring_press { deaden(place_of(click)) }
  }

  @is_ignoring_press = false
}

fn drop_if_ignored(event: MouseEvent) {
  if not @is_ignoring_press { return }
  event.prevent_default()
  event.stop_propagation()
}

action deaden(spot: Point) {
  restart if running

  @dead_spot = spot
  await sleep(double_click_time)
  @dead_spot = none
}

fn place_of(event: MouseEvent) -> Point { Point { x: event.client_x, y: event.client_y } }
