// A click that closes the question or the results uncovers whatever lay beneath its button.
import test_tabs { BrowserTab, css, wait }
import ../driving { Pointer, big_button, open_game, tally }

with test_tabs

test "a double click on Give up leaves the first screen showing" {
  tab = open_game()
  tab.resize(1920, 1080)
  for key in ["space", "p"] { tab.press(key) }
  tab.click("Start over")
  wait(1s)
  tab.double_click("Give up")
  expect big_button(tab) == "Start unbricking"
}

// `leads_to` is what the big button says afterward, and `chosen` is the firing if one's on offer.
table DialogButton | label: Str    | leads_to: Str      | chosen: Str? {
  give_up          | "Give up"     | "Start unbricking" | "Overslept"
  keep_going       | "Keep going"  | "Carry on"         | none
  try_again        | "Try again"   | "Start unbricking" | "Overslept"
  next             | "Next firing" | "Start unbricking" | "The great fair"
}

// Plays Overslept until the button shows, and gives its middle in a window of this size.
fn bring_up(tab: BrowserTab, button: DialogButton, width: Int, height: Int) -> (F64, F64) {
  // A small window is quicker to draw.
  tab.resize(320, 256)
  tab.reload()
  tab.set_frame_rate(10)
  tab.click("Overslept")
  tab.press("space")
  if button is :give_up | :keep_going {
    tab.press("p")
    tab.press_in("Start over", "enter")
  } else {
    tab.press("h")
    wait(27s)
  }

  tab.resize(width, height)
  wait(500ms)
  box = tab.bounding_box(button.label)
  (box.x + box.width / 2.0, box.y + box.height / 2.0)
}

fn press_at(tab: BrowserTab, pointer: Pointer, x: F64, y: F64, held: Duration = 0ms) {
  front = if tab.is_visible(css("dialog")) { css("dialog") } else { css(".game") }
  corner = tab.bounding_box(front)
  if pointer == :finger {
    tab.finger_down(front, x - corner.x, y - corner.y)
    wait(held)
    tab.finger_up()
  } else {
    tab.point_at(front, x - corner.x, y - corner.y)
    tab.pointer_down()
    wait(held)
    tab.pointer_up()
  }
}

fn all_that_shows(tab: BrowserTab) -> (Text, List<Text>) {
  (tab.screen(), tab.texts(css("label:has(:focus), button:focus")))
}

// In one or another of these, a button lies over the kiln, the big button, a firing or a gauge.
const overlapping_windows: List<(Int, Int)> = [(1920, 1080), (1280, 800), (360, 640), (640, 360)]

fn expect_one_effect(button: DialogButton, pointer: Pointer) {
  tab = open_game(pointer: pointer)
  for (width, height) in overlapping_windows {
    (x, y) = bring_up(tab, button, width, height)
    press_at(tab, pointer, x, y)
    expect big_button(tab) == button.leads_to
    if button.chosen is some(firing) { expect tab.is_checked(firing) }
    after_one = all_that_shows(tab)
    wait(150ms)
    press_at(tab, pointer, x, y)
    expect (width, all_that_shows(tab)) == (width, after_one)

    // This one strays a little, begins just in time, and ends after the half second is up.
    wait(300ms)
    press_at(tab, pointer, x + 8.0, y - 8.0, held: 100ms)
    expect (width, all_that_shows(tab)) == (width, after_one)
    press_at(tab, pointer, 20.0, 20.0)
    expect not tab.is_visible("Paused") and tally(tab) == ["67", "0", "0 of 10"]
  }
}

test "a second or third press on a button of the question does nothing" {
  set_time_limit(240s)
  expect_one_effect(each(DialogButton.give_up, :keep_going), each(Pointer.mouse, :finger))
}

test "a second or third press on a button of the results does nothing" {
  set_time_limit(400s)
  expect_one_effect(each(DialogButton.try_again, :next), each(Pointer.mouse, :finger))
}

test "a second press is ignored 46 pixels from the first, and counts 50 pixels from it" {
  set_time_limit(120s)
  pointer = each(Pointer.all)
  tab = open_game(pointer: pointer)
  for distance in [46.0, 50.0] {
    (x, y) = bring_up(tab, :give_up, 1920, 1080)
    press_at(tab, pointer, x, y)
    wait(150ms)
    press_at(tab, pointer, x - distance, y)
    expect (big_button(tab) == "Start unbricking") == (distance == 46.0)
  }

  expect tally(tab) == ["67", "0", "0 of 10"]
}

test "half a second later, a press in the very same spot counts" {
  set_time_limit(120s)
  pointer = each(Pointer.mouse, :finger)
  tab = open_game(pointer: pointer)
  (x, y) = bring_up(tab, :give_up, 1280, 800)
  press_at(tab, pointer, x, y)
  wait(510ms)
  press_at(tab, pointer, x, y)
  press_at(tab, pointer, x, y)
  expect tally(tab) == ["66", "1", "0 of 10"]
}

test "keys work at once after a click on one, and so does a press on the kiln in play" {
  set_time_limit(240s)
  (button, key) = each(
    (DialogButton.give_up, "space"),
    (:keep_going, "p"),
    (:try_again, "space"),
    (:next, "space"),
  )
  tab = open_game()
  (x, y) = bring_up(tab, button, 1280, 800)
  press_at(tab, :mouse, x, y)
  tab.press(key)
  expect not tab.is_visible("Paused") and tally(tab) == ["67", "0", "0 of 10"]
  press_at(tab, :mouse, 20.0, 20.0)
  expect tally(tab) == ["66", "1", "0 of 10"]
}

test "a click isn't ignored after one of them was worked by a key" {
  tab = open_game()
  (x, y) = bring_up(tab, :give_up, 1280, 800)
  tab.press_in("Give up", "enter")
  press_at(tab, :mouse, x, y)
  expect tally(tab) == ["67", "0", "0 of 10"]
}
