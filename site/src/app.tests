import test_tabs { becomes_true, css, wait }
import ./driving { clock, is_on, open_game, tally }

with test_tabs

test "the clock waits for the first press, which pulls nothing" {
  tab = open_game()
  wait(3s)
  tab.click("Start unbricking")
  expect clock(tab) == "6:00" and tab.is_visible("120 min to market")
  wait(3500ms)
  expect clock(tab) == "6:03" and tab.is_visible("117 min to market")
  expect tally(tab) == ["67", "0", "0 of 10"]
}

test "each pot is listed with its thickness, its heat and its limit" {
  tab = open_game()
  tab.press("space")
  expect tab.texts(css(".wares .name"))
    == ["Celadon bowl 3 mm", "Cobalt jug 5 mm", "Honey teapot 7 mm"]

  // The bars fill to two thirds of 11%, 15% and 19%, which are the pots' paces in a sealed kiln.
  for (row, width) in [(1, "7%"), (2, "10%"), (3, "12%")] {
    style = tab.attribute(css(".wares li:nth-child({row}) .pace > div"), "style") else ""
    expect style.contains(" {width}")
  }

  wait(10050ms)

  // Each is at 20 + 680 * (1 - 90 / (10,000 * (mm + 12))) ^ 100, rounded up.
  expect tab.texts(css(".wares .degrees")) == ["661°", "665°", "669°"]
  expect tab.texts(css(".wares .state"))[0] == "Losing 3° a minute, can bear 40°"
}

test "the space bar, the picture and the button each pull exactly one brick" {
  way = each("space", "picture", "button", "enter")
  tab = open_game()
  tab.click("Start unbricking")
  match way {
    "picture" => tab.click(css("#kiln"))
    "button" => tab.click("Pull the brick")
    else => tab.press_in(css("#press"), way)
  }

  expect tally(tab) == ["66", "1", "0 of 10"]
}

test "a right click pulls nothing" {
  tab = open_game()
  tab.press("space")
  tab.right_click(css("#kiln"))
  tab.right_click("Pull the brick")
  expect tally(tab) == ["67", "0", "0 of 10"]
}

test "a pause stops the clock, and the press that ends it pulls nothing" {
  tab = open_game()
  tab.press("space")
  wait(2500ms)
  tab.press("p")
  wait(5s)
  expect tab.is_visible("Carry on") and clock(tab) == "6:02"
  tab.press("space")
  wait(1s)
  expect clock(tab) == "6:03" and tally(tab)[1] == "0"
}

test "a slow frame counts for only a tenth of a second" {
  tab = open_game()
  tab.set_frame_rate(1)
  wait(1s)
  tab.press("space")
  wait(25s)
  expect clock(tab) == "6:02" and tab.is_visible("118 min to market")
}

test "leaving the tab pauses the game" {
  tab = open_game()
  tab.press("space")
  tab.hide()
  wait(10s)
  tab.show()
  wait(2s)
  expect tab.is_visible("Carry on") and clock(tab) == "6:00"
}

test "a change in the page's visibility pauses the game, even with no loss of focus" {
  tab = open_game()
  tab.press("space")
  expect not tab.is_visible("Paused")

  // `hide` would blur the window too. This bubbles up to it, as the document's own event does.
  tab.fire_event(css("#kiln"), "visibilitychange")
  expect tab.is_visible("Paused")
}

test "leaving the window pauses the game, though the page is still in view" {
  tab = open_game()
  tab.press("space")
  for _ in ["Hurry", "Pause", "Mute", "Pull"] { tab.press("tab") }
  wait(1500ms)
  expect tab.is_focused(css("#press")) and not tab.is_visible("Paused") and clock(tab) == "6:01"

  // Tabbing past the last control takes the focus out of the window, as choosing another one does.
  tab.press("tab")
  expect becomes_true(30s, () => tab.is_visible("Paused"))
  paused_at = clock(tab)
  wait(10s)
  expect tab.is_visible("Carry on") and clock(tab) == paused_at
}

test "P ends a pause as well as starting one, but doesn't start a game" {
  tab = open_game()
  tab.press("p")
  tab.press("p")
  expect tab.is_visible("Start unbricking")
  tab.press("space")
  tab.press("p")
  expect tab.is_visible("Paused")
  tab.press("p")
  wait(1500ms)
  expect not tab.is_visible("Paused") and clock(tab) == "6:01"
}

test "starting over rebuilds the wall and winds back the clock" {
  tab = open_game()
  tab.press("space")
  tab.press("space")
  wait(2s)
  tab.click("Pause")
  tab.click("Start over")
  tab.click("Give up")
  tab.click("Start unbricking")
  expect tally(tab) == ["67", "0", "0 of 10"] and clock(tab) == "6:00"
}

test "on a phone, all seven pots are in view and a tap pulls one brick" {
  tab = open_game(pointer: :finger)
  tab.resize(390, 760)
  tab.click("The great fair")
  tab.tap("Start unbricking")
  tab.tap(css("#press"))
  expect tally(tab) == ["66", "1", "0 of 10"]
  (pots, button) = (tab.bounding_box(css(".wares")), tab.bounding_box(css("#press")))
  expect pots.y + pots.height <= tab.bounding_box(css(".tally")).y
  expect button.y + button.height <= 760.0 and not tab.overflows_horizontally(css("html"))
}

test "muting is remembered, and doesn't start the game" {
  tab = open_game()
  expect not is_on(tab, "Mute")
  tab.press("m")
  expect tab.is_visible("Start unbricking")
  tab.reload()
  expect is_on(tab, "Mute")
  tab.click("Mute")
  expect not is_on(tab, "Mute")
}

test "a held key pulls only one brick" {
  (key, is_on_button) = each(("space", false), ("space", true), ("enter", true))
  tab = open_game()
  tab.press("space")
  if is_on_button { tab.focus(css("#press")) }
  tab.key_down(key)
  for _ in 0..10 {
    wait(300ms)
    tab.key_repeat(key)
  }

  tab.key_up(key)
  expect tally(tab)[1] == "1"
}

test "random clicks and keys never break the page" {
  set_time_limit(120s)
  tab = open_game()
  tab.run_random_steps(60)
  expect tab.is_visible(css("#press"))
}
