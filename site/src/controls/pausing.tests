// What begins a pause, what ends it, and what stands still meanwhile.
import test_tabs { becomes_true, css, wait }
import ../driving {
  click_where_the_pointer_is, clock, is_on, open_game, open_game_under_way, start_hurried, tally,
}

with test_tabs

test "a pause stops the clock, and the press that ends it pulls nothing" {
  tab = open_game()
  tab.press("space")
  wait(2500ms)
  tab.press("p")
  wait(5s)
  expect tab.is_visible("Carry on") and clock(tab) == "6:02"
  tab.press("space")
  wait(1s)
  expect clock(tab) == "6:03" and tally(tab)[1] == "0"
}

test "P ends a pause as well as starting one, but doesn't start a game" {
  tab = open_game()
  tab.press("p")
  tab.press("p")
  expect tab.is_visible("Start unbricking")
  tab.press("space")
  tab.press("p")
  expect tab.is_visible("Paused")
  tab.press("p")
  wait(1500ms)
  expect not tab.is_visible("Paused") and clock(tab) == "6:01"
}

test "a second click in the very spot that paused the game carries it on" {
  tab = open_game_under_way()
  tab.hover("Pause")
  click_where_the_pointer_is(tab)
  wait(each(700ms, 1s))
  expect tab.is_visible("Paused")
  click_where_the_pointer_is(tab)
  expect not tab.is_visible("Start unbricking") and not tab.is_visible("Paused")
  expect clock(tab) == "6:03" and tally(tab) == ["66", "1", "0 of 10"]
  expect tab.is_focused("Pause")
  wait(1s)
  expect clock(tab) == "6:04"
}

test "leaving the tab pauses the game" {
  tab = open_game()
  tab.press("space")
  tab.hide()
  wait(10s)
  tab.show()
  wait(2s)
  expect tab.is_visible("Carry on") and clock(tab) == "6:00"
}

test "a change in the page's visibility pauses the game, even with no loss of focus" {
  tab = open_game()
  tab.press("space")
  expect not tab.is_visible("Paused")

  // `hide` would blur the window too. This bubbles up to it, as the document's own event does.
  tab.fire_event(css("#kiln"), "visibilitychange")
  expect tab.is_visible("Paused")
}

test "leaving the window pauses the game, though the page is still in view" {
  tab = open_game()
  tab.press("space")
  for _ in ["Hurry", "Pause", "Mute", "Pull"] { tab.press("tab") }
  wait(1500ms)
  expect tab.is_focused(css("#press")) and not tab.is_visible("Paused") and clock(tab) == "6:01"

  // Tabbing past the last control takes the focus out of the window, as choosing another one does.
  tab.press("tab")
  expect becomes_true(30s, () => tab.is_visible("Paused"))
  paused_at = clock(tab)
  wait(10s)
  expect tab.is_visible("Carry on") and clock(tab) == paused_at
}

test "H works during a pause, which stays stopped, but not while the question is up" {
  tab = start_hurried(:first_light)
  wait(2s)
  tab.press("p")
  for is_hurried in [false, true] {
    tab.press("h")
    wait(1s)
    expect is_on(tab, "Hurry") == is_hurried and tab.is_visible("Paused") and clock(tab) == "6:08"
  }

  tab.hover("Start over")
  tab.click("Start over")
  tab.press("h")
  expect is_on(tab, "Hurry")

  // After a stray click outside the question, keys go to the page.
  wait(700ms)
  tab.pointer_down()
  tab.pointer_up()
  expect not tab.is_focused("Keep going")
  tab.press("h")
  tab.click("Keep going")
  expect is_on(tab, "Hurry")
  tab.click("Carry on")
  wait(2s)
  expect clock(tab) == "6:16 ×4"
}
