import test_tabs { BrowserTab, css, wait }
import ./driving { clock, is_on, open_game, tally }

with test_tabs

// First light at 6:03, with one brick pulled.
fn open_game_under_way() -> BrowserTab {
  tab = open_game()
  tab.press("space")
  tab.press("space")
  wait(3200ms)
  tab
}

fn click_where_the_pointer_is(tab: BrowserTab) {
  tab.pointer_down()
  tab.pointer_up()
}

test "a second click in the very spot that paused the game carries it on" {
  tab = open_game_under_way()
  tab.hover("Pause")
  click_where_the_pointer_is(tab)
  wait(each(700ms, 1s))
  expect tab.is_visible("Paused")
  click_where_the_pointer_is(tab)
  expect not tab.is_visible("Start unbricking") and not tab.is_visible("Paused")
  expect clock(tab) == "6:03" and tally(tab) == ["66", "1", "0 of 10"]
  expect tab.is_focused("Pause")
  wait(1s)
  expect clock(tab) == "6:04"
}

const question = "Give up this unloading?"

fn expect_the_same_pause(tab: BrowserTab) {
  expect not tab.is_visible(question) and tab.is_visible("Paused")
  expect clock(tab) == "6:03" and tally(tab) == ["66", "1", "0 of 10"]
}

test "Start over asks first, and Escape or Keep going goes back to the same pause" {
  tab = open_game_under_way()
  expect not tab.is_visible("Start over")
  tab.click("Pause")
  tab.click("Start over")
  expect tab.is_visible(question) and tab.is_focused("Keep going")
  tab.press("p")
  wait(10s)
  tab.press("escape")
  expect_the_same_pause(tab)
  tab.click("Start over")
  tab.press("space")
  wait(2s)
  expect_the_same_pause(tab)
}

test "while the question is up, no stray click or key pulls a brick or restarts the clock" {
  tab = open_game_under_way()
  tab.click("Pause")
  tab.hover("Start over")
  for _ in 0..2 {
    click_where_the_pointer_is(tab)
    wait(700ms)
  }

  // The second click fell outside the question, so its buttons don't get these keys.
  expect not tab.is_focused("Keep going")
  for key in ["p", "space", "enter"] {
    tab.press(key)
    wait(2s)
  }

  tab.click("Keep going")
  expect_the_same_pause(tab)
}

test "giving up goes back to the first screen, and saves no record" {
  records = `{"bests":{"first_light":{"coins":30,"stars":1}}}`
  tab = open_game_under_way()
  tab.store(:local, "records", records)
  tab.click("Pause")
  tab.click("Start over")
  tab.click("Give up")
  expect tab.is_checked("First light") and tab.texts(css("fieldset small")) == ["30 coins"]
  expect tab.stored(:local, "records") == records
  tab.click("Start unbricking")
  expect clock(tab) == "6:00" and tally(tab) == ["67", "0", "0 of 10"]
}

test "Space works the button that was tabbed to, and pulls nothing" {
  tab = open_game()
  tab.press("space")
  for _ in ["Hurry", "Pause"] { tab.press("tab") }
  expect tab.is_focused("Pause")
  tab.press("space")
  expect tab.is_visible("Paused") and tally(tab)[0] == "67"
  tab.press("space")
  expect not tab.is_visible("Paused") and tally(tab)[0] == "67"
  tab.press("tab")
  tab.press("space")
  expect is_on(tab, "Mute") and tally(tab)[0] == "67"
}

test "clicking Mute leaves Space to the game" {
  tab = open_game()
  tab.press("space")
  tab.click("Mute")
  tab.press("space")
  expect is_on(tab, "Mute") and tally(tab) == ["66", "1", "0 of 10"]
}

test "after a click on Pause, one Space carries on and the next pulls a brick" {
  tab = open_game()
  tab.press("space")
  tab.click("Pause")
  tab.press("space")
  expect not tab.is_visible("Paused") and tally(tab) == ["67", "0", "0 of 10"]
  tab.press("space")
  expect not tab.is_visible("Paused") and tally(tab) == ["66", "1", "0 of 10"]
}

test "Space starts the game after a firing is chosen by the arrow keys, a click or a tap" {
  way = each("arrow", "click", "tap")
  tab = open_game()
  tab.press("tab")
  expect tab.is_focused("Mute")
  match way {
    "click" => tab.click("Kitchen ware")
    "tap" => tab.tap("Kitchen ware")
    else => for key in ["tab", "down"] { tab.press(key) }
  }

  tab.press("space")
  expect clock(tab) == "5:50" and not is_on(tab, "Mute")
}

test "Space starts the game after the results, though Mute was tabbed to before them" {
  set_time_limit(120s)
  (way_out, first_time) = each(("Try again", "6:20"), ("Next firing", "5:15"), ("escape", "6:20"))
  tab = open_game()
  tab.click("Overslept")
  tab.click("Start unbricking")
  while not tab.is_focused("Mute") { tab.press("shift+tab") }
  wait(103s)
  if way_out == "escape" { tab.press("escape") } else { tab.press_in(way_out, "space") }
  tab.press("space")
  expect not is_on(tab, "Mute") and clock(tab) == first_time
}

test "a held key works a button once, and only the one that it went down on" {
  key = each("space", "enter")
  tab = open_game()
  tab.click("Start unbricking")
  tab.key_down(key)
  tab.press("shift+tab")
  tab.key_repeat(key)
  tab.key_up(key)
  expect tally(tab)[1] == "1" and not is_on(tab, "Mute")
  hurrying = css("[aria-label=Hurry][aria-pressed=true]")
  signs: List<(Text, Text)> = [("Pause", "Paused"), ("Hurry", hurrying), ("Start over", question)]
  for (button, sign) in signs {
    tab.press("shift+tab")
    expect tab.is_focused(button)
    tab.key_down(key)
    for _ in 0..3 {
      wait(300ms)
      tab.key_repeat(key)
    }

    tab.key_up(key)
    expect tab.is_visible(sign) and tally(tab)[1] == "1"
  }
}

test "after a click or a tap on Keep going, Space carries on, though Start over was tabbed to" {
  tab = open_game()
  for key in ["space", "p"] { tab.press(key) }
  while not tab.is_focused("Start over") { tab.press("tab") }
  tab.press("enter")
  if each(false, true) { tab.tap("Keep going") } else { tab.click("Keep going") }
  tab.press("space")
  expect not tab.is_visible(question) and not tab.is_visible("Paused")
  expect tally(tab) == ["67", "0", "0 of 10"]
}
