// A game in progress is given up only when the player has been asked, and has said so.
import test_tabs { BrowserTab, css, wait }
import ../driving { click_where_the_pointer_is, clock, open_game_under_way, question, tally }

with test_tabs

fn expect_the_same_pause(tab: BrowserTab) {
  expect not tab.is_visible(question) and tab.is_visible("Paused")
  expect clock(tab) == "6:03" and tally(tab) == ["66", "1", "0 of 10"]
}

test "Start over asks first, and Escape or Keep going goes back to the same pause" {
  tab = open_game_under_way()
  expect not tab.is_visible("Start over")
  tab.click("Pause")
  tab.click("Start over")
  expect tab.is_visible(question) and tab.is_focused("Keep going")
  tab.press("p")
  wait(10s)
  tab.press("escape")
  expect_the_same_pause(tab)
  tab.click("Start over")
  tab.press("space")
  wait(2s)
  expect_the_same_pause(tab)
}

test "while the question is up, no stray click or key pulls a brick or restarts the clock" {
  tab = open_game_under_way()
  tab.click("Pause")
  tab.hover("Start over")
  for _ in 0..2 {
    click_where_the_pointer_is(tab)
    wait(700ms)
  }

  // The second click fell outside the question, so its buttons don't get these keys.
  expect not tab.is_focused("Keep going")
  for key in ["p", "space", "enter"] {
    tab.press(key)
    wait(2s)
  }

  tab.click("Keep going")
  expect_the_same_pause(tab)
}

test "giving up goes back to the first screen, and saves no record" {
  records = `{"bests":{"first_light":{"coins":30,"stars":1}}}`
  tab = open_game_under_way()
  tab.store(:local, "records", records)
  tab.click("Pause")
  tab.click("Start over")
  tab.click("Give up")
  expect tab.is_checked("First light") and tab.texts(css("fieldset small")) == ["30 coins"]
  expect tab.stored(:local, "records") == records
  tab.click("Start unbricking")
  expect clock(tab) == "6:00" and tally(tab) == ["67", "0", "0 of 10"]
}
