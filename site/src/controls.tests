import test_tabs { BrowserTab, css, wait }
import ./driving { open_game, tally }

with test_tabs

fn time(tab: BrowserTab) -> Text { tab.texts(css(".clock strong"))[0] }

// First light at 6:03, with one brick pulled.
fn open_game_under_way() -> BrowserTab {
  tab = open_game()
  tab.press("space")
  tab.press("space")
  wait(3200ms)
  tab
}

fn click_where_the_pointer_is(tab: BrowserTab) {
  tab.pointer_down()
  tab.pointer_up()
}

test "a second click in the very spot that paused the game carries it on" {
  tab = open_game_under_way()
  tab.hover("Pause")
  click_where_the_pointer_is(tab)
  wait(each(700ms, 1s))
  expect tab.is_visible("Paused")
  click_where_the_pointer_is(tab)
  expect not tab.is_visible("Start unbricking") and not tab.is_visible("Paused")
  expect time(tab) == "6:03" and tally(tab) == ["66", "1", "0 of 10"]
  expect tab.is_focused("Pause")
  wait(1s)
  expect time(tab) == "6:04"
}
