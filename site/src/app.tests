import test_tabs { css, open_tab, wait }
import ./driving { open_game }

with test_tabs

test "the example in README.md runs as shown" {
  tab = open_tab("/")
  tab.press("space")
  tab.press("space")
  wait(3500ms)
  expect tab.texts(css(".clock strong, .tally dd")) == ["6:03", "66", "1", "0 of 10"]
}

test "random clicks and keys never break the page" {
  set_time_limit(120s)
  tab = open_game()
  tab.run_random_steps(60)
  expect tab.is_visible(css("#press"))
}
