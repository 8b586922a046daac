import test_tabs { css }
import ./driving { open_game }

with test_tabs

test "random clicks and keys never break the page" {
  set_time_limit(120s)
  tab = open_game()
  tab.run_random_steps(60)
  expect tab.is_visible(css("#press"))
}
