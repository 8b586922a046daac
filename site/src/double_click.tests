// A click that closes the question or the results uncovers whatever lay beneath its button.
import test_tabs { css, wait }
import ./driving { open_game }

with test_tabs

test "a double click on Give up leaves the first screen showing" {
  tab = open_game()
  tab.resize(1920, 1080)
  for key in ["space", "p"] { tab.press(key) }
  tab.click("Start over")
  wait(1s)
  tab.double_click("Give up")
  expect tab.texts(css("#press")) == ["Start unbricking"]
}
