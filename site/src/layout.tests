import test_tabs
import ./driving { course_pixels, open_game }

with test_tabs

test "the kiln can be seen in half of a phone's split screen" {
  tab = open_game()
  tab.resize(390, 380)
  tab.press("space")
  expect course_pixels(tab) >= 10.0
}
