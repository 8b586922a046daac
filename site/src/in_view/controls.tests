// The kiln, the clock and the buttons stay in view and in their places, in play and in a pause.
import test_tabs { css, wait }
import ../driving { Pointer, open_game, start_game }
import ../pixels { course_pixels }
import ./measuring { not_within, window_of }
import ./windows { narrow_windows, playable_windows }

with test_tabs

test "the kiln can be seen in half of a phone's split screen" {
  tab = open_game()
  tab.resize(390, 380)
  tab.press("space")
  expect course_pixels(tab) >= 10.0
}

test "in a window of any shape, the kiln, the clock, the count and the buttons are all in view" {
  set_time_limit(120s)
  tab = start_game(:great_fair)
  selectors: List<Str> = [
    "#kiln", "[aria-label=Hurry]", "[aria-label=Pause]", "[aria-label=Mute]", ".clock", ".tally",
    ".put-backs", "#press",
  ]
  for (width, height) in playable_windows {
    tab.resize(width, height)
    hidden = not_within(tab, window_of(width, height), selectors, 1)
    expect (width, height, hidden) == (width, height, [])
    expect course_pixels(tab) >= 8.0 and not tab.overflows_horizontally(css("html"))
  }
}

test "in a window of any shape, a pause moves no button, and Start over has a place of its own" {
  set_time_limit(240s)
  tab = open_game()
  tab.press("space")
  buttons: List<Text> = [
    css("[aria-label=Mute]"), css("#press"), css("[aria-label=Pause]"), css("[aria-label=Hurry]"),
  ]
  for (width, height) in playable_windows {
    tab.resize(width, height)
    places = buttons.map(button => tab.bounding_box(button))
    tab.press("p")
    start_over = tab.bounding_box("Start over")
    expect (width, height, places.count(place => place.overlaps(start_over))) == (width, height, 0)
    expect (width, height, buttons.map(button => tab.bounding_box(button)))
      == (width, height, places)
    tab.press("p")
  }
}

test "in a small window, neither hurrying nor pausing moves a button or takes it out of the panel" {
  set_time_limit(120s)
  tab = start_game(:great_fair, pointer: each(Pointer.all))
  tab.set_frame_rate(1)
  fixed = css("header button:not([aria-label='Start over']), .clock, .details, #press, #kiln")
  for (width, height) in narrow_windows {
    tab.resize(width, height)
    places = tab.bounding_boxes(fixed)
    for key in ["h", "p", "h", "p"] {
      tab.press(key)
      expect (width, height, key, tab.bounding_boxes(fixed)) == (width, height, key, places)
      expect not tab.overflows_horizontally(css(".panel > header"))
      expect not tab.overflows_horizontally(css(".clock"))
    }
  }
}

test "in a window of any shape, Give up is in view, and isn't where a second click would land" {
  set_time_limit(120s)
  tab = open_game()
  tab.press("space")
  tab.press("p")
  tab.click("Start over")
  wait(1s)
  expect tab.texts(css(".confirm button")) == ["Keep going", "Give up"]
  for (width, height) in playable_windows {
    tab.resize(width, height)
    is_in_the_way = tab.bounding_box("Give up").overlaps(tab.bounding_box(css(".panel > header")))
    expect (width, height, is_in_the_way) == (width, height, false)
    expect not_within(tab, window_of(width, height), [".confirm button"], 2) == []
  }
}
