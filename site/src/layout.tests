import test_tabs { BrowserTab, css, wait }
import ./driving { Pointer, open_game, start_game }
import ./pixels { course_pixels }

with test_tabs

test "the kiln can be seen in half of a phone's split screen" {
  tab = open_game()
  tab.resize(390, 380)
  tab.press("space")
  expect course_pixels(tab) >= 10.0
}

fn is_in_window(tab: BrowserTab, target: Str, width: Int, height: Int) -> Bool {
  box = tab.bounding_box(target)
  0.0 <= box.x <= F64(width) - box.width and 0.0 <= box.y <= F64(height) - box.height
}

// These run from a laptop's window at 400% zoom, and lie on both sides of each of the styles'
// limits.
const widths = [320, 390, 480, 568, 600, 601, 800, 1280]
const heights = [256, 330, 400, 480, 481, 521, 600, 1000]

test "in a window of any shape, the kiln, the clock, the count and the buttons are all in view" {
  set_time_limit(120s)
  tab = open_game()
  tab.click("The great fair")
  tab.press("space")
  targets: List<Text> = [
    css("#kiln"), "Hurry", "Pause", "Mute", css(".clock"), css(".tally"), css(".put-backs"),
    css("#press"),
  ]
  for width in widths {
    for height in heights {
      tab.resize(width, height)
      hidden = targets.filter(target => not is_in_window(tab, target, width, height))
      expect (width, height, hidden) == (width, height, [])
      expect course_pixels(tab) >= 8.0 and not tab.overflows_horizontally(css("html"))
    }
  }
}

test "in a window of any shape, a pause moves no button, and Start over has a place of its own" {
  set_time_limit(240s)
  tab = open_game()
  tab.press("space")
  buttons: List<Text> = [
    css("[aria-label=Mute]"), css("#press"), css("[aria-label=Pause]"), css("[aria-label=Hurry]"),
  ]
  for width in widths {
    for height in heights {
      tab.resize(width, height)
      places = buttons.map(button => tab.bounding_box(button))
      tab.press("p")
      start_over = tab.bounding_box("Start over")
      expect (width, height, places.count(place => place.overlaps(start_over)))
        == (width, height, 0)
      expect (width, height, buttons.map(button => tab.bounding_box(button)))
        == (width, height, places)
      tab.press("p")
    }
  }
}

test "in a small window, neither hurrying nor pausing moves a button or takes it out of the panel" {
  set_time_limit(120s)
  tab = start_game(:great_fair, pointer: each(Pointer.all))
  tab.set_frame_rate(1)
  fixed = css("header button:not([aria-label='Start over']), .clock, .details, #press, #kiln")
  for (width, height) in [(320, 256), (320, 481), (390, 380), (360, 640), (640, 360)] {
    tab.resize(width, height)
    places = tab.bounding_boxes(fixed)
    for key in ["h", "p", "h", "p"] {
      tab.press(key)
      expect (width, height, key, tab.bounding_boxes(fixed)) == (width, height, key, places)
      expect not tab.overflows_horizontally(css(".panel > header"))
      expect not tab.overflows_horizontally(css(".clock"))
    }
  }
}

test "in a window of any shape, Give up is in view, and isn't where a second click would land" {
  set_time_limit(120s)
  tab = open_game()
  tab.press("space")
  tab.press("p")
  tab.click("Start over")
  wait(1s)
  for width in widths {
    for height in heights {
      tab.resize(width, height)
      is_in_the_way = tab.bounding_box("Give up").overlaps(tab.bounding_box(css(".panel > header")))
      expect (width, height, is_in_the_way) == (width, height, false)
      expect ["Keep going", "Give up"].all(button => is_in_window(tab, button, width, height))
    }
  }
}
