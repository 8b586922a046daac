// What the panel has to show without scrolling, in any window from 360 by 640 or 640 by 360 up.
import test_tabs { BoundingBox, BrowserTab, css, open_blank_tab }
import ./rules/firings { Firing }
import ./driving { course_pixels }

with test_tabs

const ticket_sizes: List<(Int, Int)> = [
  (640, 360), (800, 380), (360, 640), (768, 1024), (1366, 650),
]

// A touch screen has larger text and buttons, and so less room.
fn open_with_records(has_touch_screen: Bool) -> BrowserTab {
  tab = open_blank_tab()
  if has_touch_screen { tab.add_touch_screen() }
  bests = Firing.all.map(firing => "\"{firing.name}\":\{\"coins\":188,\"stars\":2}")
  tab.store(:local, "records", "\{\"bests\":\{{bests.join(",")}}}")
  tab.visit("/")
  tab.set_frame_rate(1)
  tab
}

// Boxes are measured in fractions of a pixel, which may have been rounded either way.
fn is_within(inner: BoundingBox, outer: BoundingBox) -> Bool {
  outer.x - 0.1 <= inner.x <= outer.x + outer.width - inner.width + 0.1
    and outer.y - 0.1 <= inner.y <= outer.y + outer.height - inner.height + 0.1
}

// The selectors that don't have this many matches, each big enough to see and wholly in the frame.
fn not_within(tab: BrowserTab, frame: BoundingBox, selectors: [Str], count: Int) -> List<Text> {
  selectors.map(selector => "{selector}").filter(selector => {
    tab.bounding_boxes(css(selector)).count(box => box.height > 4.0 and is_within(box, frame))
      != count
  })
}

fn window_of(width: Int, height: Int) -> BoundingBox {
  BoundingBox { x: 0.0, y: 0.0, width: F64(width), height: F64(height) }
}

fn hidden_in_game(tab: BrowserTab, window: BoundingBox, pots: Int) -> List<Text> {
  gauges: List<Str> = [".wares li", ".portrait", ".pace", ".degrees", ".condition"]
  controls: List<Str> = [".details", ".clock", ".tally", ".panel > header", "#press"]
  not_within(tab, tab.bounding_box(css(".details")), gauges, pots)
    + not_within(tab, window, controls, 1)
    + not_within(tab, window, ["header button"], if tab.is_visible("Paused") { 3 } else { 2 })
}

fn hidden_before_game(tab: BrowserTab, window: BoundingBox) -> List<Text> {
  details = tab.bounding_box(css(".details"))
  not_within(tab, details, ["label", "label > input + span", "label .stars"], 5)
    + not_within(tab, details, [".lead"], 1)
    + not_within(tab, window, [".details", "#press"], 1)
}

test "all of The great fair's gauges are in view, in play and paused, beside as large a kiln" {
  set_time_limit(120s)
  tab = open_with_records(each(false, true))
  tab.click("The great fair")
  tab.press("space")

  // These are the pixels to a course of bricks, rounded down, from before the gauges had to fit.
  courses = [17.2, 20.0, 18.1, 29.1, 34.2]
  for i, (width, height) in ticket_sizes {
    tab.resize(width, height)
    for _ in ["in play", "paused"] {
      expect (width, height, hidden_in_game(tab, window_of(width, height), 7))
        == (width, height, [])
      expect course_pixels(tab) >= courses[i]
      tab.press("p")
    }
  }
}

test "the five firings, their stars, how to play and the start button are in view" {
  set_time_limit(120s)
  tab = open_with_records(each(false, true))
  for (width, height) in ticket_sizes + [(390, 760)] {
    tab.resize(width, height)
    expect (width, height, hidden_before_game(tab, window_of(width, height))) == (width, height, [])
    expect tab.count(css("label .earned")) == 10 and tab.texts(css("label small")).size == 5
  }
}
