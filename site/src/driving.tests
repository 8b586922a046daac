// Helpers for the page tests, which play by what the page shows.
import test_tabs { BoundingBox, BrowserTab, TestColor, css, open_tab, wait }

pub fn open_game() -> BrowserTab {
  tab = open_tab("/")

  // A small window and few frames keep a whole game quick to play.
  tab.resize(640, 400)
  tab.set_frame_rate(10)
  tab
}

pub fn tally(tab: BrowserTab) -> List<Text> { tab.texts(css(".tally dd")) }

pub fn put_backs(tab: BrowserTab) -> List<Text> { tab.texts(css(".put-backs dd")) }

// How many pixels high a course of bricks is drawn.
pub fn course_pixels(tab: BrowserTab) -> F64 {
  box = tab.bounding_box(css("#kiln"))
  min(box.width / 15.8, box.height / 19.0)
}

// Boxes are measured in fractions of a pixel, which may have been rounded either way.
pub fn is_within(inner: BoundingBox, outer: BoundingBox) -> Bool {
  outer.x - 0.1 <= inner.x <= outer.x + outer.width - inner.width + 0.1
    and outer.y - 0.1 <= inner.y <= outer.y + outer.height - inner.height + 0.1
}

// The selectors that don't have this many matches, each big enough to see and wholly in the frame.
pub fn not_within(tab: BrowserTab, frame: BoundingBox, selectors: [Str], count: Int) -> List<Text> {
  selectors.map(selector => "{selector}").filter(selector => {
    tab.bounding_boxes(css(selector)).count(box => box.height > 4.0 and is_within(box, frame))
      != count
  })
}

pub fn window_of(width: Int, height: Int) -> BoundingBox {
  BoundingBox { x: 0.0, y: 0.0, width: F64(width), height: F64(height) }
}

// The color at a place on the door, in half bricks from the left and courses from the floor.
pub fn color_at(tab: BrowserTab, x: F64, y: F64) -> TestColor {
  (box, scale) = (tab.bounding_box(css("#kiln")), course_pixels(tab))
  tab.color_at(
    css("#kiln"),
    box.width / 2.0 + (x - 6.0) * scale,
    box.height / 2.0 - (y - 5.2) * scale,
  )
}

// Plays to the end, and presses whenever the button's label begins in one of these ways.
pub fn play_out(tab: BrowserTab, labels: [Str]) {
  while not tab.is_visible(css("dialog")) {
    label = tab.texts(css("#press"))[0]
    if labels.any(start => label.starts_with(start)) { tab.press("space") }
    wait(400ms)
  }
}

pub fn play_carefully(tab: BrowserTab) { play_out(tab, ["Start", "Pull the brick", "Lift"]) }
