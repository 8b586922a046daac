// What it means for something to be in view. The scripts in test/ can't call these, and have a
// measure of their own, which also looks for overlaps.
import test_tabs { BoundingBox, BrowserTab, css }
import ../rules/firings { Firing }
import ../driving { Pointer, open_game }

// Boxes are measured in fractions of a pixel, which may have been rounded either way.
const slack = 0.0625

pub fn is_within(inner: BoundingBox, outer: BoundingBox) -> Bool {
  outer.x - slack <= inner.x <= outer.x + outer.width - inner.width + slack
    and outer.y - slack <= inner.y <= outer.y + outer.height - inner.height + slack
}

// A window's edges are exact, so this takes the slack back.
pub fn window_of(width: Int, height: Int) -> BoundingBox {
  BoundingBox {
    x: slack,
    y: slack,
    width: F64(width) - 2.0 * slack,
    height: F64(height) - 2.0 * slack,
  }
}

// The selectors that don't have this many matches, each big enough to see and wholly in the frame.
pub fn not_within(tab: BrowserTab, frame: BoundingBox, selectors: [Str], count: Int) -> List<Text> {
  selectors.map(selector => "{selector}").filter(selector => {
    tab.bounding_boxes(css(selector)).count(box => box.height > 4.0 and is_within(box, frame))
      != count
  })
}

// Records make the first screen its fullest. Measuring needs few frames.
pub fn open_with_records(pointer: Pointer) -> BrowserTab {
  bests = Firing.all.map(firing => "\"{firing.name}\":\{\"coins\":188,\"stars\":2}")
  tab = open_game(pointer: pointer, records: "\{\"bests\":\{{bests.join(",")}}}")
  tab.set_frame_rate(1)
  tab
}
