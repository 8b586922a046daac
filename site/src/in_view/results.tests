// The results' score and buttons are in view. test/results_in_view.mjs tries every firing and
// ending.
import test_tabs { BoundingBox, css, wait }
import ../driving { Pointer, start_game }
import ./measuring { is_within, not_within, window_of }

with test_tabs

test "on a small phone, The great fair's results show the takings and the way on" {
  set_time_limit(240s)
  tab = start_game(:great_fair, pointer: each(Pointer.all))
  tab.resize(320, 256)
  tab.press("h")
  wait(45s)
  expect tab.texts(css("#headline, .total dd, footer button"))
    == ["The market bell has rung", "0 coins", "Try again"]
  expect tab.count(css(".stars .earned")) == 0
  for (width, height) in [(360, 640), (375, 667), (640, 360)] {
    tab.resize(width, height)
    frame = tab.bounding_box(css("dialog"))
    hidden = not_within(tab, frame, ["#headline", ".total", "footer button"], 1)
      + not_within(tab, frame, [".stars li"], 3)
    expect (width, height, hidden) == (width, height, [])
    expect is_within(frame, window_of(width, height))

    // The pots and the count of bricks lie between the stars and the takings, once scrolled to.
    (stars, total) = (tab.bounding_box(css(".stars")), tab.bounding_box(css(".total")))
    between = BoundingBox {
      ..frame,
      y: stars.y + stars.height,
      height: total.y - stars.y - stars.height,
    }

    expect not_within(tab, between, [".stall li"], 7) == []
    tab.scroll_by(css(".stall"), 0.0, 2000.0)
    bricks = css("dt", text: "Bricks: 67 standing, 0 removed, 0 fallen")
    expect is_within(tab.bounding_box(bricks), between)
  }
}
