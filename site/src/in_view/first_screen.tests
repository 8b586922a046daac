// Before a game, the firings, how to play and the start button are in view.
import test_tabs { BoundingBox, BrowserTab, css }
import ../driving { Pointer }
import ./measuring { is_within, not_within, open_with_records, window_of }
import ./windows { device_windows, tight_windows }

with test_tabs

fn hidden_before_game(tab: BrowserTab, window: BoundingBox) -> List<Text> {
  details = tab.bounding_box(css(".details"))
  not_within(tab, details, ["label", "label > input + span", "label .stars"], 5)
    + not_within(tab, details, [".lead"], 1)
    + not_within(tab, window, [".details", "#press"], 1)
}

test "the five firings, their stars, how to play and the start button are in view" {
  set_time_limit(120s)
  tab = open_with_records(each(Pointer.all))
  for (width, height) in device_windows + [(390, 760)] {
    tab.resize(width, height)
    expect (width, height, hidden_before_game(tab, window_of(width, height))) == (width, height, [])
    expect tab.count(css("label .earned")) == 10 and tab.texts(css("label small")).size == 5
  }
}

test "in a window of any shape, the first screen shows the choice, and that there are rules" {
  set_time_limit(120s)
  tab = open_with_records(each(Pointer.all))
  for (width, height) in tight_windows {
    tab.resize(width, height)
    expect (width, height, hidden_before_game(tab, window_of(width, height))) == (width, height, [])
    heading = tab.bounding_box(css("h2", text: "The rules"))
    expect is_within(heading, tab.bounding_box(css(".details")))
    is_in_the_way = tab.bounding_box(css("fieldset")).overlaps(heading)
    expect (width, height, is_in_the_way) == (width, height, false)
    expect not tab.overflows_horizontally(css("label"))
    tab.scroll_by(css(".details"), 0.0, 2000.0)
    expect is_within(tab.bounding_box(css(".keys")), tab.bounding_box(css(".details")))
    expect not_within(tab, tab.bounding_box(css(".details")), [".keys > div"], 4) == []
    tab.scroll_by(css(".details"), 0.0, -2000.0)
  }
}
