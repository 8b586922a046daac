// In a game, every pot's gauge is in view, and the kiln gives up no room to them.
import test_tabs { BoundingBox, BrowserTab, css }
import ../rules/firings { Firing }
import ../driving { Pointer, open_game }
import ../pixels { course_pixels }
import ../seeds { Seeds }
import ../twin { KnownSeed, Twin }
import ./measuring { is_within, not_within, open_with_records, window_of }
import ./windows { Device, device_windows, tight_windows }

with test_tabs

fn hidden_in_game(tab: BrowserTab, window: BoundingBox, pots: Int) -> List<Text> {
  gauges: List<Str> = [".wares li", ".portrait", ".pace", ".notch", ".degrees", ".condition"]
  controls: List<Str> = [".details", ".clock", ".tally", ".put-backs", ".panel > header", "#press"]
  not_within(tab, tab.bounding_box(css(".details")), gauges, pots)
    + not_within(tab, window, controls, 1)
    + not_within(tab, window, ["header button"], if tab.is_visible("Paused") { 4 } else { 3 })
}

test "all of The great fair's gauges are in view, in play, hurried and paused, beside as large a kiln" {
  set_time_limit(120s)
  tab = open_with_records(each(Pointer.all))
  tab.click("The great fair")
  tab.press("space")
  for device in Device.all {
    (width, height) = device.size
    tab.resize(width, height)

    // It's in play, then hurried, then paused as well, and then only paused.
    for key in ["h", "p", "h", "p"] {
      expect (width, height, hidden_in_game(tab, window_of(width, height), 7))
        == (width, height, [])
      expect course_pixels(tab) >= device.least_course
      tab.press(key)
    }
  }
}

// The picture goes over the panel in a tall window, and beside it in a wide one.
fn picture_due(width: F64, height: F64) -> (F64, F64) {
  if width <= height { (width, min(0.54 * height, 1.2 * width)) } else { (width - 368.0, height) }
}

fn has_full_gauges(tab: BrowserTab) -> Bool {
  tab.bounding_boxes(css(".wares .name, .wares .state")).all(box => box.height > 4.0)
}

// A full gauge is 62.4 pixels high, and 5.6 from the next.
fn height_of_full_gauges(pots: Int) -> F64 { F64(pots) * 68.0 - 5.6 }

test "in a window of any shape, every gauge is in view, and in full if there's room" {
  set_time_limit(300s)
  tab = open_with_records(each(Pointer.all))
  for firing in Firing.all {
    tab.reload()
    tab.click(firing.title)
    tab.press("space")
    tab.press("p")
    pots = firing.pieces().size
    for (width, height) in tight_windows {
      tab.resize(width, height)
      place = (firing, width, height)
      expect (place, hidden_in_game(tab, window_of(width, height), pots)) == (place, [])
      has_room = tab.bounding_box(css(".details")).height >= height_of_full_gauges(pots)
      expect (place, has_full_gauges(tab)) == (place, has_room)
      (picture, due) = (tab.bounding_box(css("#kiln")), picture_due(F64(width), F64(height)))
      expect picture.width >= due.0 - 0.1 and picture.height >= due.1 - 0.1
    }
  }
}

test "the gauges of pots that are spoiled or on the bench fit too" with Seeds = KnownSeed {} {
  set_time_limit(180s)
  var twin = Twin(:great_fair)
  tab = twin.tab
  tab.resize(360, 640)
  twin.play_hastily_until(game => {
    game.kiln.wares.any(ware => ware.pot.condition == :cracked)
      and game.kiln.wares.any(ware => ware.is_out)
  })

  for (width, height) in device_windows + [(1366, 900)] {
    tab.resize(width, height)
    expect not_within(tab, tab.bounding_box(css(".details")), [".wares li", ".condition"], 7) == []
    conditions = tab.bounding_boxes(css(".condition"))
    for i, gauge in tab.bounding_boxes(css(".wares li")) { expect is_within(conditions[i], gauge) }
  }
}

test "with a gap marked, everything is in view, and a pot that's over its limit shows its notch"
    with Seeds = KnownSeed {} {
  set_time_limit(120s)
  urn = ".wares li:nth-child(4)"
  var twin = Twin(:great_fair)
  tab = twin.tab
  twin.pull_rashly()
  twin.pass_frames(5)
  expect twin.game.kiln.marked_gap() is not none and twin.game.kiln.pace(3) > 150
  for (width, height, course) in [(640, 360, 17.2), (360, 640, 18.1), (1366, 900, 47.3)] {
    tab.resize(width, height)
    expect (width, height, hidden_in_game(tab, window_of(width, height), 7)) == (width, height, [])
    expect course_pixels(tab) >= course

    // A test can read only a canvas's colors. But the notch is taller than the bar that has passed
    // it.
    (bar, notch) =
      (tab.bounding_box(css("{urn} .pace > div")), tab.bounding_box(css("{urn} .notch")))
    track = tab.bounding_box(css("{urn} .pace"))
    expect notch.y < bar.y and bar.y + bar.height < notch.y + notch.height and notch.width >= 2.0
    expect (notch.x + notch.width / 2.0 - track.x - track.width * 2.0 / 3.0).abs() < 0.5
  }
}

test "on a phone, all seven pots are in view" {
  tab = open_game(pointer: :finger)
  tab.resize(390, 760)
  tab.click("The great fair")
  tab.tap("Start unbricking")
  tab.tap(css("#press"))
  pots = tab.bounding_box(css(".wares"))
  expect pots.y + pots.height <= tab.bounding_box(css(".tally")).y
  expect not_within(tab, window_of(390, 760), ["#press"], 1) == []
  expect not tab.overflows_horizontally(css("html"))
}
