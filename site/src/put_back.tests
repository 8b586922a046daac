// Putting a brick back, as the player sees it.
import test_tabs { TestColor, css }
import ./rules/geometry { Area, Point, area_of }
import ./rules/helpers { is_resting }
import ./driving { big_button, put_backs, tally }
import ./pixels { color_at, is_brick, is_color }
import ./seeds { Seeds }
import ./twin { KnownSeed, Twin, is_on_a_rash_brick }

with test_tabs, Seeds = KnownSeed {}

fn news(twin: Twin) -> Text { twin.tab.texts(css("#news"))[0] }

// The colors along the top of a brick's place, `inset` from its edge. The glove hangs below them.
fn top_colors(twin: Twin, place: Area, inset: F64) -> List<TestColor> {
  List.filled_by(8, i => color_at(twin.tab, place.left + 0.2 + 0.08 * F64(i), place.top() - inset))
}

fn is_dashed(twin: Twin, place: Area) -> Bool {
  3 <= top_colors(twin, place, 0.1).count(color => is_color(color, 0xd78cff)) <= 6
}

fn is_tinted(twin: Twin, place: Area) -> Bool {
  top_colors(twin, place, 0.27).count(color => color.b > 150 and color.r > color.g + 30) >= 5
}

fn is_outlined_in_yellow(twin: Twin, place: Area) -> Bool {
  top_colors(twin, place, 0.0).any(color => is_color(color, 0xffd23f))
}

fn is_bricked_up(twin: Twin, place: Area) -> Bool { top_colors(twin, place, 0.1).all(is_brick) }

// Whether each of the stack's first three places has a brick.
fn stack(twin: Twin) -> List<Bool> {
  [-1.65, 13.65, -2.45].map(x => is_brick(color_at(twin.tab, x, -0.7)))
}

fn double_tap(edit twin: Twin) {
  twin.press()
  twin.pass_frames(1)
  twin.press()
}

test "a double tap pulls a brick, the hand comes back to its gap, and a double tap puts it back" {
  set_time_limit(120s)
  var twin = Twin(:top_heavy)
  twin.press()
  twin.pass_until(is_on_a_rash_brick)
  :brick(brick) = twin.game.target() else panic("the hand is over no brick")
  place = area_of(twin.game.kiln.wall.bricks[brick].slot)
  dots = copy twin.game.hand.route[1..]
  expect is_outlined_in_yellow(twin, place) and not is_dashed(twin, place)

  double_tap(edit twin)
  expect tally(twin.tab) == ["65", "2", "0 of 10"] and big_button(twin.tab) == "Wait for the hand"
  expect is_dashed(twin, place) and not is_tinted(twin, place) and put_backs(twin.tab) == ["3 left"]
  expect news(twin) == "Tenmoku crock is cooling too fast. A brick can be put back."
  for stop in dots {
    twin.pass_until(
      game => is_resting(game)
        and game.hand.position() != place.middle()
        and game.hand.route[0] == stop
    )
    expect big_button(twin.tab) != "Put the brick back" and not is_tinted(twin, place)
  }

  expect twin.game.hand.route[1] == place.middle() and is_dashed(twin, place)
  twin.pass_until_offered()
  expect big_button(twin.tab) == "Put the brick back"
    and is_dashed(twin, place)
    and is_tinted(twin, place)
  expect stack(twin) == [true, true, false]

  // It counts at once, though it's still in the air.
  double_tap(edit twin)
  expect tally(twin.tab) == ["66", "1", "0 of 10"] and big_button(twin.tab) == "Wait for the hand"
  expect not is_outlined_in_yellow(twin, place) and not is_dashed(twin, place)
  expect not is_bricked_up(twin, place)
  expect news(twin) == "The brick is back in the wall. 2 put-backs left."
  twin.pass_frames(10)
  expect is_bricked_up(twin, place) and stack(twin) == [true, false, false]
  expect tally(twin.tab) == ["66", "1", "0 of 10"] and put_backs(twin.tab) == ["2 left"]
}

test "three bricks go back and no more, the results say so, and the next game has three again" {
  set_time_limit(180s)
  var twin = Twin(:top_heavy)
  tab = twin.tab
  tab.resize(640, 400)
  for left in ["2 left", "1 left", "0 left"] {
    twin.pull_rashly()
    twin.pass_until_offered()
    twin.press()
    expect put_backs(tab) == [left]
  }

  twin.pull_rashly()
  expect twin.game.kiln.marked_gap() is none and tally(tab) == ["65", "2", "0 of 10"]
  twin.pass_until(game => game.kiln.ending() is not none)
  twin.pass_frames(25)
  expect tab.texts(css(".takings dt"))
    == ["Pots sold", "Bricks: 65 standing, 2 removed, 0 fallen (3 put back)", "Takings"]
  expect tab.texts(css(".takings dd")) == ["0", "0", "0 coins"]
  tab.click("Try again")
  expect tab.has_text(css(".rules"), "dashed in violet puts its brick back, up to 3 times.")
  tab.press("space")
  expect put_backs(tab) == ["3 left"]
}
