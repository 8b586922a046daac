import test_tabs { css, wait }
import ./driving { clock, open_game, tally }
import ./seeds { Seeds }
import ./twin { KnownSeed, Twin }

with test_tabs

test "the clock waits for the first press, which pulls nothing" {
  tab = open_game()
  wait(3s)
  tab.click("Start unbricking")
  expect clock(tab) == "6:00" and tab.is_visible("120 min to market")
  wait(3500ms)
  expect clock(tab) == "6:03" and tab.is_visible("117 min to market")
  expect tally(tab) == ["67", "0", "0 of 10"]
}

test "a slow frame counts for only a tenth of a second" {
  tab = open_game()
  tab.set_frame_rate(1)
  wait(1s)
  tab.press("space")
  wait(25s)
  expect clock(tab) == "6:02" and tab.is_visible("118 min to market")
}

test "each pot is listed with its thickness, its heat and its limit" {
  tab = open_game()
  tab.press("space")
  expect tab.texts(css(".wares .name"))
    == ["Celadon bowl 3 mm", "Cobalt jug 5 mm", "Honey teapot 7 mm"]

  // The bars fill to two thirds of 11%, 15% and 19%, which are the pots' paces in a sealed kiln.
  for (row, width) in [(1, "7%"), (2, "10%"), (3, "12%")] {
    style = tab.attribute(css(".wares li:nth-child({row}) .pace > div"), "style") else ""
    expect style.contains(" {width}")
  }

  wait(10050ms)

  // Each is at 20 + 680 * (1 - 90 / (10,000 * (mm + 12))) ^ 100, rounded up.
  expect tab.texts(css(".wares .degrees")) == ["661°", "665°", "669°"]
  expect tab.texts(css(".wares .state"))[0] == "Losing 3° a minute, can bear 40°"
}

test "a bar is never longer than its track, and it goes with the warning once its pot has cracked"
    with Seeds = KnownSeed {} {
  set_time_limit(120s)
  crock = ".wares li:nth-child(1)"
  var twin = Twin(:top_heavy)
  tab = twin.tab
  twin.pull_rashly()
  twin.pass_frames(5)
  expect twin.game.kiln.pace(0) > 150 and tab.count(css("{crock}.strained")) == 1
  expect (tab.attribute(css("{crock} .pace > div"), "style") else "").contains(" 100%")
  twin.pass_until(game => game.kiln.wares[0].pot.condition == :cracked)
  expect tab.texts(css("{crock} :is(.state, .condition)")) == ["Losing 14° a minute", "cracked"]
  expect tab.count(css("{crock} .pace, {crock}.strained")) == 0
}

test "a pot that cools behind bricks says so, on its gauge and to a screen reader"
    with Seeds = KnownSeed {} {
  set_time_limit(120s)
  var twin = Twin(:first_light)
  tab = twin.tab
  tab.resize(640, 400)
  twin.play_hastily_until(game => game.kiln.pulls.size == 8)
  twin.pass_until(game => game.kiln.wares[0].pot.is_cool())
  expect tab.texts(css(".wares .state"))[0]
    == "Cool, behind {twin.game.kiln.bricks_in_front(0)} bricks"
  expect tab.texts(css("#news")) == ["Celadon bowl is cool enough to hold."]
}
