// Hurrying the clock. Who gets H and Space is tested in controls/.
import test_tabs { BrowserTab, css, wait }
import ./driving { clock, is_on, start_game, start_hurried, tally }
import ./seeds { Seeds }
import ./twin { KnownSeed, Twin }

with test_tabs

const hurry = "[aria-label=Hurry]"

fn degrees(tab: BrowserTab) -> List<Text> { tab.texts(css(".wares .degrees")) }

test "ten hurried seconds cool the pots just as forty unhurried ones do" {
  set_time_limit(120s)
  (is_hurried, time) = each((true, 10s), (false, 40s))
  tab = if is_hurried { start_hurried(:first_light) } else { start_game(:first_light) }
  expect is_on(tab, "Hurry") == is_hurried and tab.is_visible("×4") == is_hurried
  wait(time)
  expect clock(tab) == if is_hurried { "6:40 ×4" } else { "6:40" }
  expect tab.is_visible("80 min to market")
  expect degrees(tab) == ["556°", "571°", "583°"]
}

test "a second H brings the clock back to its usual pace" {
  tab = start_hurried(:first_light)
  wait(5s)
  expect clock(tab) == "6:20 ×4"
  tab.press("h")
  wait(5s)
  expect clock(tab) == "6:25" and not is_on(tab, "Hurry")
  expect degrees(tab) == ["606°", "616°", "625°"]
}

test "a press pulls the brick beneath the hand while hurrying" {
  tab = start_hurried(:great_fair)
  tab.press("space")
  expect tally(tab) == ["66", "1", "0 of 10"]
  wait(5s)
  expect clock(tab) == "5:35 ×4" and degrees(tab)[3] == "895°"
}

test "a hurried game ends on the stroke of eight, and the next begins unhurried" {
  set_time_limit(120s)
  tab = start_hurried(:overslept)
  wait(24900ms)
  expect clock(tab) == "7:59 ×4"
  wait(100ms)
  expect clock(tab) == "8:00" and not tab.is_visible(css(hurry))
  tab.press("h")
  wait(3s)
  expect clock(tab) == "8:00" and tab.texts(css(".total dd")) == ["0 coins"]
  tab.click("Try again")
  tab.press("h")
  expect tab.is_visible("Start unbricking") and not tab.is_visible(css(hurry))
  tab.press("space")
  wait(2s)
  expect clock(tab) == "6:22" and not is_on(tab, "Hurry")
}

test "a game that follows giving up begins unhurried" {
  tab = start_hurried(:first_light)
  for button in ["Pause", "Start over", "Give up", "Start unbricking"] { tab.click(button) }
  wait(2s)
  expect clock(tab) == "6:02" and not is_on(tab, "Hurry")
}

test "while hurrying, a pot warns for three real seconds, and ×4 goes meanwhile"
    with Seeds = KnownSeed {} {
  set_time_limit(120s)
  urn = ".wares li:nth-child(4)"
  var twin = Twin(:great_fair)
  tab = twin.tab
  twin.pull_rashly()
  tab.press("h")
  expect tab.is_visible("×4") and tab.count(css("{urn}.strained")) == 0
  for _ in 0..30 {
    wait(100ms)
    expect tab.texts(css("{urn}.strained .condition")) == ["whole"]
    expect is_on(tab, "Hurry") and not tab.is_visible("×4")
  }

  wait(100ms)
  expect tab.is_visible("×4")
}
