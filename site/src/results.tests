import test_tabs { css, wait }
import ./driving { open_game, play_carefully, play_out, tally }
import ./seeds { Seeds }
import ./twin { KnownSeed, Twin }

with test_tabs

test "heeding the button brings every pot to market, and leads on to the next firing" {
  set_time_limit(120s)
  tab = open_game()
  tab.store(:local, "records", `{"bests":{"first_light":{"coins":30,"stars":1}}}`)
  play_carefully(tab)
  expect tab.texts(css("#headline")) == ["A perfect unloading"] and tab.count(css(".earned")) == 3
  expect tab.texts(css(".stall small")) == ["whole · 12", "whole · 16", "whole · 26"]
  early = tab.texts(css(".clock span"))[0].cut(' ').0.to_int() else panic("no minutes")
  expect tab.texts(css(".takings dd")) == ["54", "+{early / 2}", "0", "{54 + early / 2} coins"]
  expect tab.is_visible("Takings: your best yet!")
  tab.click("Next firing")
  tab.press("space")
  expect tab.count(css(".wares li")) == 5 and tally(tab) == ["67", "0", "0 of 10"]
  tab.reload()
  expect tab.texts(css("fieldset small")) == ["{54 + early / 2} coins"]
  expect tab.count(css("fieldset .earned")) == 3
}

test "a hasty morning sells its spoiled pots for less, and leaves a better record as it was"
    with Seeds = KnownSeed {} {
  set_time_limit(180s)
  var twin = Twin(:overslept)
  tab = twin.tab
  tab.resize(640, 400)
  tab.store(:local, "records", `{"bests":{"overslept":{"coins":78,"stars":1}}}`)
  twin.play_hastily_until(game => game.kiln.ending() is not none)
  expect twin.game.kiln.minutes_left() == 41 and twin.game.kiln.wall.tally().removed == 57
  twin.pass_frames(25)
  expect tab.texts(css("#headline")) == ["Off to market"]
  expect tab.texts(css(".stars .earned")) == ["Kiln emptied", "No brick fell"]
  expect tab.texts(css(".stall small"))
    == ["whole · 8", "crazed · 11", "whole · 26", "whole · 12", "cracked · 0"]
  expect tab.texts(css(".takings dt"))
    == ["Pots sold", "41 minutes early", "Bricks: 10 standing, 57 removed, 0 fallen", "Takings"]
  expect tab.texts(css(".takings dd")) == ["57", "+20", "0", "77 coins"]
  tab.click("Try again")
  expect tab.is_checked("Overslept") and tab.texts(css("fieldset small")) == ["78 coins"]
  expect tab.count(css("fieldset .earned")) == 2
}

test "pulling every brick collapses the wall, and every brick is accounted for" {
  set_time_limit(120s)
  tab = open_game()
  play_out(tab, ["Start", "Pull"])
  expect tab.texts(css("#headline")) == ["The wall collapsed"] and tab.count(css(".earned")) == 0
  [standing, removed, fallen] =
    tally(tab).map(text => text.cut(' ').0.to_int() else -1) else panic("no tally")
  expect standing + removed + fallen == 67 and fallen >= 10
  expect tab.is_visible("Bricks: {standing} standing, {removed} removed, {fallen} fallen")
  expect tab.texts(css(".takings dd")) == ["0", "−{fallen * 2}", "0 coins"]
    and tab.is_visible("Takings")
}

test "the bell ends an idle morning, and a late press doesn't dismiss the results" {
  set_time_limit(120s)
  tab = open_game()
  tab.press("space")
  wait(120500ms)
  tab.press("space")
  wait(2s)
  tab.press("space")
  expect tab.texts(css("#headline")) == ["The market bell has rung"]
  expect tab.texts(css(".stall small")) == ["still inside", "still inside", "still inside"]
  expect tally(tab) == ["67", "0", "0 of 10"]
  tab.press("escape")
  expect tab.is_visible("Start unbricking") and not tab.is_visible(css("dialog"))
}
