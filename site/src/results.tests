import test_tabs { css, wait }
import ./driving { clock, open_game, play_carefully, play_out, start_game, tally }
import ./seeds { Seeds }
import ./twin { KnownSeed, Twin }

with test_tabs

test "heeding the button brings every pot to market, and leads on to the next firing" {
  set_time_limit(120s)
  tab = open_game()
  tab.store(:local, "records", `{"bests":{"first_light":{"coins":30,"stars":1}}}`)
  play_carefully(tab)
  expect tab.texts(css("#headline")) == ["A perfect unloading"] and tab.count(css(".earned")) == 3
  expect tab.texts(css(".stall small")) == ["whole · 12", "whole · 16", "whole · 26"]
  early = tab.texts(css(".clock span"))[0].cut(' ').0.to_int() else panic("no minutes")
  expect tab.texts(css(".takings dd")) == ["54", "+{early / 2}", "0", "{54 + early / 2} coins"]
  expect tab.is_visible("Takings: your best yet!")
  tab.click("Next firing")
  tab.press("space")
  expect tab.count(css(".wares li")) == 5 and tally(tab) == ["67", "0", "0 of 10"]
  tab.reload()
  expect tab.texts(css("fieldset small")) == ["{54 + early / 2} coins"]
  expect tab.count(css("fieldset .earned")) == 3
}

test "a hasty morning sells its spoiled pots for less, and leaves a better record as it was"
    with Seeds = KnownSeed {} {
  set_time_limit(180s)
  var twin = Twin(:overslept)
  tab = twin.tab
  tab.resize(640, 400)
  tab.store(:local, "records", `{"bests":{"overslept":{"coins":78,"stars":1}}}`)
  twin.play_hastily_until(game => game.kiln.ending() is not none)
  expect twin.game.kiln.minutes_left() == 41 and twin.game.kiln.wall.tally().removed == 57
  twin.pass_frames(25)
  expect tab.texts(css("#headline")) == ["Off to market"]
  expect tab.texts(css(".stars .earned")) == ["Kiln emptied", "No brick fell"]
  expect tab.texts(css(".stall small"))
    == ["whole · 8", "crazed · 11", "whole · 26", "whole · 12", "cracked · 0"]
  expect tab.texts(css(".takings dt"))
    == ["Pots sold", "41 minutes early", "Bricks: 10 standing, 57 removed, 0 fallen", "Takings"]
  expect tab.texts(css(".takings dd")) == ["57", "+20", "0", "77 coins"]
  tab.click("Try again")
  expect tab.is_checked("Overslept") and tab.texts(css("fieldset small")) == ["78 coins"]
  expect tab.count(css("fieldset .earned")) == 2
}

fn record_of(coins: Int, stars: Int) -> Text {
  "\{\"bests\":\{\"overslept\":\{\"coins\":{coins},\"stars\":{stars}}}}"
}

test "takings are the best yet only if they beat a record, and the best of each figure is saved"
    with Seeds = KnownSeed {} {
  set_time_limit(240s)
  (earlier, words, saved) = each<(Text?, Str, Text)>(
    (none, "Takings", record_of(77, 2)),
    (some(record_of(77, 3)), "Takings", record_of(77, 3)),
    (some(record_of(76, 3)), "Takings: your best yet!", record_of(77, 3)),
  )
  var twin = Twin(:overslept)
  tab = twin.tab
  tab.resize(320, 256)
  if earlier is some(records) { tab.store(:local, "records", records) }
  twin.play_hastily_until(game => game.kiln.ending() is not none)
  twin.pass_frames(25)
  expect tab.texts(css(".total dt, .total dd")) == [words, "77 coins"]
  expect tab.count(css(".stars .earned")) == 2 and tab.stored(:local, "records") == saved
  expect tab.texts(css("footer .primary")) == ["Next firing"]
}

test "one pot on the bench is sold at the bell, with no bonus and no star"
    with Seeds = KnownSeed {} {
  set_time_limit(120s)
  bowl = ".wares li:nth-child(4)"
  var twin = Twin(:overslept)
  tab = twin.tab
  tab.resize(640, 520)
  twin.play_hastily_until(game => game.kiln.wares.any(ware => ware.is_out))
  expect clock(tab) == "6:52"
  expect tab.texts(css("{bowl} :is(.name, .state, .condition)"))
    == ["Oxblood bowl 3 mm", "On the bench", "whole"]
  expect tab.count(css("{bowl} :is(.degrees, .pace)")) == 0 and tab.count(css(".degrees")) == 4

  tab.resize(320, 256)
  twin.pass_until(game => game.kiln.ending() is not none)
  twin.pass_frames(25)
  expect tab.texts(css("#headline")) == ["The market bell has rung"]
  expect tab.texts(css(".stall small"))
    == ["still inside", "still inside", "still inside", "whole · 12", "still inside"]
  expect tab.texts(css(".takings dt"))
    == ["Pots sold", "Bricks: 39 standing, 28 removed, 0 fallen", "Takings"]
  expect tab.texts(css(".takings dd")) == ["12", "0", "12 coins"]
  expect tab.count(css(".stars .earned")) == 0 and tab.stored(:local, "records") == record_of(12, 0)
}

test "neither button is highlighted unless the kiln was emptied" {
  set_time_limit(120s)
  tab = start_game(:overslept)
  tab.resize(320, 256)
  tab.press("h")
  wait(28s)
  expect tab.texts(css("footer button")) == ["Try again", "Next firing"]
  expect tab.count(css("footer .primary")) == 0
}

test "pulling every brick collapses the wall, and every brick is accounted for" {
  set_time_limit(120s)
  tab = open_game()
  play_out(tab, ["Start", "Pull"])
  expect tab.texts(css("#headline")) == ["The wall collapsed"] and tab.count(css(".earned")) == 0
  [standing, removed, fallen] =
    tally(tab).map(text => text.cut(' ').0.to_int() else -1) else panic("no tally")
  expect standing + removed + fallen == 67 and fallen >= 10
  expect tab.is_visible("Bricks: {standing} standing, {removed} removed, {fallen} fallen")
  expect tab.texts(css(".takings dd")) == ["0", "−{fallen * 2}", "0 coins"]
    and tab.is_visible("Takings")
}

test "the bell ends an idle morning, and a late press doesn't dismiss the results" {
  set_time_limit(120s)
  tab = open_game()
  tab.press("space")
  wait(120500ms)
  tab.press("space")
  wait(2s)
  tab.press("space")
  expect tab.texts(css("#headline")) == ["The market bell has rung"]
  expect tab.texts(css(".stall small")) == ["still inside", "still inside", "still inside"]
  expect tally(tab) == ["67", "0", "0 of 10"]
  tab.press("escape")
  expect tab.is_visible("Start unbricking") and not tab.is_visible(css("dialog"))
}
