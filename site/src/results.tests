import test_tabs { css, wait }
import ./driving { open_game, play_carefully, play_out, tally }

with test_tabs

test "heeding the button brings every pot to market, and leads on to the next firing" {
  set_time_limit(120s)
  tab = open_game()
  tab.store(:local, "records", `{"bests":{"first_light":{"coins":30,"stars":1}}}`)
  play_carefully(tab)
  expect tab.texts(css("#headline")) == ["A perfect unloading"] and tab.count(css(".earned")) == 3
  expect tab.texts(css(".stall small")) == ["whole · 12", "whole · 16", "whole · 26"]
  early = tab.texts(css(".clock span"))[0].cut(' ').0.to_int() else panic("no minutes")
  expect tab.texts(css(".takings dd")) == ["54", "+{early / 2}", "0", "{54 + early / 2} coins"]
  expect tab.is_visible("Takings: your best yet!")
  tab.click("Next firing")
  tab.press("space")
  expect tab.count(css(".wares li")) == 5 and tally(tab) == ["67", "0", "0 of 10"]
  tab.reload()
  expect tab.texts(css("fieldset small")) == ["{54 + early / 2} coins"]
  expect tab.count(css("fieldset .earned")) == 3
}

test "pulling every brick collapses the wall, and every brick is accounted for" {
  set_time_limit(120s)
  tab = open_game()
  play_out(tab, ["Start", "Pull"])
  expect tab.texts(css("#headline")) == ["The wall collapsed"] and tab.count(css(".earned")) == 0
  [standing, removed, fallen] =
    tally(tab).map(text => text.cut(' ').0.to_int() else -1) else panic("no tally")
  expect standing + removed + fallen == 67 and fallen >= 10
  expect tab.is_visible("Bricks: {standing} standing, {removed} removed, {fallen} fallen")
  expect tab.texts(css(".takings dd")) == ["0", "−{fallen * 2}", "0 coins"]
    and tab.is_visible("Takings")
}

test "the bell ends an idle morning, and a late press doesn't dismiss the results" {
  set_time_limit(120s)
  tab = open_game()
  tab.press("space")
  wait(120500ms)
  tab.press("space")
  wait(2s)
  tab.press("space")
  expect tab.texts(css("#headline")) == ["The market bell has rung"]
  expect tab.texts(css(".stall small")) == ["still inside", "still inside", "still inside"]
  expect tally(tab) == ["67", "0", "0 of 10"]
  tab.press("escape")
  expect tab.is_visible("Start unbricking") and not tab.is_visible(css("dialog"))
}
