import test_tabs { css, wait }
import ./driving { clock, open_game }

with test_tabs

test "choosing a firing packs its pots and sets its clock" {
  tab = open_game()
  expect tab.is_checked("First light")
  tab.click("Overslept")
  expect tab.is_visible("It's late, but these pots are thin. Be bold with the low bricks.")
  tab.press("space")
  expect clock(tab) == "6:20"
  expect tab.texts(css(".wares .degrees")) == ["860°", "860°", "860°", "860°", "860°"]
}

test "the first screen lists the keys" {
  tab = open_game()
  expect tab.texts(css(".keys dt")) == ["Pull", "Hurry", "Pause", "Mute"]
  expect tab.texts(css(".keys dd")) == ["Space", "H", "P", "M"]
}

test "the page opens on the first firing that has no star, and shows the records" {
  tab = open_game()
  tab.store(:local, "records", `{"bests":{"first_light":{"coins":71,"stars":2}}}`)
  tab.reload()
  expect tab.is_checked("Kitchen ware")
  expect tab.texts(css("fieldset small")) == ["71 coins"]
    and tab.count(css("fieldset .earned")) == 2
}

test "records that can't be read don't stop the game" {
  tab = open_game()
  tab.store(:local, "records", "shards")
  tab.reload()
  expect tab.is_checked("First light")
  tab.press("space")
  wait(1500ms)
  expect tab.is_visible("119 min to market")
}
