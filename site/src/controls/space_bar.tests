// Space works a button that was reached by the keyboard, and otherwise it's the game's.
import test_tabs { wait }
import ../rules/game { Game }
import ../driving { clock, is_on, open_game, question, start_game, tally }
import ../seeds { Seeds }
import ../twin { KnownSeed }
import ./model { Model, Step, expect_to_match, pass_time, take_step }

with test_tabs

test "Space works the button that was tabbed to, and pulls nothing" {
  tab = open_game()
  tab.press("space")
  for _ in ["Hurry", "Pause"] { tab.press("tab") }
  expect tab.is_focused("Pause")
  tab.press("space")
  expect tab.is_visible("Paused") and tally(tab)[0] == "67"
  tab.press("space")
  expect not tab.is_visible("Paused") and tally(tab)[0] == "67"
  tab.press("tab")
  tab.press("space")
  expect is_on(tab, "Mute") and tally(tab)[0] == "67"
}

test "Space works Hurry once it's been tabbed to, and pulls nothing" {
  tab = open_game()
  for key in ["space", "h", "tab"] { tab.press(key) }
  expect tab.is_focused("Hurry") and is_on(tab, "Hurry")
  tab.press("space")
  expect not is_on(tab, "Hurry") and tally(tab) == ["67", "0", "0 of 10"]
}

test "clicking Mute leaves Space to the game" {
  tab = open_game()
  tab.press("space")
  tab.click("Mute")
  tab.press("space")
  expect is_on(tab, "Mute") and tally(tab) == ["66", "1", "0 of 10"]
}

test "a click or a tap on Hurry pulls nothing, and leaves Space to the game" {
  tab = start_game(:first_light)
  if each(true, false) { tab.click("Hurry") } else { tab.tap("Hurry") }
  expect is_on(tab, "Hurry") and tally(tab) == ["67", "0", "0 of 10"]
  tab.press("space")
  expect is_on(tab, "Hurry") and tally(tab) == ["66", "1", "0 of 10"]
}

test "after a click on Pause, one Space carries on and the next pulls a brick" {
  tab = open_game()
  tab.press("space")
  tab.click("Pause")
  tab.press("space")
  expect not tab.is_visible("Paused") and tally(tab) == ["67", "0", "0 of 10"]
  tab.press("space")
  expect not tab.is_visible("Paused") and tally(tab) == ["66", "1", "0 of 10"]
}

test "Space starts the game after a firing is chosen by the arrow keys, a click or a tap" {
  way = each("arrow", "click", "tap")
  tab = open_game()
  tab.press("tab")
  expect tab.is_focused("Mute")
  match way {
    "click" => tab.click("Kitchen ware")
    "tap" => tab.tap("Kitchen ware")
    else => for key in ["tab", "down"] { tab.press(key) }
  }

  tab.press("space")
  expect clock(tab) == "5:50" and not is_on(tab, "Mute")
}

test "Space starts the game after the results, though Mute was tabbed to before them" {
  set_time_limit(120s)
  (way_out, first_time) = each(("Try again", "6:20"), ("Next firing", "5:15"), ("escape", "6:20"))
  tab = open_game()
  tab.click("Overslept")
  tab.click("Start unbricking")
  while not tab.is_focused("Mute") { tab.press("shift+tab") }
  wait(103s)
  if way_out == "escape" { tab.press("escape") } else { tab.press_in(way_out, "space") }
  tab.press("space")
  expect not is_on(tab, "Mute") and clock(tab) == first_time
}

test "after a click or a tap on Keep going, Space carries on, though Start over was tabbed to" {
  tab = open_game()
  for key in ["space", "p"] { tab.press(key) }
  while not tab.is_focused("Start over") { tab.press("tab") }
  tab.press("enter")
  if each(false, true) { tab.tap("Keep going") } else { tab.click("Keep going") }
  tab.press("space")
  expect not tab.is_visible(question) and not tab.is_visible("Paused")
  expect tally(tab) == ["67", "0", "0 of 10"]
}

test "tabbing within the question doesn't give Space to a Start over that was clicked" {
  tab = start_game(:first_light)
  for button in ["Pause", "Start over"] { tab.click(button) }
  tab.press("tab")
  expect tab.is_focused("Give up")
  tab.press("escape")
  expect tab.is_focused("Start over")
  tab.press("space")
  expect not tab.is_visible(question) and not tab.is_visible("Paused")
}

// The random walks in one_press.tests seldom get through the question, so this takes every way in
// with every way out.
test "however the question is opened and closed, Space then does its one thing"
    with Seeds = KnownSeed {} {
  set_time_limit(400s)
  way_in = each(Step.key("enter"), :key("space"), :click(:start_over), :tap(:start_over))
  way_out = each(
    Step.key("escape"),
    :key("enter"),
    :key("space"),
    :click_answer(:keep_going),
    :tap_answer(:keep_going),
    :click_answer(:give_up),
    :tap_answer(:give_up),
  )
  tab = open_game()
  tab.resize(320, 256)
  var model = Model { game: Game(:first_light, Seeds.draw()) }
  for step in [
    Step.key("space"),
    :key("p"),
    :tab_to(:start_over),
    way_in,
    way_out,
    :key("space"),
    :key("space"),
  ] {
    take_step(tab, edit model, step)
    pass_time(edit model)
    expect_to_match(tab, model, step)
  }
}
