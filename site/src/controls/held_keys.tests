// A key that's held down counts as one press.
import test_tabs { css, wait }
import ../driving { is_on, open_game, question, start_game, tally }

with test_tabs

test "a held key pulls only one brick" {
  (key, is_on_button) = each(("space", false), ("space", true), ("enter", true))
  tab = open_game()
  tab.press("space")
  if is_on_button { tab.focus(css("#press")) }
  tab.key_down(key)
  for _ in 0..10 {
    wait(300ms)
    tab.key_repeat(key)
  }

  tab.key_up(key)
  expect tally(tab)[1] == "1"
}

test "a held key works a button once, and only the one that it went down on" {
  key = each("space", "enter")
  tab = open_game()
  tab.click("Start unbricking")
  tab.key_down(key)
  tab.press("shift+tab")
  tab.key_repeat(key)
  tab.key_up(key)
  expect tally(tab)[1] == "1" and not is_on(tab, "Mute")
  hurrying = css("[aria-label=Hurry][aria-pressed=true]")
  signs: List<(Text, Text)> = [("Pause", "Paused"), ("Hurry", hurrying), ("Start over", question)]
  for (button, sign) in signs {
    tab.press("shift+tab")
    expect tab.is_focused(button)
    tab.key_down(key)
    for _ in 0..3 {
      wait(300ms)
      tab.key_repeat(key)
    }

    tab.key_up(key)
    expect tab.is_visible(sign) and tally(tab)[1] == "1"
  }
}

test "a held H works Hurry only once" {
  tab = start_game(:first_light)
  tab.key_down("h")
  for _ in 0..3 {
    wait(300ms)
    tab.key_repeat("h")
    expect is_on(tab, "Hurry")
  }
}
