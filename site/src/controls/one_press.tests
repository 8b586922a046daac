// One press of a key or a pointer does one thing.
import random
import test_tabs { css }
import ../rules/game { Game }
import ../driving { open_game, tally }
import ../seeds { Seeds }
import ../twin { KnownSeed }
import ./model { Model, expect_to_match, pass_time, take_step }

with test_tabs

test "the space bar, the picture and the button each pull exactly one brick" {
  way = each("space", "picture", "button", "enter")
  tab = open_game()
  tab.click("Start unbricking")
  match way {
    "picture" => tab.click(css("#kiln"))
    "button" => tab.click("Pull the brick")
    else => tab.press_in(css("#press"), way)
  }

  expect tally(tab) == ["66", "1", "0 of 10"]
}

test "on a phone, a tap pulls one brick" {
  tab = open_game(pointer: :finger)
  tab.resize(390, 760)
  tab.click("The great fair")
  tab.tap("Start unbricking")
  tab.tap(css("#press"))
  expect tally(tab) == ["66", "1", "0 of 10"]
}

test "a right click pulls nothing" {
  tab = open_game()
  tab.press("space")
  tab.right_click(css("#kiln"))
  tab.right_click("Pull the brick")
  expect tally(tab) == ["67", "0", "0 of 10"]
}

test "each press of a key or a pointer does its one thing, whatever came before"
    with Seeds = KnownSeed {} {
  set_time_limit(180s)

  // A walk takes some ten seconds, which is too long for a generated seed's 200 runs.
  seed = each(1, 2, 3, 4)
  tab = open_game()
  var model = Model { game: Game(:first_light, Seeds.draw()) }, rng = random.new(seed)
  for turn in 0..40 {
    // Every other step is a key, which tries whatever the step before left with the focus.
    steps = model.possible_steps().filter(step => (step is :key(_)) == (turn % 2 == 1))
    step = steps[rng.below(steps.size)]
    take_step(tab, edit model, step)
    if model.game.kiln.ending() is not none { return }
    pass_time(edit model)
    expect_to_match(tab, model, step)
  }
}
