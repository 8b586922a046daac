// These read pixels back from the canvas, to check that it shows what the rules say.
import test_tabs { BrowserTab, TestColor, css, wait }
import ./rules/geometry { area_of }
import ./rules/wall { Wall }
import ./driving { big_button, open_game, play_carefully, tally }
import ./pixels { color_at, is_brick }

with test_tabs

fn is_warning_red(color: TestColor) -> Bool { color.r > 220 and color.g < 115 and color.b > 75 }

fn open_large() -> BrowserTab {
  tab = open_game()
  tab.resize(1000, 700)
  tab
}

test "a pulled brick leaves a gap where it was, and lands on the stack" {
  tab = open_large()
  tab.press("space")

  // The hand starts on the second brick of the top course.
  tab.press("space")
  wait(1s)
  expect [2.4, 4.3, 7.5, 9.5].map(x => is_brick(color_at(tab, x, 10.7)))
    == [true, false, true, true]
  expect is_brick(color_at(tab, -1.65, -0.7)) and not is_brick(color_at(tab, 13.65, -0.7))
}

test "the urn is outlined in red, on the wall and in the list, for three seconds before it's harmed" {
  set_time_limit(120s)
  tab = open_large()
  tab.click("The great fair")
  tab.press("space")
  urn = ".wares li:nth-child(4)"
  while tab.count(css("{urn}.strained")) == 0 {
    expect not is_warning_red(color_at(tab, 5.5, 6.65))
    if big_button(tab).starts_with("Pull, and risk") or tally(tab)[1] == "0" { tab.press("space") }

    wait(100ms)
  }

  expect tab.has_text(css("#news"), "Oxblood urn is cooling too fast.")
  var tenths = 0
  while tab.texts(css("{urn} .condition")) == ["whole"] {
    wait(100ms)
    expect tab.count(css("{urn}.strained")) == 1 and is_warning_red(color_at(tab, 5.5, 6.65))
    if big_button(tab).starts_with("Pull, and risk") { tab.press("space") }
    tenths += 1
  }

  expect tenths >= 30 and tab.texts(css("{urn} .condition")) == ["crazed"]
}

test "the pots end up on the bench, each in its own glaze" {
  set_time_limit(120s)
  tab = open_game()
  wait(100ms)
  expect color_at(tab, 6.0, -2.7).b < 100
  play_carefully(tab)
  (bowl, jug, teapot) =
    (color_at(tab, 4.0, -2.85), color_at(tab, 6.1, -2.7), color_at(tab, 8.2, -2.85))
  expect bowl.g > bowl.b > bowl.r and jug.b > jug.g > jug.r and teapot.r > teapot.g > teapot.b + 60
}

// The course of each brick's place whose middle has a color that passes this test.
fn courses_where(tab: BrowserTab, matches: fn(TestColor) -> Bool) -> List<Int> {
  Wall().bricks.filter_map(brick => {
    middle = area_of(brick.slot).middle()
    if matches(color_at(tab, middle.x, middle.y + 0.25)) {
      some(Int(brick.slot.course))
    } else {
      none
    }
  })
}

fn is_cold_air(color: TestColor) -> Bool { color.b > color.g > 60 and color.r < 150 }

fn press_once_it_says(tab: BrowserTab, label: Str) {
  while not big_button(tab).starts_with(label) { wait(100ms) }
  tab.press("space")
}

test "cold air shows only once there's a gap lower than another, and not at the top" {
  set_time_limit(120s)
  tab = open_large()
  tab.press("space")
  tab.press("space")
  wait(1s)
  expect courses_where(tab, is_cold_air).is_empty()
  press_once_it_says(tab, "Pull, and risk")
  wait(2s)
  courses = courses_where(tab, is_cold_air)
  expect not courses.is_empty() and not courses.has(10)
}

fn has_rubble(tab: BrowserTab) -> Bool {
  List.filled_by(28, i => color_at(tab, F64(i) * 0.48 - 0.5, -0.65)).any(color => color.a == 255)
}

test "the bricks that the button says will fall are counted as fallen, and lie on the ground" {
  set_time_limit(120s)
  tab = open_large()
  tab.press("space")
  wait(100ms)
  expect not has_rubble(tab)
  while big_button(tab) != "Pull, and 1 will fall" {
    if not big_button(tab).ends_with("will fall") { tab.press("space") }
    wait(300ms)
  }

  expect tally(tab)[2] == "0 of 10"
  tab.press("space")
  wait(3s)
  expect tally(tab)[2] == "1 of 10" and has_rubble(tab)
}
