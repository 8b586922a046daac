import sim { Sim }
import test_tabs { BrowserTab, css, wait }
import ./driving { clock, is_on, open_game, tally }

with test_tabs

// A browser that holds the sound back until it has been asked a number of times.
type StubbornSpeaker { asks_needed: Int }

StubbornSpeaker is Speaker {
  fn is_suspended(self) -> Bool { @asks_needed > 0 }

  fn resume(edit self) -> Speaker.resume {
    @asks_needed -= 1
    if @asks_needed > 0 { :refused } else { :resumed }
  }
}

fn asks() -> Int { Speaker.resume.calls.size }

test "the sound is asked to resume as a finger lifts, and not again once it has"
    with Speaker = StubbornSpeaker { asks_needed: 1 } {
  tab = open_game()
  tab.finger_down(css("#kiln"), 100.0, 100.0)
  expect asks() == 0
  tab.finger_up()
  asked = asks()
  expect asked > 0
  tab.tap(css("#kiln"))
  expect asks() == asked
}

// A browser that never lets the sound go. A real one may refuse, or just leave the request waiting.
type SilentSpeaker { answer_ms: Int }

SilentSpeaker is Speaker {
  fn is_suspended(self) -> Bool { true }

  fn resume(self) -> Speaker.resume {
    Sim.delay(@answer_ms)
    :refused
  }
}

type Way = tap | click | key

fn expect_to_ask(tab: BrowserTab, way: Way, target: Str) {
  wait(600ms)
  before = asks()
  match way {
    :tap => tab.tap(target)
    :click => tab.click(target)
    :key => if target == css("#kiln") { tab.press("space") } else { tab.press_in(target, "space") }
  }

  expect (target, asks() > before) == (target, true)
}

test "while it's suspended, each tap, click or key anywhere asks again, and the game goes on"
    with Speaker = SilentSpeaker { answer_ms: each(0, 3_600_000) } {
  set_time_limit(120s)
  way = each(Way.tap, :click, :key)
  tab = open_game()
  for target in [css("#press"), css("#kiln"), "Mute", "Mute", "Pause", "Start over", "Keep going"] {
    expect_to_ask(tab, way, target)
  }

  expect tab.is_visible("Paused") and tally(tab) == ["66", "1", "0 of 10"]
  expect clock(tab) == "6:02" and tab.count(css("[role=alert] *")) == 0
  for target in ["Hurry", "Start over", "Give up"] { expect_to_ask(tab, way, target) }
  expect tab.is_visible("Start unbricking")
}

test "muting is remembered, and doesn't start the game" {
  tab = open_game()
  expect not is_on(tab, "Mute")
  tab.press("m")
  expect tab.is_visible("Start unbricking")
  tab.reload()
  expect is_on(tab, "Mute")
  tab.click("Mute")
  expect not is_on(tab, "Mute")
}
