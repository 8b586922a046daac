import test_tabs { css }
import ./driving { open_game }

with test_tabs

// A browser that holds the sound back until it has been asked a number of times.
type StubbornSpeaker { asks_needed: Int }

StubbornSpeaker is Speaker {
  fn is_suspended(self) -> Bool { @asks_needed > 0 }

  fn resume(edit self) -> Speaker.resume {
    @asks_needed -= 1
    if @asks_needed > 0 { :refused } else { :resumed }
  }
}

fn asks() -> Int { Speaker.resume.calls.size }

test "the sound is asked to resume as a finger lifts, and not again once it has"
    with Speaker = StubbornSpeaker { asks_needed: 1 } {
  tab = open_game()
  tab.finger_down(css("#kiln"), 100.0, 100.0)
  expect asks() == 0
  tab.finger_up()
  expect asks() == 1
  tab.tap(css("#kiln"))
  expect asks() == 1
}
