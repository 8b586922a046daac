// Helpers for the page tests, which play by what the page shows.
import test_tabs { BrowserTab, css, open_tab, wait }

pub fn open_game() -> BrowserTab {
  tab = open_tab("/")

  // A small window and few frames keep a whole game quick to play.
  tab.resize(640, 400)
  tab.set_frame_rate(10)
  tab
}

pub fn tally(tab: BrowserTab) -> List<Text> { tab.texts(css(".tally dd")) }

// Plays to the end, and presses whenever the button's label begins in one of these ways.
pub fn play_out(tab: BrowserTab, labels: [Str]) {
  while not tab.is_visible(css("dialog")) {
    label = tab.texts(css("#press"))[0]
    if labels.any(start => label.starts_with(start)) { tab.press("space") }
    wait(400ms)
  }
}

pub fn play_carefully(tab: BrowserTab) { play_out(tab, ["Start", "Pull the brick", "Lift"]) }
