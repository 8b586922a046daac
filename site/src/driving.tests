// Helpers for the page tests, which play by what the page shows.
import test_tabs { BrowserTab, css, open_blank_tab, wait }
import ./rules/firings { Firing }

pub type Pointer = mouse | finger

// With a finger it's on a touch screen, which has larger text and buttons. `records` is the JSON
// that the browser has saved.
pub fn open_game(pointer: Pointer = :mouse, records: Str? = none) -> BrowserTab {
  tab = open_blank_tab()
  if pointer == :finger { tab.add_touch_screen() }
  if records is some(json) { tab.store(:local, "records", json) }
  tab.visit("/")

  // A small window and few frames keep a whole game quick to play.
  tab.resize(640, 400)
  tab.set_frame_rate(10)
  tab
}

// Opens the page, chooses a firing and starts its clock.
pub fn start_game(firing: Firing, pointer: Pointer = :mouse) -> BrowserTab {
  tab = open_game(pointer: pointer)
  tab.click(firing.title)
  tab.press("space")
  tab
}

pub fn start_hurried(firing: Firing) -> BrowserTab {
  tab = start_game(firing)
  tab.press("h")
  tab
}

// First light at 6:03, with one brick pulled.
pub fn open_game_under_way() -> BrowserTab {
  tab = open_game()
  tab.press("space")
  tab.press("space")
  wait(3200ms)
  tab
}

pub const question = "Give up this unloading?"

// Such as "6:20", or "6:20 ×4" while it runs fast.
pub fn clock(tab: BrowserTab) -> Text { tab.texts(css(".clock strong, .clock .speed")).join(" ") }

pub fn big_button(tab: BrowserTab) -> Text {
  [label] = tab.texts(css("#press")) else panic("there isn't one big button")
  label
}

// Whether Hurry, Pause or Mute is on. This finds it even behind the question.
pub fn is_on(tab: BrowserTab, button: Str) -> Bool {
  match tab.attribute(css("[aria-label={button}]"), "aria-pressed") {
    some("true") => true
    some("false") => false
    else => panic("the button doesn't say whether it's on")
  }
}

pub fn tally(tab: BrowserTab) -> List<Text> { tab.texts(css(".tally dd")) }

pub fn put_backs(tab: BrowserTab) -> List<Text> { tab.texts(css(".put-backs dd")) }

pub fn click_where_the_pointer_is(tab: BrowserTab) {
  tab.pointer_down()
  tab.pointer_up()
}

// Plays to the end, and presses whenever the button's label begins in one of these ways.
pub fn play_out(tab: BrowserTab, labels: [Str]) {
  while not tab.is_visible(css("dialog")) {
    label = big_button(tab)
    if labels.any(start => label.starts_with(start)) { tab.press("space") }
    wait(400ms)
  }
}

pub fn play_carefully(tab: BrowserTab) { play_out(tab, ["Start", "Pull the brick", "Lift"]) }
