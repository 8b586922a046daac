// A plain model of what each press of a key or a pointer should do, and a way to take the same
// steps on the page. A test that uses it has to say `with Seeds = KnownSeed {}`.
import test_tabs { BrowserTab, css, wait }
import ../rules/game { Game }
import ../driving { clock, is_on, question, tally }
import ../seeds { Seeds }
import ../words { clock_time }

// These are in the order of the Tab key.
pub table Control | selector: Str {
  start_over      | "[aria-label='Start over']"
  hurry           | "[aria-label=Hurry]"
  pause           | "[aria-label=Pause]"
  mute            | "[aria-label=Mute]"
  pull            | "#press"
}

pub table Answer | label: Str {
  keep_going     | "Keep going"
  give_up        | "Give up"
}

pub type Step =
  | key(Str)
  | tab_to(Control)
  | click(Control)
  | tap(Control)
  | click_kiln
  | click_answer(Answer)
  | tap_answer(Answer)

pub type Screen = first | playing | paused | question

pub data Model {
  game: Game,
  screen: Screen = :first,
  is_muted: Bool = false,
  focus: Control? = none,
  was_tabbed_to: Bool = false,
}

fn Model.offers(self, button: Control) -> Bool {
  match button {
    :start_over => @screen == :paused
    :hurry | :pause => @screen is :playing | :paused
    :mute | :pull => @screen != :question
  }
}

fn Model.work(edit self, button: Control) {
  if not @offers(button) { return }
  match button {
    :start_over => @screen = :question
    :hurry => @game.toggle_hurry()
    :pause => @screen = if @screen == :paused { :playing } else { :paused }
    :mute => @is_muted = not @is_muted
    :pull => if @screen == :playing { _ = @game.press() } else { @screen = :playing }
  }

  if @screen == :playing and @focus == :start_over { @focus = none }
}

fn Model.press_key(edit self, key: Str) {
  match key {
    "space" | "enter" | "escape" if @screen == :question => @screen = :paused
    "space" => @work(if @was_tabbed_to { @focus else :pull } else { :pull })
    "enter" => if @focus is some(button) { @work(copy button) }
    "h" => @work(:hurry)
    "p" => @work(:pause)
    "m" => @work(:mute)
    else => {}
  }
}

fn Model.reach(edit self, button: Control?, was_tabbed_to: Bool) {
  @focus = button
  @was_tabbed_to = was_tabbed_to
}

// Space is the key that matters most, so it's drawn most often.
pub fn Model.possible_steps(self) -> List<Step> {
  keys: List<Str> = ["space", "space", "space", "space", "enter", "escape", "h", "p", "m"]
  var steps = keys.map(key => Step.key(key))
  if @screen == :question {
    for answer in Answer.all {
      steps.extend([Step.click_answer(answer), :tap_answer(answer)])
    }
  } else {
    steps.push(:click_kiln)
  }

  for button in Control.all.filter(button => @offers(button)) {
    steps.extend([Step.click(button), :tap(button)])
    if @focus != button { steps.push(:tab_to(button)) }
  }

  steps
}

pub fn take_step(tab: BrowserTab, edit model: Model, step: Step) {
  match step {
    :key(key) => {
      tab.press(key)
      model.press_key(key)
    }
    :tab_to(button) => {
      // The firings come between the buttons, and the focus may be among them.
      is_behind = if model.focus is some(focus) {
        Int(button) < Int(focus)
      } else {
        tab.count(css("input:focus")) == 1 and button != :pull
      }

      while not tab.is_focused(css(button.selector)) {
        tab.press(if is_behind { "shift+tab" } else { "tab" })
      }

      model.reach(button, true)
    }
    :click(button) | :tap(button) => {
      if step is :tap(_) { tab.tap(css(button.selector)) } else { tab.click(css(button.selector)) }
      model.reach(button, false)
      model.work(button)
    }
    :click_kiln => {
      tab.click(css("#kiln"))
      model.reach(none, false)
      model.work(:pull)
    }
    :click_answer(answer) | :tap_answer(answer) => {
      if step is :tap_answer(_) { tab.tap(answer.label) } else { tab.click(answer.label) }
      if answer == :give_up {
        model = Model { game: Game(:first_light, Seeds.draw()), is_muted: model.is_muted }
      } else {
        model.screen = :paused
        model.reach(:start_over, false)
      }
    }
  }
}

// This is long enough that no two clicks are a double click, and for the hand to find a new brick.
pub fn pass_time(edit model: Model) {
  wait(600ms)
  for _ in 0..6 {
    if model.screen == :first { model.game.wander(100.0) }
    if model.screen == :playing { _ = model.game.advance(100.0) }
  }
}

fn screen_of(tab: BrowserTab) -> Screen {
  if tab.is_visible(question) { return :question }
  if tab.is_visible("Start unbricking") { return :first }
  if tab.is_visible("Paused") { :paused } else { :playing }
}

pub fn expect_to_match(tab: BrowserTab, model: Model, step: Step) {
  expect (step, screen_of(tab), is_on(tab, "Mute")) == (step, model.screen, model.is_muted)
  if model.screen == :first { return }
  expect (step, tally(tab)[1]) == (step, "{model.game.kiln.wall.tally().removed}")
  expect (step, is_on(tab, "Hurry")) == (step, model.game.is_hurrying)
  speed = if model.screen == :playing and model.game.is_running_fast() { " ×4" } else { "" }
  expect clock(tab) == "{clock_time(model.game.kiln.minutes_left())}{speed}"
}
