// The game that's being played, and what the player can do to it.
import storage
import widgets/dialog
import ./journal { Journal }
import ./rules/firings { Firing }
import ./rules/game { Event, Game }
import ./rules/kiln { Ending }
import ./rules/records { Records }
import ./rules/sale { sell }
import ./seeds { Seeds }
import ./sound
import ./words { announcement }

// While the page is `asking` whether to give up, only an answer ends the pause. Once a game has
// ended, the dust is left `settling` for a moment before the results are shown.
pub type Phase = ready | playing | paused | asking | settling | over

// A slow frame counts for no more than this, so that the game never leaps ahead of the player.
const longest_frame_ms = 100.0

pub live saved = storage.slot("records", Records {})

pub var game = Game(@saved.value.next_to_play(), Seeds.draw())
pub var journal = Journal {}
pub var phase = Phase.ready
pub var latest_news = ""

// Whether the game that has just ended beat an earlier one's takings.
pub var is_new_best = false

pub live forecast = @game.forecast()
pub live is_paused = @phase is :paused | :asking
pub live is_clock_fast = @phase == :playing and @game.is_running_fast()

// A result is saved as its game leaves play, so one that has ended is never paused or running.
tested claim (@game.kiln.ending() is not none) == (@phase is :settling | :over)

// The game's one button.
pub fn press() {
  sound.wake()
  match @phase {
    :ready | :paused => @phase = :playing
    :playing => follow_up(@game.press())
    :asking | :settling | :over => {}
  }
}

pub fn pause() {
  if @phase == :playing { @phase = :paused }
}

pub fn toggle_pause() {
  if @phase == :paused { @phase = :playing } else { pause() }
}

pub fn toggle_hurry() {
  claim identical(@game.kiln, old @game.kiln) and @phase == old @phase
  claim (@game.is_hurrying != old @game.is_hurrying) == (@phase is :playing | :paused)

  if @phase is :playing | :paused { @game.toggle_hurry() }
}

pub action ask_to_start_over() {
  skip if running

  @phase = :asking
  is_sure = await dialog.confirm(
    "Give up this unloading?",
    accept: "Give up",
    decline: "Keep going",
    is_destructive: true,
  )

  if is_sure { give_up() } else { @phase = :paused }
}

fn give_up() { set_up(@game.kiln.firing) }

pub fn try_again() { choose(@game.kiln.firing) }

pub fn choose(firing: Firing) {
  claim if old @phase is not :ready | :over { identical(@game, old @game) and @phase == old @phase }

  if @phase is :ready | :over { set_up(firing) }
}

fn set_up(firing: Firing) {
  @game = Game(firing, Seeds.draw())
  @journal = Journal {}
  @latest_news = ""
  @phase = :ready

  // A dialog would hand the focus back to a button such as Mute, where Space can't start the game.
  Window.focus(firing.name)
}

fn advance(ms: F64) {
  if not @is_paused { @journal.now_ms += ms }
  match @phase {
    :ready => @game.wander(ms)
    :playing => follow_up(@game.advance(ms))
    :paused | :asking | :settling | :over => {}
  }
}

// Either a press or a frame can end the game.
fn follow_up(events: [Event]) {
  report(events)
  if @game.kiln.ending() is some(ending) { finish(ending) }
}

fn report(events: [Event]) {
  @journal.record(events)
  for event in events { sound.play(event) }
  news = events.filter_map(event => announcement(@game.kiln, event))
  if not news.is_empty() { @latest_news = news.join(" ") }
}

fn finish(ending: Ending) {
  sound.play_ending(ending)
  firing = copy @game.kiln.firing
  sale = sell(@game.kiln)
  @is_new_best = 0 < @saved.value.best(firing).coins < sale.total
  @saved.change(records => records.add(firing, sale.total, sale.stars.size))
  @phase = :settling
}

task run_frames {
  var last_frame = await Window.next_frame()
  loop {
    now = await Window.next_frame()
    advance(min(now - last_frame, longest_frame_ms))
    last_frame = now
  }
}

task let_the_dust_settle {
  run while @phase == :settling

  await sleep(1800ms)
  @phase = :over
}

task pause_when_away {
  loop {
    await Window.wait_for(["blur", "visibilitychange"])
    pause()
  }
}
