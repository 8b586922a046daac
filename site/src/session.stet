// The game that's being played, and what the player can do to it.
import ./journal { Journal }
import ./rules/game { Game }

pub type Phase = ready | playing | paused | over

// A slow frame counts for no more than this, so that the game never leaps ahead of the player.
const longest_frame_ms = 100.0

pub var game = Game(:first_light, new_seed())
pub var journal = Journal {}
pub var phase = Phase.ready

pub live forecast = @game.forecast()

fn new_seed() -> Int { Random.below(1_000_000_000) }

// The game's one button.
pub fn press() {
  match @phase {
    :ready | :paused => @phase = :playing
    :playing => @journal.record(@game.press())
    :over => {}
  }
}

pub fn pause() {
  if @phase == :playing { @phase = :paused }
}

pub fn toggle_pause() {
  if @phase == :paused { @phase = :playing } else { pause() }
}

pub fn start_over() {
  @game = Game(@game.kiln.firing, new_seed())
  @journal = Journal {}
  @phase = :ready
}

fn advance(ms: F64) {
  if @phase != :paused { @journal.now_ms += ms }
  match @phase {
    :ready => @game.wander(ms)
    :playing => {
      @journal.record(@game.advance(ms))
      if @game.kiln.ending() is not none { @phase = :over }
    }
    :paused | :over => {}
  }
}

task run_frames {
  var last_frame = await Window.next_frame()
  loop {
    now = await Window.next_frame()
    advance(min(now - last_frame, longest_frame_ms))
    last_frame = now
  }
}

task pause_when_away {
  loop {
    await Window.wait_for(["blur", "visibilitychange"])
    pause()
  }
}
