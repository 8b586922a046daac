import icons
import widgets/dialog
import widgets/shortcuts
import ./briefing { Briefing }
import ./gauges { BrickCount, Gauges, MarketClock }
import ./icon_button { IconButton }
import ./input
import ./results { Results }
import ./rules/game { Game, is_brief }
import ./seeds { RandomSeeds, Seeds }
import ./session
import ./sound { BrowserSpeaker, Speaker }
import ./stage { Stage }
import ./words { press_label }

with Seeds = RandomSeeds {}, Speaker = BrowserSpeaker {}

// However long the browser stalls, no one step of the game is more than a tenth of a second.
claim before Game.advance(_, ms) { is_brief(ms) }

// A game in progress is given up only when the player has been asked, and has said so. Choosing a
// firing is the only other way to a new game, and that leaves one in progress alone.
claim before session.give_up() { dialog.confirm returned true }
claim never uses session.set_up except [session.choose, session.give_up]

view Page() {
  <main class="game dark" on.keydown={input.run_shortcut(event)}>
    <Stage/>
    <aside class="panel">
      <Heading/>
      if session.phase == :ready {
        <div class="details">
          <Briefing/>
          <shortcuts.Sheet commands={input.commands} class="keys"/>
        </div>
      } else {
        <MarketClock kiln={session.game.kiln} is_fast={session.is_clock_fast}/>
        <Gauges kiln={session.game.kiln}/>
        <BrickCount kiln={session.game.kiln}/>
      }
      <PressButton/>
      <p id="news" class="sr-only" role="status">{session.latest_news}</p>
    </aside>
    if session.phase == :over and session.game.kiln.ending() is some(ending) {
      <Results kiln={session.game.kiln} ending={ending}/>
    }
    <dialog.ConfirmDialog/>
  </main>
}

view Heading() {
  <header>
    <h1>"Unbricking the Kiln"</h1>
    if session.is_paused {
      <IconButton
        which={:start_over}
        label="Start over"
        icon={icons.rotate_ccw}
        on.click={session.ask_to_start_over()}
      />
    }
    if session.phase == :playing or session.is_paused {
      <IconButton
        id="hurry"
        which={:hurry}
        label="Hurry"
        icon={icons.fast_forward}
        aria-pressed={session.game.is_hurrying}
        on.click={session.toggle_hurry()}
      />
      <IconButton
        which={:pause}
        label="Pause"
        icon={if session.is_paused { icons.play } else { icons.pause }}
        aria-pressed={session.is_paused}
        on.click={session.toggle_pause()}
      />
    }
    <IconButton
      which={:mute}
      label="Mute"
      icon={if sound.muted.value { icons.volume_x } else { icons.volume_2 }}
      aria-pressed={sound.muted.value}
      on.click={sound.toggle()}
    />
  </header>
}

view PressButton() {
  <button
    id="press"
    class="primary"
    aria-disabled={session.phase is :settling | :over}
    on.pointerdown={input.press_by_pointer(event.button)}
    on.click={input.press_by_keyboard(event.click_count)}
  >
    match session.phase {
      :ready => "Start unbricking"
      :playing => "{press_label(session.game.kiln, session.game.target(), session.forecast)}"
      :paused | :asking => "Carry on"
      :settling | :over => "That's the unloading done"
    }
  </button>
}
