import icons
import widgets/dialog
import widgets/shortcuts
import ./briefing { Briefing }
import ./double_click
import ./gauges { BrickCount, MarketClock, WareList }
import ./icon_button { IconButton }
import ./results { Results }
import ./rules/game { Game, is_brief }
import ./seeds { RandomSeeds, Seeds }
import ./session
import ./sound { BrowserSpeaker, Speaker }
import ./stage { Stage }
import ./words { press_label }

with Seeds = RandomSeeds {}, Speaker = BrowserSpeaker {}

// However long the browser stalls, no one step of the game is more than a tenth of a second.
claim before Game.advance(_, ms) { is_brief(ms) }

// A game in progress is given up only when the player has been asked, and has said so. Choosing a
// firing is the only other way to a new game, and that leaves one in progress alone.
claim before session.give_up() { dialog.confirm returned true }
claim never uses session.set_up except [session.choose, session.give_up]

type Shortcut = press | hurry | pause | mute

live commands: List<shortcuts.Command<Shortcut>> = [
  shortcuts.Command { id: :press, label: "Pull", keys: "space" },
  shortcuts.Command { id: :hurry, label: "Hurry", keys: "h" },
  shortcuts.Command { id: :pause, label: "Pause", keys: "p" },
  shortcuts.Command { id: :mute, label: "Mute", keys: "m" },
]

fn run(shortcut: Shortcut) {
  match shortcut {
    :press => session.press()
    :hurry => session.toggle_hurry()
    :pause => session.toggle_pause()
    :mute => sound.toggle()
  }
}

view Page() {
  var listener = shortcuts.Listener()

  <main
    class="game dark"
    on.keydown={
      icon_button.notice_key(event)
      if @listener.press(event, @commands) is some(id) and not event.repeat { run(id) }
    }
  >
    <Stage/>
    <aside class="panel">
      <Heading/>
      if session.phase == :ready {
        <div class="details">
          <Briefing/>
          <shortcuts.Sheet commands={@commands} class="keys"/>
        </div>
      } else {
        <MarketClock kiln={session.game.kiln} is_fast={session.is_clock_fast}/>
        <div class="details gauges" style.--pots={session.game.kiln.wares.size}>
          <WareList kiln={session.game.kiln}/>
        </div>
        <BrickCount kiln={session.game.kiln}/>
      }
      <PressButton/>
      <p id="news" class="sr-only" role="status">{session.latest_news}</p>
    </aside>
    if session.phase == :over and session.game.kiln.ending() is some(ending) {
      <Results kiln={session.game.kiln} ending={ending}/>
    }
    <dialog.ConfirmDialog/>
  </main>
}

view Heading() {
  <header>
    <h1>"Unbricking the Kiln"</h1>
    if session.is_paused {
      <IconButton
        label="Start over"
        icon={icons.rotate_ccw}
        on.click={session.ask_to_start_over()}
      />
    }
    if session.phase == :playing or session.is_paused {
      <IconButton
        id="hurry"
        label="Hurry"
        icon={icons.fast_forward}
        aria-pressed={session.game.is_hurrying}
        on.click={session.toggle_hurry()}
      />
      <IconButton
        label="Pause"
        icon={if session.is_paused { icons.play } else { icons.pause }}
        aria-pressed={session.is_paused}
        on.click={session.toggle_pause()}
      />
    }
    <IconButton
      label="Mute"
      icon={if sound.muted.value { icons.volume_x } else { icons.volume_2 }}
      aria-pressed={sound.muted.value}
      on.click={sound.toggle()}
    />
  </header>
}

// Timing matters, so a pointer acts as it goes down. A click with no count comes from a keyboard.
view PressButton() {
  <button
    id="press"
    class="primary"
    aria-disabled={session.phase is :settling | :over}
    on.pointerdown={if event.button == 0 { session.press() }}
    on.click={if event.click_count == 0 { session.press() }}
  >
    match session.phase {
      :ready => "Start unbricking"
      :playing => "{press_label(session.game.kiln, session.game.target(), session.forecast)}"
      :paused | :asking => "Carry on"
      :settling | :over => "That's the unloading done"
    }
  </button>
}
