// The small buttons at the top of the panel, which share the space bar with the game.
import icons { Icon }

// A click gives a button the focus, just as the Tab key does, but mustn't give it the space bar.
var clicked_label: Text? = none

pub fn notice_key(event: KeyEvent) {
  if event.key == "Tab" { @clicked_label = none }
}

// Space works one that was reached by the keyboard. Otherwise the key goes on to the shortcuts,
// which also keep the browser from acting on the repeats of a held one.
pub view IconButton(label: Str, icon: icons.Drawing, ...button) {
  <button
    class="ghost icon"
    aria-label={label}
    on.mousedown={@clicked_label = label}
    on.keydown.space={if @clicked_label != label and not event.repeat { event.stop_propagation() }}
    ...
  >
    <Icon name={icon}/>
  </button>
}
