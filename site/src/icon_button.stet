// The small buttons at the top of the panel, which share the space bar with the game.
import browser
import icons { Icon }
import ./double_click { is_on_a_dialog_button }

// A click gives a button the focus, just as the Tab key does, but mustn't give it the space bar.
var clicked_label: Text? = none

// A dialog hands the focus back to the button that last had it, so a click on one of the dialog's
// buttons counts as a click on that. One with no count comes from a keyboard.
var last_focused_label: Text? = none

task notice_clicks_in_dialogs {
  window.on_click(event => {
    if event.detail > 0 and is_on_a_dialog_button(event) { @clicked_label = @last_focused_label }
  }, capture: true)

  await until false
}

pub fn notice_key(event: KeyEvent) {
  if event.key == "Tab" { @clicked_label = none }
}

// Space works one that was reached by the keyboard. Otherwise the key goes on to the shortcuts,
// which also keep the browser from acting on the repeats of a held one.
pub view IconButton(label: Str, icon: icons.Drawing, ...button) {
  <button
    class="ghost icon"
    aria-label={label}
    on.focus={@last_focused_label = label}
    on.mousedown={@clicked_label = label}
    on.keydown.space={if @clicked_label != label and not event.repeat { event.stop_propagation() }}
    ...
  >
    <Icon name={icon}/>
  </button>
}
