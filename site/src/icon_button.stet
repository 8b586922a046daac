// The small buttons at the top of the panel.
import icons { Icon }
import ./input { SmallButton }

pub view IconButton(which: SmallButton, label: Str, icon: icons.Drawing, ...button) {
  <button
    class="ghost icon"
    aria-label={label}
    on.focus={input.notice_focus(which)}
    on.mousedown={input.notice_click(which)}
    on.keydown.space={input.offer_space(which, event)}
    ...
  >
    <Icon name={icon}/>
  </button>
}
