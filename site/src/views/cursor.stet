// The keyboard's stand-in for the pointer. It only shows while it has the focus.
import ../state/steering
import ./shapes { placed_at }

pub view Cursor() {
  <g
    class="cursor"
    role="button"
    tabindex="0"
    aria-label="Cursor"
    transform={placed_at(steering.cursor)}
    on.keydown={steering.press_key_on_cursor(event)}
    on.focus={steering.focus_cursor()}
    on.blur={steering.leave_cursor()}
  >
    <path class="token" d="M-16 0h11m10 0h11M0 -16v11m0 10v11"/>
  </g>
}
