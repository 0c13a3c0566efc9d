// What the keyboard does on the sea. The arrows move whatever has the focus, and further with
// Shift.
import ../sea/editing { Grip }
import ../sea/point { Point, sea_height, sea_width }
import ../sea/vector { Vector }
import ./gestures
import ./selection
import ./workbench

const short_nudge = 5.0
const long_nudge = 25.0

// The cursor makes gestures as a pointer does, under an id that no real one has.
const cursor_id = -1

pub var cursor = Point(sea_width / 2.0, sea_height / 2.0)
pub var is_cursor_focused = false

// Enter or Space selects the piece.
pub fn press_key_on(grip: Grip, key: KeyEvent) {
  offset = if is_enter_or_space(key) { Vector {} } else { nudge_of(key) else return }
  key.prevent_default()
  selection.select(grip.piece())
  workbench.change(
    chart => editing.move(edit chart, grip, offset),
    input: :key(is_repeat: key.repeat),
  )
}

// Enter or Space puts the tool down, and then lifts it.
pub fn press_key_on_cursor(key: KeyEvent) {
  if nudge_of(key) is some(offset) {
    key.prevent_default()
    @cursor = @cursor.moved(offset)
    gestures.move_to(cursor_id, @cursor.place())
  } else if is_enter_or_space(key) {
    key.prevent_default()
    if key.repeat { return }
    if gestures.gesture is none {
      gestures.put_down(cursor_id, @cursor.place(), none)
    } else {
      gestures.finish(cursor_id)
    }
  }
}

pub fn focus_cursor() { @is_cursor_focused = true }

pub fn leave_cursor() {
  @is_cursor_focused = false
  gestures.abandon(cursor_id)
}

fn is_enter_or_space(key: KeyEvent) -> Bool { key.key is "Enter" | " " }

fn nudge_of(key: KeyEvent) -> Vector? {
  way = match key.key {
    "ArrowLeft" => Vector { x: -1.0 }
    "ArrowRight" => Vector { x: 1.0 }
    "ArrowUp" => Vector { y: -1.0 }
    "ArrowDown" => Vector { y: 1.0 }
    else => return none
  }

  way * (if key.shift { long_nudge } else { short_nudge })
}
