// Fills the chosen row of boxes from a rhythm that's tapped out in time.
import ../music/rhythm { Row, box_count, box_ms }
import ../sea/container { Color }
import ./playback
import ./selection
import ./workbench

// Someone who taps on past the last box doesn't mean to wipe their rhythm and start again.
const rest_after_take = 1s

data Take { color: Color, first_tap_ms: F64, box_ms: F64 }

var recording: Take? = none

// The box that a tap would fill now. It's none until the first tap, and again after the last box.
var open_box: Int? = none
live is_row_chosen = @recording?.color == selection.chosen.color

pub fn is_open(color: Color, box: Int) -> Bool {
  @is_row_chosen and color == selection.chosen.color and @open_box == box
}

// `made_ms` is the event's own time stamp, since a busy page may only hear of it much later.
pub fn tap(made_ms: F64) {
  if not @is_row_chosen { end_take() }
  if @recording is some(recording) {
    box = ((made_ms - recording.first_tap_ms) / recording.box_ms).round().to_int_clamped()
    if box < selection.chosen.row.length {
      selection.change_chosen(it => it.row.boxes[box] = true, input: :tap(is_first: false))
    }
  } else {
    run_along_boxes(Take {
      color: selection.chosen.color,
      first_tap_ms: made_ms,
      box_ms: box_ms(workbench.chart.tempo),
    })

    selection.change_chosen(it => begin_rhythm(edit it.row), input: :tap(is_first: true))
  }

  playback.audition(:spilled, selection.chosen.at)
}

// The first tap clears the row up to its length, and fills its first box.
fn begin_rhythm(edit row: Row) {
  for box in 0..row.length { row.boxes[box] = box == 0 }
}

pub fn end_take() {
  run_along_boxes.stop()
  @open_box = none
  @recording = none
}

action run_along_boxes(begun: Take) {
  skip if running

  @recording = begun
  began = Clock.monotonic()
  for box in 0..box_count {
    container = workbench.chart.container(begun.color) else break
    if box >= container.row.length { break }
    @open_box = box

    // A box closes halfway to the next one's beat, since a tap goes to the nearer of the two.
    closes = Duration.from_ms(((F64(box) + 0.5) * begun.box_ms).to_int_clamped())
    await sleep(closes - (Clock.monotonic() - began))
  }

  @open_box = none
  await sleep(rest_after_take)
  @recording = none
}
