// Fills the row of boxes from a rhythm that's tapped out in time.
import ../music/rhythm { box_count, box_ms, rhythm_of }
import ./playback
import ./workbench

// Someone who taps on past the last box doesn't mean to wipe their rhythm and start again.
const rest_after_take = 1s

// The box that a tap would fill now. It's none until the first tap, and again after the last box.
pub var open_box: Int? = none

// The first tap clears the row and fills its first box. The whole take is one step to undo.
pub fn tap() {
  playback.audition(:spilled, workbench.chart.container)
  if @open_box is some(box) {
    workbench.amend(chart => chart.rhythm[box] = true)
  } else if not run_along_boxes.running {
    workbench.end_amending()
    workbench.amend(chart => chart.rhythm = rhythm_of("x"))
    run_along_boxes()
  }
}

action run_along_boxes() {
  skip if running

  (began, length) = (Clock.monotonic(), box_ms(workbench.chart.tempo))
  for box in 0..box_count {
    @open_box = box

    // A box closes halfway to the next one's beat, so a tap goes to the nearer of the two.
    closes = Duration.from_ms(((F64(box) + 0.5) * length).to_int_clamped())
    await sleep(closes - (Clock.monotonic() - began))
  }

  @open_box = none
  await sleep(rest_after_take)
}
