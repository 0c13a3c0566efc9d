// Each sea's steps to undo, and which changes make one step.
import extra/undo { History }
import ../sea/chart { Chart }
import ./seas
import ./workbench

const max_steps = 200

// What made a change. A key that's held, or a take of taps, makes a run of changes that's one step
// to undo. Any other change breaks the run.
pub type Input = single | key(is_repeat: Bool) | tap(is_first: Bool)
type Run = held_key | taps

// Each of the listener's seas has its own, under its id.
var histories = Map<Text, History<Chart>>()

// The run that made the latest step, while it can add more changes to it.
var open_run: Run? = none

pub live can_undo = seas.showing is :own(id) and @histories.get(id)?.can_undo() == true
pub live can_redo = seas.showing is :own(id) and @histories.get(id)?.can_redo() == true

// Notes what an input has done to the sea that's showing, which may be nothing.
pub fn record(input: Input, before: Chart, after: Chart) {
  if input is :key(is_repeat: false) { end_run(:held_key) }
  if input is :tap(is_first: true) { end_run(:taps) }
  if after == before { return }
  run: Run? = match input {
    :single => none
    :key(_) => :held_key
    :tap(_) => :taps
  }

  if run is none or run != @open_run {
    :own(id) = seas.showing else panic("a sea that has been changed is the listener's own")
    @histories.get_or_insert(id, History<Chart>.new(max_steps)).record(before)
  }

  @open_run = run
}

// A key that's still held when the focus moves begins another step.
pub fn note_focus_move() { end_run(:held_key) }

fn end_run(run: Run) {
  if @open_run == run { @open_run = none }
}

// No later change joins the latest step.
pub fn close_step() { @open_run = none }

pub fn step_back() { retrace((history, chart) => history.undo(edit chart)) }
pub fn step_forward() { retrace((history, chart) => history.redo(edit chart)) }

fn retrace(step: fn(edit History<Chart>, edit Chart) -> Bool) {
  workbench.clear()
  :own(id) = seas.showing else return
  var restored = copy seas.settled
  if edit @histories.get(id) is some(history) and step(edit history, edit restored) {
    seas.save(restored)
  }
}

// Forgets the steps of each sea whose id passes the test.
pub fn forget(should_forget: fn(Str) -> Bool) {
  @histories.retain((id, _) => not should_forget(id))
}
