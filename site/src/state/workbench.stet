// The chart that's being composed, and its history.
import extra/undo { History }
import ../sea/chart { Chart }
import ../sea/editing { Piece }
import ../sea/flow { Flow }
import ../sea/presets { Preset }
import ../sea/waters { Waters }

const undo_steps = 200

pub var settled = Preset.north_pacific.chart()
pub var selected: Piece? = none

// The chart as it would be if the drag that's under way ended now.
var draft: Chart? = none
var history = History<Chart>.new(undo_steps)

// Whether the latest step to undo was made by `amend`, and can take more changes.
var is_amending = false

pub live chart = @draft else @settled
pub live can_undo = @history.can_undo()
pub live can_redo = @history.can_redo()

// The flow is slow to work out, so it follows the currents and not the whole chart.
live currents = @chart.currents
pub live flow = Flow(@currents)
pub live waters = Waters { flow: @flow, islands: @chart.islands }

pub fn select(piece: Piece?) { @selected = piece }

// Shows a change to the settled chart, in place of any that was being shown.
pub fn preview(make_change: fn(edit Chart)) {
  var changed = @settled
  make_change(edit changed)
  @draft = changed
}

pub fn discard_preview() { @draft = none }

// Keeps what's being shown, as one step to undo.
pub fn keep_preview() { settle(@chart) }

pub fn change(make_change: fn(edit Chart)) {
  preview(make_change)
  keep_preview()
}

pub fn settle(take next: Chart) {
  @draft = none
  if next == @settled { return }
  @is_amending = false
  @history.record(replace(edit @settled, next))
}

// An unbroken run of these changes is one step to undo.
pub fn amend(make_change: fn(edit Chart)) {
  preview(make_change)
  if not @is_amending { @history.record(@settled) }
  @is_amending = true
  @settled = @chart
  @draft = none
}

pub fn end_amending() { @is_amending = false }

pub fn remove_selected() {
  piece = @selected else return
  @selected = none
  change(it => editing.remove(edit it, piece))
}

pub fn step_back() {
  let_go()
  @history.undo(edit @settled)
}

pub fn step_forward() {
  let_go()
  @history.redo(edit @settled)
}

// A piece is known by its position, which means nothing in another chart.
fn let_go() {
  @draft = none
  @selected = none
  @is_amending = false
}
