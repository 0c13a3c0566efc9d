// The chart that's being composed, and its history.
import router
import storage
import extra/undo { History }
import ../sea/chart { Chart }
import ../sea/editing { Piece }
import ../sea/flow { Flow }
import ../sea/presets { Preset }
import ../sea/waters { Waters }

const undo_steps = 200

live saved =
  storage.slot("chart", Preset.north_pacific.chart(), on.outside_change: follow_other_tab())

// This is the saved chart, except while a shared one is being visited.
pub var settled = @saved.value
pub var selected: Piece? = none

// The chart as it would be if the drag that's under way ended now.
var draft: Chart? = none
var history = History<Chart>.new(undo_steps)

// Whether the latest step to undo was made by `amend`, and can take more changes.
var is_amending = false

pub live chart = @draft else @settled
pub live can_undo = @history.can_undo()
pub live can_redo = @history.can_redo()

// The flow is slow to work out, so it follows the currents and not the whole chart.
live currents = @chart.currents
pub live flow = Flow(@currents)
pub live waters = Waters { flow: @flow, islands: @chart.islands }

pub fn select(piece: Piece?) { @selected = piece }

// Shows a change to the settled chart, in place of any that was being shown.
pub fn preview(make_change: fn(edit Chart)) {
  var changed = @settled
  make_change(edit changed)
  @draft = changed
}

pub fn discard_preview() { @draft = none }

// Keeps what's being shown, as one step to undo.
pub fn keep_preview() { settle(@chart) }

pub fn change(make_change: fn(edit Chart)) {
  preview(make_change)
  keep_preview()
}

pub fn settle(take next: Chart) {
  @draft = none
  if next == @settled { return }
  @is_amending = false
  @history.record(replace(edit @settled, next))
  save()
}

// Shows someone else's chart. It isn't saved over the listener's own until they change it.
pub fn visit(take shared: Chart) {
  let_go()
  if @settled == @saved.value { @history.record(@settled) }
  @settled = shared
}

// An unbroken run of these changes is one step to undo.
pub fn amend(make_change: fn(edit Chart)) {
  preview(make_change)
  if @chart == @settled { return discard_preview() }
  if not @is_amending { @history.record(@settled) }
  @is_amending = true
  @settled = @chart
  @draft = none
  save()
}

pub fn end_amending() { @is_amending = false }

pub fn remove_selected() {
  piece = @selected else return
  @selected = none
  change(it => editing.remove(edit it, piece))
}

pub fn step_back() {
  let_go()
  if @history.undo(edit @settled) { save() }
}

pub fn step_forward() {
  let_go()
  if @history.redo(edit @settled) { save() }
}

// A piece is known by its position, which means nothing in another chart.
fn let_go() {
  @draft = none
  @selected = none
  @is_amending = false
}

fn save() {
  @saved.set(@settled)

  // A shared link that stayed in the address would hide this change after a reload.
  if not router.fragment().is_empty() { router.replace("#") }
}

// Undo would otherwise erase the other tab's work.
fn follow_other_tab() {
  let_go()
  @history.clear()
  @settled = @saved.value
}
