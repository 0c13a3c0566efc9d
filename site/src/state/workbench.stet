// The chart that's being composed, and its history.
import router
import storage
import extra/undo { History }
import ../sea/chart { Chart }
import ../sea/desk { Desk }
import ../sea/editing { Piece }
import ../sea/flow { Flow }
import ../sea/presets { Preset }
import ../sea/waters { Waters }

const undo_steps = 200

live saved =
  storage.slot("chart", Preset.north_pacific.chart(), on.outside_change: follow_other_tab())

// Only its own chart is ever saved.
var desk = Desk(@saved.value)
pub var selected: Piece? = none

// The chart as it would be if the drag that's under way ended now.
var draft: Chart? = none
var history = History<Desk>.new(undo_steps)

// Whether the latest step to undo was made by `amend`, and can take more changes.
var is_amending = false

pub live settled = @desk.shown()
pub live chart = @draft else @settled
pub live can_undo = @history.can_undo()
pub live can_redo = @history.can_redo()

// The flow is slow to work out, so it follows the currents and not the whole chart.
live currents = @chart.currents
pub live flow = Flow(@currents)
pub live waters = Waters { flow: @flow, islands: @chart.islands }

pub fn select(piece: Piece?) { @selected = piece }

// Shows a change to the settled chart, in place of any that was being shown.
pub fn preview(make_change: fn(edit Chart)) {
  var changed = @settled
  make_change(edit changed)
  @draft = changed
}

pub fn discard_preview() { @draft = none }

// Keeps what's being shown, as one step to undo.
pub fn keep_preview() { settle(@chart) }

pub fn change(make_change: fn(edit Chart)) {
  preview(make_change)
  keep_preview()
}

pub fn settle(next: Chart) {
  @draft = none
  if next == @settled { return }
  @is_amending = false
  @history.record(@desk)
  @desk.change_to(next)
  save()
}

// Shows someone else's chart. It isn't saved over the listener's own until they change it.
pub fn visit(other: Chart) {
  let_go()
  if @desk.visited is none { @history.record(@desk) }
  @desk.visit(other)
}

pub fn end_visit() {
  if @desk.visited is none { return }
  let_go()
  @history.record(@desk)
  @desk = Desk(@desk.own)
}

// An unbroken run of these changes is one step to undo.
pub fn amend(make_change: fn(edit Chart)) {
  preview(make_change)
  amend_with_preview()
}

pub fn amend_with_preview() {
  if @chart == @settled { return discard_preview() }
  if not @is_amending { @history.record(@desk) }
  @is_amending = true
  @desk.change_to(@chart)
  @draft = none
  save()
}

pub fn end_amending() { @is_amending = false }

pub fn remove_selected() {
  piece = @selected else return
  @selected = none
  change(it => editing.remove(edit it, piece))
}

pub fn step_back() {
  let_go()
  if @history.undo(edit @desk) { save() }
}

pub fn step_forward() {
  let_go()
  if @history.redo(edit @desk) { save() }
}

// A piece is known by its position, which means nothing in another chart.
fn let_go() {
  @draft = none
  @selected = none
  @is_amending = false
}

fn save() {
  @saved.set(@desk.own)
  leave_link()
}

// A shared link that stayed in the address would bring its sea back after a reload.
pub fn leave_link() {
  if not router.fragment().is_empty() { router.replace("#") }
}

// Undo would otherwise erase the other tab's work.
fn follow_other_tab() {
  let_go()
  @history.clear()
  before = replace(edit @desk, Desk(@saved.value))
  if before.visited is some(other) { visit(other) }
}
