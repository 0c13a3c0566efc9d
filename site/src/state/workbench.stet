// The chart that's being composed, and its history.
import router
import extra/undo { History }
import widgets/toasts
import ../sea/chart { Chart }
import ../sea/desk { Choice, Desk, OwnSea }
import ../sea/flow { Flow }
import ../sea/waters { Waters }
import ./locker
import ./playback
import ./selection

const undo_steps = 200

var desk = Desk(locker.read_all(), locker.recent)

// The chart as it would be if the drag that's under way ended now.
var draft: Chart? = none

// Each of the listener's seas has its own steps to undo, under its id.
var histories = Map<Text, History<Chart>>()

// What can make one step to undo out of many changes.
pub type Run = taps | held_key

// The run that made the latest step to undo, while it can add more changes to it.
var amending: Run? = none

pub live own_seas = @desk.seas
pub live showing = @desk.showing
pub live sea_name = @desk.shown_name()
pub live settled = @desk.shown()
pub live chart = @draft else @settled
pub live can_undo = @showing is :own(id) and @histories.get(id)?.can_undo() == true
pub live can_redo = @showing is :own(id) and @histories.get(id)?.can_redo() == true

// The flow is slow to work out, so it follows the currents and not the whole chart.
live currents = @chart.currents
pub live flow = Flow(@currents)
pub live waters = Waters { flow: @flow, islands: @chart.islands }

// Shows a change to the settled chart, in place of any that was being shown.
pub fn preview(make_change: fn(edit Chart)) {
  var changed = @settled
  make_change(edit changed)
  @draft = changed
}

pub fn discard_preview() { @draft = none }

// Keeps what's being shown, as one step to undo.
pub fn keep_preview() { settle(@chart) }

pub fn change(make_change: fn(edit Chart)) {
  preview(make_change)
  keep_preview()
}

pub fn settle(next: Chart) {
  @draft = none
  if next == @settled { return }
  @amending = none
  save_as_step(next)
}

pub fn open(choice: Choice) {
  let_go()
  @desk.open(choice)
  if choice is :own(id) { locker.mark_as_latest(id) }
}

pub fn rename(id: Str, name: Str) {
  @desk.rename(id, name)
  locker.save(id, own_sea(id))
}

pub fn delete(id: Str) {
  if @desk.own_id() == id { let_go() }
  @desk.delete(id, locker.recent)
  _ = @histories.swap_remove(id)
  locker.erase(id)
}

// An unbroken run of these changes is one step to undo. Any other change breaks it.
pub fn amend(run: Run, make_change: fn(edit Chart)) {
  preview(make_change)
  amend_with_preview(run)
}

pub fn amend_with_preview(run: Run) {
  if @chart == @settled { return discard_preview() }
  if @amending == run { _ = save(@chart) } else { save_as_step(@chart) }
  @amending = run
  @draft = none
}

pub fn end_run(run: Run) {
  if @amending == run { @amending = none }
}

pub fn step_back() { retrace((history, chart) => history.undo(edit chart)) }
pub fn step_forward() { retrace((history, chart) => history.redo(edit chart)) }

fn retrace(step: fn(edit History<Chart>, edit Chart) -> Bool) {
  let_go()
  id = @desk.own_id() else return
  var restored = copy @settled
  if step(edit @histories.get_or_insert(id, History<Chart>.new(undo_steps)), edit restored) {
    _ = save(restored)
  }
}

// A piece is known by its position, which means nothing in another chart.
fn let_go() {
  @draft = none
  selection.select(none)
  @amending = none
}

fn save_as_step(next: Chart) {
  before = @settled
  id = save(next)
  @histories.get_or_insert(id, History<Chart>.new(undo_steps)).record(before)
}

// Returns the id of the sea that it's saved in.
fn save(next: Chart) -> Text {
  was_own = @desk.own_id() is not none
  @desk.change_to(next, locker.spare_id())
  playback.dismiss_lost_containers()
  id = @desk.own_id() else panic("a sea that has been changed is the listener's own")
  locker.save(id, own_sea(id))
  locker.mark_as_latest(id)
  leave_link()
  if not was_own { toasts.show("Added “{own_sea(id).name}” to your seas.") }
  id
}

fn own_sea(id: Str) -> OwnSea { @desk.seas.get(id) else panic("that sea isn't on the list") }

// A shared link that stayed in the address would bring its sea back after a reload.
pub fn leave_link() {
  if not router.fragment().is_empty() { router.replace("#") }
}

pub fn follow_other_tab() {
  locker.drop_overtaken_saves()
  before = replace(edit @desk, Desk(locker.read_all(), locker.recent))
  is_gone = before.showing is :own(id) and not @desk.seas.has(id)
  if not is_gone { @desk.open(before.showing) }
  if @settled != before.shown() { let_go() }
  playback.dismiss_lost_containers()

  // Undo would otherwise erase the other tab's work.
  @histories.retain((id, _) => @own_seas.get(id)?.chart == before.seas.get(id)?.chart)
}
