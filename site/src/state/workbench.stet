// The chart that's being composed, and its history.
import router
import widgets/toasts
import ../sea/chart { Chart }
import ../sea/desk { Choice, Desk, OwnSea }
import ../sea/flow { Flow }
import ../sea/waters { Waters }
import ./history { Input }
import ./locker
import ./playback
import ./selection

var desk = Desk(locker.read_all(), locker.recent)

// The chart as it would be if the drag that's under way ended now.
var draft: Chart? = none

pub live own_seas = @desk.seas
pub live showing = @desk.showing
pub live sea_name = @desk.shown_name()
pub live settled = @desk.shown()
pub live chart = @draft else @settled

// The flow is slow to work out, so it follows the currents and not the whole chart.
live currents = @chart.currents
pub live flow = Flow(@currents)
pub live waters = Waters { flow: @flow, islands: @chart.islands }

// Shows a change to the settled chart, in place of any that was being shown.
pub fn preview(make_change: fn(edit Chart)) {
  var changed = @settled
  make_change(edit changed)
  @draft = changed
}

pub fn discard_preview() { @draft = none }

// Saves what's being shown, so that it can be undone.
pub fn keep_preview(input: Input = :single) {
  (before, after) = (@settled, @chart)
  @draft = none
  if after != before { save(after) }
  history.record(input, before, after)
}

// Makes a change and keeps it at once.
pub fn change(make_change: fn(edit Chart), input: Input = :single) {
  preview(make_change)
  keep_preview(input: input)
}

pub fn open(choice: Choice) {
  clear()
  @desk.open(choice)
  if choice is :own(id) { locker.mark_as_latest(id) }
}

pub fn rename(id: Str, name: Str) {
  @desk.rename(id, name)
  locker.save(id, own_sea(id))
}

pub fn delete(id: Str) {
  if @desk.own_id() == id { clear() }
  @desk.delete(id, locker.recent)
  history.forget(it => it == id)
  locker.erase(id)
}

// Makes way for another chart, in which a preview, a piece's position and a step that's under way
// would mean nothing.
pub fn clear() {
  @draft = none
  selection.select(none)
  history.close_step()
}

pub fn save(next: Chart) {
  was_own = @desk.own_id() is not none
  @desk.change_to(next, locker.spare_id())
  playback.dismiss_lost_containers()
  id = @desk.own_id() else panic("a sea that has been changed is the listener's own")
  locker.save(id, own_sea(id))
  locker.mark_as_latest(id)
  leave_link()
  if not was_own { toasts.show("Added “{own_sea(id).name}” to your seas.") }
}

fn own_sea(id: Str) -> OwnSea { @desk.seas.get(id) else panic("that sea isn't on the list") }

// A shared link that stayed in the address would bring its sea back after a reload.
pub fn leave_link() {
  if not router.fragment().is_empty() { router.replace("#") }
}

pub fn follow_other_tab() {
  locker.drop_overtaken_saves()
  before = replace(edit @desk, Desk(locker.read_all(), locker.recent))
  is_gone = before.showing is :own(id) and not @desk.seas.has(id)
  if not is_gone { @desk.open(before.showing) }
  if @settled != before.shown() { clear() }
  playback.dismiss_lost_containers()

  // Undo would otherwise erase the other tab's work.
  history.forget(id => @own_seas.get(id)?.chart != before.seas.get(id)?.chart)
}
