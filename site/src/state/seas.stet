// The listener's seas: saving the one that's showing, and going from one to another.
import storage
import widgets/toasts
import ../sea/chart { Chart }
import ../sea/desk { Choice, Desk, OwnSea, latest_of }
import ./gestures
import ./history
import ./links
import ./locker
import ./playback
import ./selection
import ./tapping
import ./workbench

var desk = Desk(locker.read_all(), locker.recent)

pub live own = @desk.seas
pub live showing = @desk.showing
pub live shown_name = @desk.shown_name()

// The chart that's showing, without any preview.
pub live settled = @desk.shown()

live other_tabs = storage.watch(locker.id_prefix, on.outside_change: follow_other_tab())

// This makes no step to undo, so a listener's change goes through the workbench.
pub fn save(next: Chart) {
  was_own = @desk.own_id() is not none
  @desk.change_to(next, locker.spare_id())
  playback.dismiss_lost_containers()
  id = @desk.own_id() else panic("a sea that has been changed is the listener's own")
  locker.save(id, own_sea(id))
  locker.mark_as_latest(id)
  links.leave_link()
  if not was_own { toasts.show("Added “{own_sea(id).name}” to your seas.") }
}

pub fn rename(id: Str, name: Str) {
  @desk.rename(id, name)
  locker.save(id, own_sea(id))
}

fn own_sea(id: Str) -> OwnSea { @desk.seas.get(id) else panic("that sea isn't on the list") }

pub fn open(choice: Choice) {
  leave_sea()
  workbench.clear()
  @desk.open(choice)
  if choice is :own(id) { locker.mark_as_latest(id) }
}

pub fn end_visit() {
  if @showing is not :own(_) { open(latest_of(@own, locker.recent)) }
}

pub fn delete(id: Str) {
  if @showing == :own(id) {
    leave_sea()
    workbench.clear()
  }

  @desk.delete(id, locker.recent)
  history.forget(it => it == id)
  locker.erase(id)
}

fn follow_other_tab() {
  locker.drop_overtaken_saves()
  before = replace(edit @desk, Desk(locker.read_all(), locker.recent))
  is_gone = before.showing is :own(id) and not @desk.seas.has(id)
  if not is_gone { @desk.open(before.showing) }
  if @settled != before.shown() { workbench.clear() }
  playback.dismiss_lost_containers()

  // Undo would otherwise erase the other tab's work.
  history.forget(id => @own.get(id)?.chart != before.seas.get(id)?.chart)
  if is_gone {
    leave_sea()
    toasts.show("The sea that was showing has been deleted in another tab.")
  }
}

// Nothing that was under way in one sea carries on in the next.
fn leave_sea() {
  gestures.let_go()
  selection.forget_choice()
  tapping.end_take()
  playback.end_voyage()
}
