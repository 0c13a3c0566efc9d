// Going from one sea to another.
import storage
import widgets/toasts
import ../sea/desk { Choice, latest_of }
import ./gestures
import ./locker
import ./playback
import ./selection
import ./tapping
import ./workbench

live other_tabs = storage.watch(locker.id_prefix, on.outside_change: follow_other_tab())

pub fn open(choice: Choice) {
  leave_sea()
  workbench.open(choice)
}

pub fn end_visit() {
  if workbench.showing is not :own(_) { open(latest_of(workbench.own_seas, locker.recent)) }
}

pub fn delete(id: Str) {
  if workbench.showing == :own(id) { leave_sea() }
  workbench.delete(id)
}

fn follow_other_tab() {
  was_showing = workbench.showing
  workbench.follow_other_tab()
  if workbench.showing == was_showing { return }
  leave_sea()
  toasts.show("The sea that was showing has been deleted in another tab.")
}

// Nothing that was under way in one sea carries on in the next.
fn leave_sea() {
  gestures.let_go()
  selection.forget_choice()
  tapping.end_take()
  playback.end_voyage()
}
