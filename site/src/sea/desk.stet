// The listener's own chart, and a shared or ready-made one that may be laid over it.
import ./chart { Chart }

pub type Desk { pub readonly own: Chart, pub readonly visited: Chart? = none }

pub fn Desk.new(own: Chart) -> Desk { Desk { own } }

pub fn Desk.shown(self) -> Chart { @visited else @own }

pub fn Desk.visit(edit self, other: Chart) {
  claim @shown() == other and @own == old @own

  @visited = other
}

// Changing a visited chart makes it the listener's own.
pub fn Desk.change_to(edit self, next: Chart) {
  claim @shown() == next
  claim @own == if next == old @shown() { old @own } else { next }

  if next != @shown() { self = Desk(next) }
}
