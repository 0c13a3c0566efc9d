// The chart that's being composed. A click makes a `change`. A drag or a slide shows a `preview` as
// it goes, and then keeps or discards it.
import ../sea/chart { Chart }
import ../sea/flow { Flow }
import ../sea/waters { Waters }
import ./history { Input }
import ./seas
import ./selection

// The chart as it would be if the drag that's under way ended now.
var draft: Chart? = none

pub live chart = @draft else seas.settled

// The flow is slow to work out, so it follows the currents and not the whole chart.
live currents = @chart.currents
pub live flow = Flow(@currents)
pub live waters = Waters { flow: @flow, islands: @chart.islands }

// Shows a change to the settled chart, in place of any that was being shown.
pub fn preview(make_change: fn(edit Chart)) {
  var changed = seas.settled
  make_change(edit changed)
  @draft = changed
}

pub fn discard_preview() { @draft = none }

// Saves what's being shown, so that it can be undone.
pub fn keep_preview(input: Input = :single) {
  (before, after) = (seas.settled, @chart)
  @draft = none
  if after != before { seas.save(after) }
  history.record(input, before, after)
}

// Makes a change and keeps it at once.
pub fn change(make_change: fn(edit Chart), input: Input = :single) {
  preview(make_change)
  keep_preview(input: input)
}

// Makes way for another chart, in which a preview, a piece's position and a step that's under way
// would mean nothing.
pub fn clear() {
  @draft = none
  selection.select(none)
  history.close_step()
}
