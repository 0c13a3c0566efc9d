// The chart that's being composed.
import ../sea/chart { Chart }
import ../sea/flow { Flow }
import ../sea/presets
import ../sea/waters { Waters }

pub var chart = presets.north_pacific()

// The flow is slow to work out, so it follows the currents and not the whole chart.
live currents = @chart.currents
pub live flow = Flow(@currents)
pub live waters = Waters { flow: @flow, islands: @chart.islands }

pub fn change(make_change: fn(edit Chart)) {
  var changed = @chart
  make_change(edit changed)
  @chart = changed
}
