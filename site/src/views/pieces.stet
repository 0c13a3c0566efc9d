// The things that the listener anchors in the sea.
import ../sea/chart { Gate }
import ../sea/current { Current }
import ../state/workbench
import ./shapes { hue_of, path_through, placed_at }

pub view Pieces() {
  for i, current in workbench.chart.currents key i { <CurrentMark current={current}/> }
  for i, gate in workbench.chart.gates key i { <Chime gate={gate}/> }
  <Container/>
}

view CurrentMark(current: Current) {
  <g class="current" transform={placed_at(current.anchor)}>
    <g class="token">
      <circle r="15"/>
      <path
        d="M0 0a2 2 0 0 1 4 0a4 4 0 0 1 -8 0a6 6 0 0 1 12 0a8 8 0 0 1 -13 6"
        transform="scale({if current.is_reversed { -1 } else { 1 }} 1)"
      />
    </g>
  </g>
}

view Chime(gate: Gate) {
  line = gate.line

  <g class="chime" style.color="hsl({hue_of(gate.note)} 95% 76%)">
    <path class="rope" d={path_through([line.start.place(), line.end.place()])}/>
    <g transform={placed_at(line.start)}><circle class="buoy token" r="7"/></g>
    <g transform={placed_at(line.end)}>
      <g class="token">
        <circle class="buoy" r="15"/>
        <text>{workbench.chart.scale.note_name(gate.note)}</text>
      </g>
    </g>
  </g>
}

// The crack is at the spill point, and faces downstream.
view Container() {
  at = workbench.chart.container
  heading = workbench.flow.velocity_at(at.place()).direction().angle().to_degrees()
  crack = F64(workbench.chart.crack) / 2.0

  <g class="container" transform="{placed_at(at)} rotate({heading.round()})">
    <g class="token">
      <rect class="hull" x="-54" y="-16" width="54" height="32" rx="2"/>
      <path class="ribs" d="M-47 -12v24m7 0v-24m7 0v24m7 0v-24m7 0v24"/>
      <path
        class="crack"
        d="M1 {-crack}L-8 {-crack / 2.0}L-12 -5L-24 1L-13 0L-9 {crack / 2.0 + 2.0}L1 {crack}Z"
      />
    </g>
  </g>
}
