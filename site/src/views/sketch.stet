// What the pointer is in the middle of drawing.
import ../sea/editing { island_from }
import ../state/gestures
import ../state/playback { net_radius }
import ../state/workbench
import ./shapes { facing_downstream, path_through, placed_at }

pub view Sketch() {
  gesture = gestures.gesture else return

  if gesture.grip is not none { return }

  line = gesture.line()

  match gesture.tool {
    :current => <path class="sketch brush" d={path_through(gesture.trail)}/>
    :chime => <path class="sketch" d={path_through([line.start.place(), line.end.place()])}/>
    :island => <path class="sketch land" d="{path_through(island_from(line).outline())}Z"/>
    :net => <g transform={placed_at(line.end)}><Net/></g>
    :container => <g transform={facing_downstream(line.end, workbench.flow)}>
      <rect class="sketch token" x="-57" y="-16" width="57" height="32" rx="2"/>
    </g>
  }
}

view Net() {
  <pattern id="mesh" width="11" height="11" patternUnits="userSpaceOnUse">
    <path class="mesh" d="M0 0L11 11M11 0L0 11"/>
  </pattern>
  <circle class="sketch net" r={net_radius}/>
}
