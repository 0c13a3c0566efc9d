// What the pointer is in the middle of drawing.
import ../sea/editing { island_from }
import ../state/gestures
import ./shapes { path_through }

pub view Sketch() {
  gesture = gestures.gesture else return

  if gesture.grip is not none { return }

  line = gesture.line()

  match gesture.tool {
    :current => <path class="sketch brush" d={path_through(gesture.trail)}/>
    :chime => <path class="sketch" d={path_through([line.start.place(), line.end.place()])}/>
    :island => <path class="sketch land" d="{path_through(island_from(line).outline())}Z"/>
  }
}
