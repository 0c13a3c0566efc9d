// What the pointer does on the sea. Nothing is kept until it's lifted, so a gesture that's
// interrupted leaves the chart as it was.
import widgets/toasts
import ../sea/chart { Chart }
import ../sea/editing { Grip, Piece, Refusal }
import ../sea/line { Line }
import ../sea/point { Point, sea_width }
import ../sea/vector { Vector }
import ./playback
import ./seas
import ./selection
import ./workbench

// A press that strays less than this is a click, which selects a piece and doesn't move it.
const click_slack = 3.0

pub type Tool = current | chime | island | net | container

// `grip` is what the press landed on, and `chart` is the one that it was pressed in.
pub data Gesture { pointer: Int, tool: Tool, grip: Grip?, chart: Chart, trail: List<Vector> }

// From where it began to where it is now.
pub fn Gesture.line(self) -> Line {
  Line { start: Point.nearest(@trail[0]), end: Point.nearest(@trail[@trail.size - 1]) }
}

fn Gesture.is_click(self) -> Bool {
  @trail.all(place => (place - @trail[0]).length() < click_slack)
}

pub var tool = Tool.current
pub var gesture: Gesture? = none

// A piece hears a press just before the sea does, and leaves its name here.
var pressed: Grip? = none

pub fn choose(chosen: Tool) {
  let_go()
  @tool = chosen
}

pub fn let_go() {
  cancel()
  selection.select(none)
}

// The first to hear a press keeps it, so a buoy wins over its whole gate.
pub fn take_hold(grip: Grip) { @pressed = @pressed else grip }

pub fn begin(event: PointerEvent) {
  under_pointer = @pressed.take()
  if event.button == 0 { put_down(event.id, place_of(event), under_pointer) }
}

pub fn put_down(pointer: Int, place: Vector, under_pointer: Grip?) {
  if @gesture is some(other) and other.pointer != pointer { return }
  grip = if @tool == :net { none } else { under_pointer }
  @gesture = Gesture { pointer, tool: @tool, grip, chart: seas.settled, trail: [place] }
  if grip is some(held) { selection.select(held.piece()) }
  move_to(pointer, place)
}

pub fn follow(event: PointerEvent) { move_to(event.id, place_of(event)) }

pub fn move_to(pointer: Int, place: Vector) {
  var moving = gesture_of(pointer) else return
  moving.trail.push(place)
  if moving.tool == :net { playback.lower_net(moving.line().end) }
  if moving.grip is some(grip) and not moving.is_click() {
    workbench.preview(chart => editing.move(edit chart, grip, place - moving.trail[0]))
  }

  @gesture = moving
}

pub fn finish(pointer: Int) {
  ended = gesture_of(pointer) else return
  @gesture = none
  playback.lift_net()
  if ended.grip is not none {
    workbench.keep_preview()
  } else if ended.is_click()
      and ended.tool is not :island | :container
      and selection.selected is not none {
    selection.select(none)
  } else {
    add_piece(ended) catch refusal { toasts.show(refusal.message) }
  }
}

pub fn abandon(pointer: Int) {
  if gesture_of(pointer) is not none { cancel() }
}

fn cancel() {
  @gesture = none
  playback.lift_net()
  workbench.discard_preview()
}

// The gesture that this pointer is making. It's over if a key or another finger has changed the
// chart meanwhile, since what it held may have gone.
fn gesture_of(pointer: Int) -> Gesture? {
  under_way = try @gesture
  if under_way.pointer != pointer { return none }
  if under_way.chart == seas.settled { return under_way }
  cancel()
  none
}

fn add_piece(drawn: Gesture) {
  var chart = drawn.chart
  piece = match drawn.tool {
    :current => editing.add_current(edit chart, drawn.trail)
    :chime => editing.add_gate(edit chart, drawn.line())
    :island => editing.add_island(edit chart, drawn.line())
    :net => return
    :container => editing.add_container(edit chart, selection.chosen, drawn.line().end)
  }

  workbench.change(it => it = copy chart)
  selection.select(piece)
}

fn place_of(event: PointerEvent) -> Vector {
  Point.nearest(Vector { x: event.x, y: event.y } * (sea_width / event.width)).place()
}
