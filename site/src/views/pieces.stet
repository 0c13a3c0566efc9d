// The things that the listener anchors in the sea.
import ../sea/chart { Gate }
import ../sea/container { Container }
import ../sea/current { Current }
import ../sea/editing { Grip, Piece }
import ../sea/land { Island }
import ../sea/point { Point }
import ../state/gestures
import ../state/selection
import ../state/steering
import ../state/workbench
import ./shapes { facing_downstream, hue_of, path_through, placed_at }

const spiral = "M-2 -1a2 2 0 0 1 4 0a4 4 0 0 1 -8 0a6 6 0 0 1 12 0a8 8 0 0 1 -12 7"
const waves = "M-8 -3q4 -5 8 0t8 0M-8 4q4 -5 8 0t8 0"

pub view Pieces() {
  for i, island in workbench.chart.islands key i { <IslandMark index={i} island={island}/> }
  for i, current in workbench.chart.currents key i { <CurrentMark index={i} current={current}/> }
  for i, gate in workbench.chart.gates key i { <Chime index={i} gate={gate}/> }

  // The chosen one is on top, so that it can be dragged off another.
  for container in workbench.chart.containers.sorted_by(it => it.color == selection.chosen.color) {
    <ContainerMark container={container}/>
  }
}

view Movable(piece: Piece, children: view(), ...g) {
  <g
    class="piece"
    class.selected={selection.selected == piece}
    role="button"
    tabindex="0"
    aria-pressed={selection.selected == piece}
    on.keydown={steering.press_key_on(:whole(piece), event)}
    on.pointerdown={gestures.take_hold(:whole(piece))}
    ...
  >
    children()
  </g>
}

view IslandMark(index: Size, island: Island) {
  shore = path_through(island.outline()) + "Z"

  <Movable piece={:island(index)} aria-label="Island {index + 1}">
    <path class="reach" d={shore}/>
  </Movable>
  if selection.selected == Piece.island(index) {
    <path class="course" d="{path_through(island.outline(scale: 1.15))}Z"/>
  }
}

view CurrentMark(index: Size, current: Current) {
  kind = if current.shape is :swirl(_) { "Swirl" } else { "Stream" }

  if selection.selected == Piece.current(index) {
    <path class="course" d={path_through(current.outline())}/>
  }
  <Movable
    piece={:current(index)}
    class="current"
    aria-label="{kind} {index + 1}"
    transform={placed_at(current.anchor)}
  >
    <g class="token">
      <circle r="15"/>
      <path
        d={if current.shape is :swirl(_) { spiral } else { waves }}
        transform="scale({if current.is_reversed { -1 } else { 1 }} 1)"
      />
    </g>
  </Movable>
}

view Chime(index: Size, gate: Gate) {
  line = gate.line
  rope = path_through([line.start.place(), line.end.place()])
  note = workbench.chart.scale.note_name(gate.note)

  <Movable
    piece={:gate(index)}
    class="chime"
    aria-label="Chime {index + 1}, {note}"
    style.color="hsl({hue_of(gate.note)} 95% 76%)"
  >
    <path class="reach" d={rope}/>
    <path class="rope" d={rope}/>
    <g transform={placed_at(line.start)} on.pointerdown={gestures.take_hold(:start_buoy(index))}>
      <circle class="buoy token" r="7"/>
    </g>
    <g transform={placed_at(line.end)} on.pointerdown={gestures.take_hold(:end_buoy(index))}>
      <g class="token">
        <circle class="buoy" r="15"/>
        <text>{note}</text>
      </g>
    </g>
  </Movable>
  if selection.selected == Piece.gate(index) {
    <BuoyHandle label="Small buoy" grip={:start_buoy(index)} at={line.start}/>
    <BuoyHandle label="Large buoy" grip={:end_buoy(index)} at={line.end}/>
  }
}

// Lets the keyboard take hold of one end of a chime.
view BuoyHandle(label: Str, grip: Grip, at: Point) {
  <g
    class="handle"
    role="button"
    tabindex="0"
    aria-label={label}
    transform={placed_at(at)}
    on.keydown={steering.press_key_on(grip, event)}
  >
    <circle class="token" r="20"/>
  </g>
}

// The crack is at the spill point, and faces downstream.
view ContainerMark(container: Container) {
  faces_west = workbench.flow.velocity_at(container.at.place()).x < 0.0
  crack = F64(container.crack) / 2.0
  color = container.color

  <Movable
    piece={:container(color)}
    class="container wears-{color.name}"
    aria-label="{color.label} container"
    transform={facing_downstream(container.at, workbench.flow)}
  >
    <g class="token">
      if selection.chosen.color == color {
        <rect class="halo" x="-61" y="-20" width="65" height="40" rx="6"/>
      }
      <rect class="hull" x="-57" y="-16" width="57" height="32" rx="2"/>
      <path class="ribs" d="M-53 -11.5h42m-42 23h42"/>
      <path
        class="crack"
        d="M1 {-crack}L-3 {-crack / 2.0}L-4 -5L-8 1L-5 0L-4 {crack / 2.0 + 2.0}L1 {crack}Z"
      />
      <text transform="translate(-32 0) rotate({if faces_west { 180 } else { 0 }})">
        {color.label}
      </text>
    </g>
  </Movable>
}
