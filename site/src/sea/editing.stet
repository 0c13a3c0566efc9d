// Adding, moving and removing the pieces of a chart.
import ../music/tuning { Note, Voice }
import ./chart { Chart, Gate, max_currents, max_gates, max_islands }
import ./container { Color, Container, max_containers }
import ./land { Island, largest_island, smallest_island }
import ./line { Line }
import ./point { Point }
import ./stroke { current_from }
import ./vector { Vector }

const shortest_gate = 30.0
const usual_island = 40

// New gates take their notes in this order, so that a handful of them make a tune.
const melody: List<Note> = [5, 3, 7, 0, 4, 8, 2, 6, 10, 1, 9]

// Each number is a position in one of the chart's lists.
pub type Piece = container(Color) | current(Size) | gate(Size) | island(Size)

// What the pointer can take hold of.
pub type Grip = whole(Piece) | start_buoy(gate: Size) | end_buoy(gate: Size)

pub table Refusal     | message: Str {
  short_stroke        | "Hold and drag to paint. A loop makes a swirl, and a line makes a stream."
  short_gate          | "Hold and drag across the lanes to string a chime."
  too_many_currents   | "The sea has room for {max_currents} currents. Remove one first."
  too_many_gates      | "The sea has room for {max_gates} chimes. Remove one first."
  too_many_islands    | "The sea has room for {max_islands} islands. Remove one first."
  too_many_containers | "The sea has room for {max_containers} containers. Remove one first."
}

pub fn Grip.piece(self) -> Piece {
  match self {
    :whole(piece) => piece
    :start_buoy(gate) | :end_buoy(gate) => :gate(gate)
  }
}

pub fn add_current(edit chart: Chart, stroke: [Vector]) -> Piece {
  current = current_from(stroke) else fail Refusal.short_stroke
  if chart.currents.size == max_currents { fail Refusal.too_many_currents }
  chart.currents.push(current)
  :current(chart.currents.size - 1)
}

pub fn add_gate(edit chart: Chart, line: Line) -> Piece {
  if line.length() < shortest_gate { fail Refusal.short_gate }
  if chart.gates.size == max_gates { fail Refusal.too_many_gates }
  note = melody.first_where(it => not chart.gates.any(gate => gate.note == it)) else melody[0]
  chart.gates.push(Gate { line, note, voice: chart.gates.last()?.voice else Voice.bell })
  :gate(chart.gates.size - 1)
}

// The island that a drag from its center to its shore makes. A plain click makes a middling one.
pub fn island_from(drag: Line) -> Island {
  dragged = drag.length().round().to_int_clamped(smallest_island, largest_island)
  Island { center: drag.start, radius: if drag.length() < 5.0 { usual_island } else { dragged } }
}

pub fn add_island(edit chart: Chart, drag: Line) -> Piece {
  if chart.islands.size == max_islands { fail Refusal.too_many_islands }
  chart.islands.push(island_from(drag))
  :island(chart.islands.size - 1)
}

// The new container is a copy of `model`, under the first name that's unused.
pub fn add_container(edit chart: Chart, model: Container, at: Point) -> Piece {
  claim fails == every color: Color { (old chart).container(color) is not none }
  claim if fails {
    chart == old chart
  } else {
    result is :container(color)
      and (old chart).container(color) is none
      and (every earlier: Color {
        Int(earlier) >= Int(color) or (old chart).container(earlier) is not none
      })
      and chart.containers.has(Container { ..model, color, at })
      and chart.containers.filter(it => it.color != color) == old chart.containers
  }

  color =
    Color.all.first_where(it => chart.container(it) is none) else fail Refusal.too_many_containers

  // All the earlier colors are in use, so that many containers come before it.
  chart.containers.insert(Int(color), Container { ..model, color, at })
  :container(color)
}

// There's always a container, so the only one stays.
pub fn can_remove(chart: Chart, piece: Piece) -> Bool {
  piece is not :container(_) or chart.containers.size > 1
}

pub fn remove(edit chart: Chart, piece: Piece) {
  // The other containers keep their names and all their settings.
  claim chart.containers
    == if piece is :container(color) and old chart.containers.size > 1 {
      (old chart.containers).filter(it => it.color != color)
    } else {
      old chart.containers
    }

  if not can_remove(chart, piece) { return }
  match piece {
    :container(color) => chart.containers.retain(it => it.color != color)
    :current(i) => _ = chart.currents.remove(i)
    :gate(i) => _ = chart.gates.remove(i)
    :island(i) => _ = chart.islands.remove(i)
  }
}

pub fn move(edit chart: Chart, grip: Grip, offset: Vector) {
  match grip {
    :whole(:container(color)) => chart.change_container(color, it => it.at = it.at.moved(offset))
    :whole(:current(i)) => chart.currents[i].anchor = chart.currents[i].anchor.moved(offset)
    :whole(:island(i)) => chart.islands[i].center = chart.islands[i].center.moved(offset)
    :whole(:gate(i)) => chart.gates[i].line = slid(chart.gates[i].line, offset)
    :start_buoy(i) => {
      edit line = chart.gates[i].line
      line.start = kept_clear(line.start.moved(offset), line.end)
    }
    :end_buoy(i) => {
      edit line = chart.gates[i].line
      line.end = kept_clear(line.end.moved(offset), line.start)
    }
  }
}

// Both ends stop when either meets the sea's edge, so the line keeps its shape.
fn slid(line: Line, offset: Vector) -> Line {
  start_allows = line.start.moved(offset).place() - line.start.place()
  both_allow = line.end.moved(start_allows).place() - line.end.place()
  Line { start: line.start.moved(both_allow), end: line.end.moved(both_allow) }
}

// One buoy on top of the other would leave no gate between them.
fn kept_clear(buoy: Point, other: Point) -> Point {
  if buoy.distance_to(other) >= shortest_gate { return buoy }
  away = (buoy.place() - other.place()).direction() * shortest_gate
  (ahead, behind) = (other.moved(away), other.moved(-away))

  // At the sea's edge, there may only be room on the far side.
  if ahead.distance_to(other) > shortest_gate / 2.0 { ahead } else { behind }
}
