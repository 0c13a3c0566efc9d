// Everything that the listener composes. The ducks aren't part of it.
import json { Json }
import ../music/rhythm { Rhythm, Row, Tempo, rhythm_of }
import ../music/tuning { Note, Scale, Voice }
import ./container { Color, Container, Containers }
import ./current { Current }
import ./land { Island }
import ./line { Line }
import ./point { Point }
import ./waters { CrackWidth }

pub const max_currents = 8
pub const max_gates = 12
pub const max_islands = 6

// There's a buoy at each end of the line.
pub data Gate is Json { line: Line, note: Note, voice: Voice = :bell }

pub type Currents = List<Current> where it.size <= max_currents
pub type Gates = List<Gate> where it.size <= max_gates
pub type Islands = List<Island> where it.size <= max_islands

pub data Chart {
  currents: Currents = [],
  gates: Gates = [],
  islands: Islands = [],
  containers: Containers = [Container {}],
  tempo: Tempo = 150,
  scale: Scale = :major,
}

// A link counts as saved, since it may be opened by any later version of the page.
pub Chart is Json {
  is_saved = true
  version = 2

  fn upgrade(take old: ChartV1) -> Chart { old.upgraded() }
}

// A chart as it was saved and shared when a sea had only one container.
pub data ChartV1 is Json {
  currents: Currents = [],
  gates: Gates = [],
  islands: Islands = [],
  container: Point = Point(500.0, 150.0),
  crack: CrackWidth = 4,
  rhythm: Rhythm = rhythm_of("x..x..x.x.xx..x."),
  tempo: Tempo = 150,
  scale: Scale = :major,
}

pub fn ChartV1.upgraded(self) -> Chart {
  Chart {
    currents: @currents,
    gates: @gates,
    islands: @islands,
    containers: [Container { at: @container, crack: @crack, row: Row { boxes: @rhythm } }],
    tempo: @tempo,
    scale: @scale,
  }
}

pub fn Chart.container(self, color: Color) -> Container? {
  claim if result is some(found) {
    found.color == color and @containers.has(found)
  } else {
    every other in @containers { other.color != color }
  }

  @containers.first_where(container => container.color == color)
}

pub fn Chart.change_container(edit self, color: Color, make_change: fn(edit Container)) {
  index = @containers.find_where(it => it.color == color) else panic("it isn't in this sea")
  make_change(edit @containers[index])
}

pub fn Chart.gate_lines(self) -> List<Line> { @gates.map(gate => gate.line) }
