// Everything that the listener composes. The ducks aren't part of it.
import json { Json }
import ../music/rhythm { Rhythm, Tempo, rhythm_of }
import ../music/tuning { Note, Scale, Voice }
import ./current { Current }
import ./land { Island }
import ./line { Line }
import ./point { Point }
import ./waters { CrackWidth }

pub const max_currents = 8
pub const max_gates = 12
pub const max_islands = 6

// There's a buoy at each end of the line.
pub data Gate is Json { line: Line, note: Note, voice: Voice = :bell }

pub type Currents = List<Current> where it.size <= max_currents
pub type Gates = List<Gate> where it.size <= max_gates
pub type Islands = List<Island> where it.size <= max_islands

pub data Chart is Json {
  currents: Currents = [],
  gates: Gates = [],
  islands: Islands = [],
  container: Point = Point(500.0, 150.0),
  crack: CrackWidth = 4,
  rhythm: Rhythm = rhythm_of("x..x..x.x.xx..x."),
  tempo: Tempo = 150,
  scale: Scale = :major,
}

pub fn Chart.gate_lines(self) -> List<Line> { @gates.map(gate => gate.line) }
