// Follows one phrase, by noting when each of its ducks passes the first gate that it rings.
import ./flotilla { Ring }
import ./line { Line }

pub const max_laps = 24

data Track { duck: Int, passes: List<Int> = [] }

// A long gate can meet a lane twice, once in each direction, so only one direction counts as a lap.
data Finish { line: Line, is_from_right: Bool }

pub type Logbook { tracks: List<Track> = [], finish: Finish? = none, is_phrase_over: Bool = false }

// `place` is the duck's position in the phrase, and `ms` counts from the lap's first arrival.
pub data Arrival { key place: Size, ms: Int }
pub data Lap { arrivals: List<Arrival> }

pub fn Lap.length_ms(self) -> Int { @arrivals.map(arrival => arrival.ms).max() else 0 }

pub fn Logbook.new() -> Logbook { Logbook {} }

pub fn Logbook.duck_count(self) -> Size { @tracks.size }
pub fn Logbook.finish_line(self) -> Line? { @finish?.line }

pub fn Logbook.follow(edit self, duck: Int) {
  if not @is_phrase_over { @tracks.push(Track { duck }) }
}

// An empty phrase doesn't count, so the next one is followed in its place.
pub fn Logbook.end_phrase(edit self) { @is_phrase_over = not @tracks.is_empty() }

pub fn Logbook.note(edit self, ring: Ring, line: Line, ms: Int) {
  place = @tracks.find_where(track => track.duck == ring.duck) else return
  crossed = Finish { line, is_from_right: line.has_on_right(ring.move.start) }
  if @finish is none { @finish = crossed }
  if @finish == crossed and @tracks[place].passes.size < max_laps { @tracks[place].passes.push(ms) }
}

pub fn Logbook.laps(self) -> List<Lap> {
  List.filled_by(@tracks.map(track => track.passes.size).max() else 0, lap => @lap_at(lap))
}

fn Logbook.lap_at(self, lap: Int) -> Lap {
  first = @tracks.filter_map(track => track.passes.get(lap)).min() else panic("a lap has a duck")
  var arrivals = List<Arrival>()
  for place, track in @tracks {
    if track.passes.get(lap) is some(ms) { arrivals.push(Arrival { place, ms: ms - first }) }
  }

  Lap { arrivals }
}
