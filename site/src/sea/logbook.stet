// Follows one phrase, by noting when each of its ducks passes the first gate that it rings.
import ./current { Current }
import ./flotilla { Duck, Ring }
import ./line { Line }
import ./point { Point }

pub const max_laps = 24

// How far a duck may stray from its lane in a lap.
const lane_slack = 10.0

// A winding lane can meet a gate in several places, so a lap has to end at the `mark` where the
// last one did.
data Track { duck: Int, passes: List<Int> = [], mark: Point? = none }

// Only crossings in one direction count.
data Finish { line: Line, is_from_right: Bool }

pub type Logbook {
  tracks: List<Track> = [],
  finish: Finish? = none,
  is_phrase_over: Bool = false,
  currents: List<Current> = [],
}

// `place` is the duck's position in the phrase, and `ms` counts from the lap's first arrival.
pub data Arrival { key place: Size, ms: Int }
pub data Lap { arrivals: List<Arrival> }

pub fn Lap.length_ms(self) -> Int { @arrivals.map(arrival => arrival.ms).max() else 0 }

pub fn Logbook.new() -> Logbook { Logbook {} }

pub fn Logbook.duck_count(self) -> Size { @tracks.size }
pub fn Logbook.finish_line(self) -> Line? { @finish?.line }

pub fn Logbook.follow(edit self, duck: Int) {
  if not @is_phrase_over { @tracks.push(Track { duck }) }
}

// An empty phrase doesn't count, so the next one is followed in its place.
pub fn Logbook.end_phrase(edit self) { @is_phrase_over = not @tracks.is_empty() }

pub fn Logbook.note(edit self, ring: Ring, line: Line, ms: Int, currents: [Current]) {
  place = @tracks.find_where(track => track.duck == ring.duck) else return
  crossed = Finish { line, is_from_right: line.has_on_right(ring.move.start) }
  if @finish is none { @finish = crossed }
  if @finish != crossed { return }

  // Other currents make other lanes.
  if currents != @currents {
    @currents = currents
    for edit track in @tracks { track.mark = none }
  }

  @tracks[place].pass(ring.move, ms)
}

fn Track.pass(edit self, move: Line, ms: Int) {
  // Two gates in one place ring at the same time.
  if @passes.size == max_laps or @passes.last() == ms { return }
  if @mark is some(mark) and mark.distance_to(move.end) > move.length() + lane_slack { return }
  @passes.push(ms)
  @mark = move.end
}

pub fn Logbook.laps(self) -> List<Lap> {
  List.filled_by(@tracks.map(track => track.passes.size).max() else 0, lap => @lap_at(lap))
}

// The laps that every duck has made.
pub fn Logbook.whole_laps(self) -> List<Lap> {
  @laps().filter(lap => lap.arrivals.size == @duck_count())
}

// The log of just those of the phrase's ducks that are among these.
pub fn Logbook.among(self, ducks: [Duck]) -> Logbook {
  Logbook { ..self, tracks: @tracks.filter(track => ducks.any(duck => duck.number == track.duck)) }
}

fn Logbook.lap_at(self, lap: Int) -> Lap {
  first = @tracks.filter_map(track => track.passes.get(lap)).min() else panic("a lap has a duck")
  var arrivals = List<Arrival>()
  for place, track in @tracks {
    if track.passes.get(lap) is some(ms) { arrivals.push(Arrival { place, ms: ms - first }) }
  }

  Lap { arrivals }
}
