// Follows one phrase, by noting when each of its ducks passes the first gate that it rings.
//
// A spill opens a log, which then follows each duck that leaves until its phrase is *complete*. A
// duck gets a dot on each lap, until its track is *full*. If the sea changes under a log, it's
// *outdated* for good, and only keeps the dots that it has.
import ./chart { Chart, Gate }
import ./current { Current }
import ./flotilla { Duck, Ring }
import ./line { Line }
import ./point { Point }

pub const max_laps = 24

// How far a duck may stray from its lane in a lap.
const lane_slack = 10.0

// A winding lane can meet a gate in several places, so a lap has to end at the `mark` where the
// last one did.
data Track { duck: Int, times: List<Int> = [], mark: Point? = none }

// Only crossings in one direction count.
data Finish { chime: Gate, is_from_right: Bool }

type Stage = unspilled | open | outdated

// How a log stands in a sea, and which chime times its laps there.
pub type Standing = no_chime | timed_by(Gate) | outdated

pub type Logbook {
  stage: Stage = :unspilled,
  tracks: List<Track> = [],
  finish: Finish? = none,
  pub readonly is_phrase_complete: Bool = false,
  // The sea as the log last saw it.
  currents: List<Current> = [],
  gates: List<Gate> = [],
}

// `place` is the duck's position in the phrase, and `ms` counts from the lap's first arrival.
pub data Arrival { key place: Size, ms: Int }
pub data Lap { arrivals: List<Arrival> }

pub fn Lap.length_ms(self) -> Int { @arrivals.map(arrival => arrival.ms).max() else 0 }

pub fn Logbook.new() -> Logbook { Logbook {} }

pub fn Logbook.opened_in(chart: Chart) -> Logbook {
  Logbook { stage: :open, currents: chart.currents, gates: chart.gates }
}

pub fn Logbook.duck_count(self) -> Size { @tracks.size }
pub fn Logbook.is_outdated(self) -> Bool { @stage == :outdated }

pub fn Logbook.follow(edit self, duck: Int) {
  if not @is_phrase_complete { @tracks.push(Track { duck }) }
}

// The row's pass is over, or has been stopped. One that had no duck isn't a phrase, so with Repeat
// the next pass is followed in its place.
pub fn Logbook.complete_phrase(edit self) {
  if not @tracks.is_empty() { @is_phrase_complete = true }
}

// Other currents make other lanes, and a chime that has been away has missed some ducks. So either
// outdates the log. Until one chime times the laps, any of them might.
pub fn Logbook.standing_in(self, chart: Chart) -> Standing {
  if @stage == :unspilled { return :no_chime }
  if @stage == :outdated or chart.currents != @currents { return :outdated }
  if @finish is some(finish) {
    return :timed_by(chime_after(finish.chime, @gates, chart.gates) else return :outdated)
  }

  if chart.gate_lines() == @gates.map(gate => gate.line) { :no_chime } else { :outdated }
}

// The ducks are about to move in this sea, so what has changed in it can no longer be taken back.
pub fn Logbook.watch(edit self, chart: Chart) {
  claim @dots() == (old self).dots() and @currents == old @currents
  claim if (old self).is_outdated_by(chart) { @is_outdated() }

  if @stage != :open { return }
  match @standing_in(chart) {
    :no_chime => {}
    :timed_by(chime) => if edit @finish is some(finish) { finish.chime = chime }
    :outdated => @stage = :outdated
  }

  @gates = chart.gates
}

// What has become of a chime, unless it has been moved or removed. Another in the very same place
// is told from it by its sound, so it has only been tuned if there's a new sound there.
fn chime_after(chime: Gate, before: [Gate], after: [Gate]) -> Gate? {
  if after.has(chime) { return chime }
  after.first_where(gate => {
    gate.line == chime.line and after.count(it => it == gate) > before.count(it => it == gate)
  })
}

pub fn Logbook.note(edit self, ring: Ring, gate: Gate, ms: Int) {
  claim if (old self).is_outdated() { identical(self, old self) }

  if @stage != :open { return }
  place = @tracks.find_where(track => track.duck == ring.duck) else return
  crossed = Finish { chime: gate, is_from_right: gate.line.has_on_right(ring.move.start) }
  if @finish is none { @finish = crossed }
  if @finish == crossed { @tracks[place].add_dot(ring.move, ms) }
}

fn Track.is_full(self) -> Bool { @times.size == max_laps }

fn Track.add_dot(edit self, move: Line, ms: Int) {
  if @is_full() { return }

  // Two gates in one place ring at the same time.
  if @times.last() == ms { return }
  if @mark is some(mark) and mark.distance_to(move.end) > move.length() + lane_slack { return }
  @times.push(ms)
  @mark = move.end
}

pub fn Logbook.laps(self) -> List<Lap> {
  List.filled_by(@tracks.map(track => track.times.size).max() else 0, lap => @lap_at(lap))
}

// The laps that every duck has made.
pub fn Logbook.whole_laps(self) -> List<Lap> {
  @laps().filter(lap => lap.arrivals.size == @duck_count())
}

// The log of just those of the phrase's ducks that are among these.
pub fn Logbook.among(self, ducks: [Duck]) -> Logbook {
  Logbook { ..self, tracks: @tracks.filter(track => ducks.any(duck => duck.number == track.duck)) }
}

fn Logbook.lap_at(self, lap: Int) -> Lap {
  first = @tracks.filter_map(track => track.times.get(lap)).min() else panic("a lap has a duck")
  var arrivals = List<Arrival>()
  for place, track in @tracks {
    if track.times.get(lap) is some(ms) { arrivals.push(Arrival { place, ms: ms - first }) }
  }

  Lap { arrivals }
}

// Each duck that has a dot, with the times of all its dots.
pub spec fn Logbook.dots(self) -> [Track] { @tracks.filter(track => not track.times.is_empty()) }

// It's outdated already, or this chart has other currents, or no chime where the log's one was.
// Before it has one, all the chimes count.
pub spec fn Logbook.is_outdated_by(self, chart: Chart) -> Bool {
  if @stage != :open { return @stage == :outdated }
  if chart.currents != @currents { return true }
  finish = @finish else return chart.gates.map(it => it.line) != @gates.map(it => it.line)
  every gate in chart.gates { gate.line != finish.chime.line }
}
