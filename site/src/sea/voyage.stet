// Plays a chart: the container spills ducks in rhythm, and the sea carries them.
import ../music/rhythm { Playhead, box_count }
import ./chart { Chart, Gate }
import ./flotilla { Duck, Flotilla, Ring, rings_due }
import ./line { Line }
import ./logbook { Logbook }
import ./point { Point }
import ./waters { Waters, slot_count, tick_ms }

part lemmas/voyage

// Each duck leaves this many slots along from the one before. If they went in order, the phrase
// would only stretch, and never scramble.
const slot_stride = 3

pub type Cause = spilled | rang(Gate) | beached

// Something to be seen and heard. `ms` is on the voyage's own clock.
pub data Happening { ms: Int, at: Point, cause: Cause }

pub data Voyage {
  ms: Int = 0,
  ducks: Flotilla = Flotilla(),
  // This is none unless the container is spilling.
  playhead: Playhead? = none,
  repeats: Bool = false,
  // This follows the first phrase of the latest spill.
  logbook: Logbook = Logbook(),
}

pub fn Voyage.spill(edit self) {
  claim @playhead == Playhead() and @ducks == old @ducks and @ms == old @ms

  @playhead = Playhead()
  @logbook = Logbook()
}

// Runs every tick that ends by `until_ms`.
pub fn Voyage.advance(edit self, until_ms: Int, chart: Chart, waters: Waters) -> List<Happening> {
  spec ticks = max(until_ms - old @ms, 0) / tick_ms
  claim @ms == old @ms + ticks * tick_ms

  // Each full box releases one duck, in the first tick that begins on its beat or after it.
  claim @ducks.released == old @ducks.released + (old self).ducks_due(ticks, chart)
  claim result.count(it => it.cause == :spilled) == @ducks.released - old @ducks.released

  // Stopping here doesn't lose, repeat or shift any of the boxes that are still to come.
  claim keeps_time(old self, self, ticks, chart)

  var happenings = List<Happening>()
  spec var done = 0
  while @ms + tick_ms <= until_ms {
    invariant 0 <= done <= ticks and @ms == old @ms + done * tick_ms
    invariant happenings.count(it => it.cause == :spilled) == @ducks.released - old @ducks.released
    invariant keeps_time(old self, self, done, chart)

    happenings.append(@tick(chart, waters))
    spec done += 1
  }

  happenings
}

fn Voyage.tick(edit self, chart: Chart, waters: Waters) -> List<Happening> {
  claim @ms == old @ms + tick_ms
  claim keeps_time(old self, self, 1, chart)
  claim result.count(it => it.cause == :spilled) == @ducks.released - old @ducks.released

  var happenings = List<Happening>()
  if @release_if_due(chart, waters) is some(at) {
    happenings.push(Happening { ms: @ms, at, cause: :spilled })
  }

  @ms += tick_ms
  happenings + @drift(chart, waters)
}

// Returns where a duck was released, if one was.
fn Voyage.release_if_due(edit self, chart: Chart, waters: Waters) -> Point? {
  var playhead = try @playhead
  beat = playhead.step(tick_ms, chart.tempo, @repeats)
  @playhead = if beat == :finished { none } else { playhead }
  :begins(box) = beat else return none
  if box == 0 { @logbook.end_phrase() }
  if not chart.rhythm[box] { return none }
  slot = @ducks.released * slot_stride % slot_count
  duck = @ducks.release(waters.slots(chart.container, chart.crack)[slot])
  @logbook.follow(duck.number)
  duck.at
}

fn Voyage.drift(edit self, chart: Chart, waters: Waters) -> List<Happening> {
  claim result
    == chimes(old @ducks.afloat, chart, waters, @ms) + landings(old @ducks.afloat, waters, @ms)

  beached_before = @ducks.beached.size
  rings = @ducks.drift(waters, chart.gate_lines())
  var happenings = List<Happening>()
  proof rings_are_chimes(old @ducks.afloat, chart, waters, @ms)
  for done, ring in rings {
    invariant happenings == chimes_for(rings[..done], chart.gates, @ms)

    gate = chart.gates[ring.gate]
    @logbook.note(ring, gate.line, @ms)
    happenings.push(Happening { ms: @ms, at: ring.move.end, cause: :rang(gate) })
  }

  castaways = @ducks.beached[beached_before..]
  thuds = castaways.map(duck => Happening { ms: @ms, at: duck.at, cause: :beached })
  prove thuds == landings(old @ducks.afloat, waters, @ms)
  happenings + thuds
}

// One happening for each gate that each duck's next move crosses.
spec fn chimes(ducks: [Duck], chart: Chart, waters: Waters, ms: Int) -> [Happening] {
  ducks.flat_map(duck => chimes_of(waters.move_from(duck.at), chart.gates, ms))
}

spec fn chimes_of(move: Line, gates: [Gate], ms: Int) -> [Happening] {
  crossed = gates.filter(gate => gate.line.is_crossed_by(move))
  crossed.map(gate => Happening { ms, at: move.end, cause: :rang(gate) })
}

// One happening for each duck whose next move ends on land.
spec fn landings(ducks: [Duck], waters: Waters, ms: Int) -> [Happening] {
  carried = ducks.map(duck => Duck { ..duck, at: waters.move_from(duck.at).end })
  aground = carried.filter(duck => waters.is_land(duck.at))
  aground.map(duck => Happening { ms, at: duck.at, cause: :beached })
}

// How many ducks the rhythm calls for in the next few ticks.
spec fn Voyage.ducks_due(self, ticks: Int, chart: Chart) -> Int {
  playhead = @playhead else return 0
  if ticks <= 0 { return 0 }
  playhead.ducks_within((ticks - 1) * tick_ms, chart.rhythm, chart.tempo, @repeats)
}

// Unlike an Int, this has no limit.
spec data Ticks { count: Int }

// From `later` on, as many ducks will have left by each tick as were due to, `ticks` earlier.
spec fn keeps_time(earlier: Voyage, later: Voyage, ticks: Int, chart: Chart) -> Bool {
  spilled = later.ducks.released - earlier.ducks.released
  if spilled != earlier.ducks_due(ticks, chart) { return false }
  every more: Ticks {
    due = earlier.ducks_due(ticks + more.count, chart)
    if more.count >= 0 { spilled + later.ducks_due(more.count, chart) == due }
  }
}
