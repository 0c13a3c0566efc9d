// Plays a chart: the container spills ducks in rhythm, and the sea carries them.
import ../music/rhythm { Playhead, box_count }
import ./chart { Chart, Gate }
import ./flotilla { Duck, Flotilla, Ring, max_in_sight, rings_due }
import ./line { Line }
import ./logbook { Logbook }
import ./point { Point }
import ./waters { Waters, slot_count, tick_ms }

part lemmas/voyage

// Each duck leaves this many slots along from the one before. If they went in order, the phrase
// would only stretch, and never scramble.
const slot_stride = 3

pub type Slot = Int where 0 <= it < slot_count

pub type Cause = spilled | rang(Gate) | beached

// Something to be seen and heard. `ms` is on the voyage's own clock.
pub data Happening { ms: Int, at: Point, cause: Cause }

pub data Voyage {
  ms: Int = 0,
  ducks: Flotilla = Flotilla(),
  // This is none unless the container is spilling.
  playhead: Playhead? = none,
  // Where the next duck leaves the crack.
  slot: Slot = 0,
  repeats: Bool = false,
  // This follows the first phrase of the latest spill.
  logbook: Logbook = Logbook(),
}

pub fn Voyage.spill(edit self) {
  claim @playhead == Playhead() and @slot == 0 and @ducks == old @ducks and @ms == old @ms

  @playhead = Playhead()
  @slot = 0
  @logbook = Logbook()
}

// Runs every tick that ends by `until_ms`.
pub fn Voyage.advance(edit self, until_ms: Int, chart: Chart, waters: Waters) -> List<Happening> {
  spec ticks = max(until_ms - old @ms, 0) / tick_ms
  claim @ms == old @ms + ticks * tick_ms
  claim every it in result { old @ms <= it.ms <= @ms }

  // It returns the `next_happenings` of each of those ticks, in order, and nothing else.
  claim result == (old self).happenings_over(ticks, chart, waters)
  claim identical(some(self), (old self).after(ticks, chart, waters))

  // Each full box releases one duck, in the first tick that begins on its beat or after it.
  claim @ducks.released == old @ducks.released + (old self).ducks_due(ticks, chart)
  claim result.count(it => it.cause == :spilled) == @ducks.released - old @ducks.released

  // Stopping here doesn't lose, repeat or shift any of the boxes that are still to come.
  claim keeps_time(old self, self, ticks, chart)

  var happenings = List<Happening>()
  spec var done = 0
  while @ms + tick_ms <= until_ms {
    // The claims hold of the ticks that are done.
    invariant 0 <= done <= ticks and @ms == old @ms + done * tick_ms
    invariant happenings == (old self).happenings_over(done, chart, waters)
    invariant keeps_time(old self, self, done, chart)
    invariant identical(some(self), (old self).after(done, chart, waters))

    happenings.append(@tick(chart, waters))
    spec done += 1
  }

  happenings
}

fn Voyage.tick(edit self, chart: Chart, waters: Waters) -> List<Happening> {
  claim @ms == old @ms + tick_ms
  claim every it in result { old @ms <= it.ms <= @ms }
  claim result == (old self).next_happenings(chart, waters)
  claim keeps_time(old self, self, 1, chart)
  claim result.count(it => it.cause == :spilled) == @ducks.released - old @ducks.released

  // No duck moves but by the move that was tested, so none can slip past a gate between ticks.
  spec ends = carried((old self).next_adrift(chart, waters), waters)
  claim @ducks.afloat == ends.filter(duck => not waters.is_land(duck.at))

  var happenings = List<Happening>()
  if @release_if_due(chart, waters) is some(at) {
    happenings.push(Happening { ms: @ms, at, cause: :spilled })
  }

  @ms += tick_ms
  happenings + @drift(chart, waters)
}

// Returns where a duck was released, if one was.
fn Voyage.release_if_due(edit self, chart: Chart, waters: Waters) -> Point? {
  claim keeps_time(old self, self, 1, chart) and @ms == old @ms
  claim result == (old self).next_spilled(chart, waters).first()?.at
  claim @ducks.released == old @ducks.released + Int(result is not none)
  claim @ducks.afloat == (old self).next_adrift(chart, waters)

  var playhead = try @playhead
  beat = playhead.step(tick_ms, chart.containers[0].row.length, chart.tempo, @repeats)
  @playhead = if beat == :finished { none } else { playhead }
  :begins(box) = beat else return none
  if box == 0 { @logbook.end_phrase() }
  if not chart.containers[0].row.boxes[box] { return none }
  duck = @ducks.release(waters.slots(chart.containers[0].at, chart.containers[0].crack)[@slot])
  @slot = (@slot + slot_stride) % slot_count
  @logbook.follow(duck.number)
  duck.at
}

fn Voyage.drift(edit self, chart: Chart, waters: Waters) -> List<Happening> {
  claim result
    == chimes(old @ducks.afloat, chart, waters, @ms) + landings(old @ducks.afloat, waters, @ms)
  claim result.count(it => it.cause == :spilled) == 0
  claim every it in result { it.ms == @ms }
  claim @ducks.afloat == carried(old @ducks.afloat, waters).filter(it => not waters.is_land(it.at))
  claim @ducks.released == old @ducks.released
  claim self == Voyage { ..old self, ducks: @ducks, logbook: @logbook }

  beached_before = @ducks.beached.size
  rings = @ducks.drift(waters, chart.gate_lines())
  var happenings = List<Happening>()
  proof rings_are_chimes(old @ducks.afloat, chart, waters, @ms)
  for done, ring in rings {
    invariant happenings == chimes_for(rings[..done], chart.gates, @ms)

    gate = chart.gates[ring.gate]
    @logbook.note(ring, gate.line, @ms, chart.currents)
    happenings.push(Happening { ms: @ms, at: ring.move.end, cause: :rang(gate) })
  }

  castaways = @ducks.beached[beached_before..]
  thuds = castaways.map(duck => Happening { ms: @ms, at: duck.at, cause: :beached })
  happenings + thuds
}

// The rest of this file is what the claims above are written in. None of it runs.

// One happening for each gate that each duck's next move crosses.
spec fn chimes(ducks: [Duck], chart: Chart, waters: Waters, ms: Int) -> [Happening] {
  ducks.flat_map(duck => chimes_of(waters.move_from(duck.at), chart.gates, ms))
}

spec fn chimes_of(move: Line, gates: [Gate], ms: Int) -> [Happening] {
  crossed = gates.filter(gate => gate.line.is_crossed_by(move))
  crossed.map(gate => Happening { ms, at: move.end, cause: :rang(gate) })
}

// One happening for each duck whose next move ends on land.
spec fn landings(ducks: [Duck], waters: Waters, ms: Int) -> [Happening] {
  aground = carried(ducks, waters).filter(duck => waters.is_land(duck.at))
  aground.map(duck => Happening { ms, at: duck.at, cause: :beached })
}

spec fn carried(ducks: [Duck], waters: Waters) -> [Duck] {
  ducks.map(duck => Duck { ..duck, at: waters.move_from(duck.at).end })
}

// How many ducks the rhythm calls for in the next few ticks.
spec fn Voyage.ducks_due(self, ticks: Int, chart: Chart) -> Int {
  playhead = @playhead else return 0
  if ticks <= 0 { return 0 }
  playhead.ducks_within((ticks - 1) * tick_ms, chart.containers[0].row, chart.tempo, @repeats)
}

// Unlike an Int, this has no limit.
spec data Ticks { count: Int }

// From `later` on, as many ducks will have left by each tick as were due to, `ticks` earlier.
spec fn keeps_time(earlier: Voyage, later: Voyage, ticks: Int, chart: Chart) -> Bool {
  spilled = later.ducks.released - earlier.ducks.released
  if spilled != earlier.ducks_due(ticks, chart) { return false }
  every more: Ticks {
    due = earlier.ducks_due(ticks + more.count, chart)
    if more.count >= 0 { spilled + later.ducks_due(more.count, chart) == due }
  }
}

// The duck that leaves in the next tick, if one does.
spec fn Voyage.next_spilled(self, chart: Chart, waters: Waters) -> [Duck] {
  if @ducks_due(1, chart) == 0 { return [] }
  [
    Duck {
      number: @ducks.released,
      at: waters.slots(chart.containers[0].at, chart.containers[0].crack)[@slot],
    },
  ]
}

// The ducks that move in the next tick. That's all of those afloat, unless one has to make room.
spec fn Voyage.next_adrift(self, chart: Chart, waters: Waters) -> [Duck] {
  adrift = @ducks.afloat + @next_spilled(chart, waters)
  if adrift.size > max_in_sight { adrift[1..] } else { adrift }
}

// All that happens in the next tick.
spec fn Voyage.next_happenings(self, chart: Chart, waters: Waters) -> [Happening] {
  end_ms = @ms.checked_add(tick_ms) else return []
  adrift = @next_adrift(chart, waters)
  @next_spilled(chart, waters).map(duck => Happening { ms: @ms, at: duck.at, cause: :spilled })
    + chimes(adrift, chart, waters, end_ms)
    + landings(adrift, waters, end_ms)
}

spec fn Voyage.happenings_over(self, ticks: Int, chart: Chart, waters: Waters) -> [Happening] {
  if ticks <= 0 { return [] }
  earlier = @happenings_over(ticks - 1, chart, waters)
  latest = @after(ticks - 1, chart, waters) else return earlier
  earlier + latest.next_happenings(chart, waters)
}

spec fn Voyage.after(self, ticks: Int, chart: Chart, waters: Waters) -> Voyage? {
  if ticks <= 0 { return self }
  (try @after(ticks - 1, chart, waters)).ticked(chart, waters)
}

// A claim can't call `tick`, which edits. To a proof, this is none if that call would panic.
fn Voyage.ticked(self, chart: Chart, waters: Waters) -> Voyage? {
  var next = self
  _ = next.tick(chart, waters)
  next
}

// One long frame has the same happenings as two short ones, and leaves the same voyage.
pub proof fn frames_make_no_difference(
  start: Voyage,
  stop: Voyage,
  first: Size,
  second: Size,
  chart: Chart,
  waters: Waters,
) {
  require identical(start.after(first, chart, waters), some(stop))
  claim identical(start.after(first + second, chart, waters), stop.after(second, chart, waters))
  claim start.happenings_over(first + second, chart, waters)
    == start.happenings_over(first, chart, waters) + stop.happenings_over(second, chart, waters)

  if second > 0 {
    frames_make_no_difference(start, stop, first, second - 1, chart, waters)
  }
}

// What's seen and heard, timed from the start of a spill.
spec data Cue { ms: Int, at: Point, cause: Cause }

spec fn piece_of(happenings: [Happening], began_ms: Int) -> [Cue] {
  happenings.map(it => Cue { ms: it.ms - began_ms, at: it.at, cause: it.cause })
}

// Two spills on a sea with no ducks afloat play the same piece, whatever was played before either.
pub proof fn spills_sound_alike(
  one: Voyage,
  other: Voyage,
  ticks: Size,
  chart: Chart,
  waters: Waters,
) {
  require one.has_just_spilled(), other.has_just_spilled(), one.repeats == other.repeats
  require one.ducks.afloat.is_empty(), other.ducks.afloat.is_empty()
  require one.after(ticks, chart, waters) is not none, other.after(ticks, chart, waters) is not none
  claim piece_of(one.happenings_over(ticks, chart, waters), one.ms)
    == piece_of(other.happenings_over(ticks, chart, waters), other.ms)

  stay_in_step(one, other, ticks, chart, waters)
}

spec fn Voyage.has_just_spilled(self) -> Bool { @playhead == Playhead() and @slot == 0 }
