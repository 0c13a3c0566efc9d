// Plays a chart: the containers spill ducks in rhythm, and the sea carries them.
import ../music/rhythm { Playhead }
import ./chart { Chart, Gate }
import ./container { Color, Container, max_containers }
import ./flotilla { Duck, Flotilla, Ring, max_in_sight, rings_due }
import ./line { Line }
import ./logbook { Logbook }
import ./point { Point }
import ./spill { Spill, Ticks }
import ./waters { Waters, tick_ms }

part lemmas/voyage
part lemmas/solo

pub type Cause = spilled | rang(Gate) | beached

// Something to be seen and heard. `ms` is on the voyage's own clock, and `color` is the duck's.
pub data Happening { ms: Int, color: Color, at: Point, cause: Cause }

// One container's share of a voyage. Its log follows its first phrase of the latest spill.
type Berth { spill: Spill = Spill {}, logbook: Logbook = Logbook() }

pub data Voyage {
  ms: Int = 0,
  ducks: Flotilla = Flotilla(),
  repeats: Bool = false,
  berths: [Berth; max_containers] = [Berth {}; max_containers],
}

fn Voyage.berth(self, color: Color) -> edit Berth { @berths[Int(color)] }

pub fn Voyage.spill_of(self, color: Color) -> Spill { @berth(color).spill }
pub fn Voyage.logbook_of(self, color: Color) -> read Logbook { @berth(color).logbook }
pub fn Voyage.is_spilling(self) -> Bool { @berths.any(it => it.spill.playhead is not none) }

pub fn Voyage.spill(edit self, chart: Chart) {
  claim @has_just_spilled(chart) and @ducks.has_same_ducks_as(old @ducks) and @ms == old @ms

  // The count starts with the ducks that are in sight, and none that has been collected.
  claim @ducks.count().released == @ducks.afloat.size + @ducks.beached.size
  claim @ducks.count().collected == 0

  @ducks.restart_count()
  @forget_spills()
  for container in chart.containers {
    @berth(container.color) = Berth {
      spill: Spill { playhead: Playhead() },
      logbook: Logbook.opened_in(chart),
    }
  }
}

pub fn Voyage.stop_spilling(edit self) {
  for edit berth in @berths {
    berth.spill = Spill {}
    berth.logbook.complete_phrase()
  }
}

// Stops every container's spill, and forgets its log.
pub fn Voyage.forget_spills(edit self) { @berths.fill(Berth {}) }

// A container that has gone takes its ducks, its spill and its log with it.
pub fn Voyage.dismiss(edit self, color: Color) {
  claim @ducks.afloat == (old @ducks.afloat).filter(duck => duck.color != color)
  claim @ducks.beached == (old @ducks.beached).filter(duck => duck.color != color)
  claim @ducks.total_released == old @ducks.total_released and @spill_of(color).playhead is none
  claim @ducks.count().released == (old @ducks).count().released
  claim every other: Color {
    other == color or @spill_of(other) == (old self).spill_of(other)
  }

  @ducks.collect_color(color)
  @berth(color) = Berth {}
}

// Runs every tick that ends by `until_ms`.
pub fn Voyage.advance(edit self, until_ms: Int, chart: Chart, waters: Waters) -> List<Happening> {
  spec ticks = max(until_ms - old @ms, 0) / tick_ms
  claim @ms == old @ms + ticks * tick_ms
  claim every it in result { old @ms <= it.ms <= @ms }

  // It returns the `next_happenings` of each of those ticks, in order, and nothing else.
  claim result == (old self).happenings_over(ticks, chart, waters)
  claim identical(some(self), (old self).after(ticks, chart, waters))

  // Each full box within its row's length releases one duck of its container's color, in the first
  // tick that begins on its beat or after it.
  claim every color: Color {
    spilled_by(color, result) == (old self).ducks_due(color, ticks, chart)
  }

  claim result.count(it => it.cause == :spilled)
    == @ducks.total_released - old @ducks.total_released

  // The count gains just those ducks, and loses none, however many passes go by.
  claim result.count(it => it.cause == :spilled)
    == @ducks.count().released - (old @ducks).count().released

  // Stopping here doesn't lose, repeat or shift any of the boxes that are still to come.
  claim keeps_time(old self, self, ticks, chart)

  // A log whose currents or chime have changed is outdated in the first tick, and never gains a
  // dot.
  claim if ticks > 0 { freezes_outdated_logs(old self, self, chart) }

  var happenings = List<Happening>()
  spec var done = 0
  while @ms + tick_ms <= until_ms {
    // The claims hold of the ticks that are done.
    invariant 0 <= done <= ticks and @ms == old @ms + done * tick_ms
    invariant happenings == (old self).happenings_over(done, chart, waters)
    invariant every color: Color {
      spilled_by(color, happenings) == (old self).ducks_due(color, done, chart)
    }

    invariant keeps_time(old self, self, done, chart)
    invariant if done > 0 { freezes_outdated_logs(old self, self, chart) }
    invariant identical(some(self), (old self).after(done, chart, waters))

    happenings.append(@tick(chart, waters))
    spec done += 1
  }

  happenings
}

fn Voyage.tick(edit self, chart: Chart, waters: Waters) -> List<Happening> {
  claim @ms == old @ms + tick_ms
  claim every it in result { old @ms <= it.ms <= @ms }
  claim result == (old self).next_happenings(chart, waters)
  claim keeps_time(old self, self, 1, chart) and @repeats == old @repeats
  claim freezes_outdated_logs(old self, self, chart)
  claim every color: Color { @spill_of(color) == (old self).next_spill(color, chart) }
  claim every color: Color {
    spilled_by(color, result) == (old self).ducks_due(color, 1, chart)
  }

  claim result.count(it => it.cause == :spilled)
    == @ducks.total_released - old @ducks.total_released

  // No duck moves but by the move that was tested, so none can slip past a gate between ticks.
  spec ends = carried((old self).next_adrift(chart, waters), waters)
  claim @ducks.afloat == ends.filter(duck => not waters.is_land(duck.at))

  happenings = @release_all_due(chart, waters)
  @watch_sea(chart)
  @ms += tick_ms
  happenings + @drift(chart, waters)
}

fn Voyage.release_all_due(edit self, chart: Chart, waters: Waters) -> List<Happening> {
  claim @ms == old @ms and @repeats == old @repeats
  claim result == splashes((old self).next_spilled(Color.all, chart, waters), @ms)
  claim every color: Color { @spill_of(color) == (old self).next_spill(color, chart) }
  claim every color: Color {
    spilled_by(color, result) == (old self).ducks_due(color, 1, chart)
  }

  claim @ducks.total_released == old @ducks.total_released + result.size
  claim @ducks.afloat == (old self).next_adrift(chart, waters)
  claim leaves_logs(old self, self, chart)

  proof one_duck_for_each_box(self, chart, waters)
  var happenings = List<Happening>()
  for done, color in Color.all {
    // The claims hold of the colors that are done.
    invariant @ms == old @ms and @repeats == old @repeats and leaves_logs(old self, self, chart)
    invariant happenings == splashes((old self).next_spilled(Color.all[..done], chart, waters), @ms)
    invariant @ducks.total_released == old @ducks.total_released + happenings.size
    invariant @ducks.afloat
      == newest(old @ducks.afloat + (old self).next_spilled(Color.all[..done], chart, waters))
    invariant every it: Color {
      @spill_of(it)
        == if Int(it) < done { (old self).next_spill(it, chart) } else { (old self).spill_of(it) }
    }

    at = @release_if_due(color, chart, waters) else continue
    happenings.push(Happening { ms: @ms, color, at, cause: :spilled })
  }

  happenings
}

// Returns where a duck was released, if one was.
fn Voyage.release_if_due(edit self, color: Color, chart: Chart, waters: Waters) -> Point? {
  claim @ms == old @ms and @repeats == old @repeats and leaves_logs(old self, self, chart)
  claim result == (old self).next_launch(color, chart, waters)
  claim @spill_of(color) == (old self).next_spill(color, chart)
  claim every other: Color {
    other == color or @spill_of(other) == (old self).spill_of(other)
  }

  claim @ducks.total_released == old @ducks.total_released + Int(result is not none)
  claim @ducks.afloat
    == if result is some(at) {
      newest(old @ducks.afloat + [Duck { number: old @ducks.total_released, color, at }])
    } else {
      old @ducks.afloat
    }

  container = try chart.container(color)
  before = copy @spill_of(color)
  turn = before.turn(container.row, chart.tempo, @repeats)
  @berth(color).spill = turn.next
  if turn.completes_pass { @berth(color).logbook.complete_phrase() }
  if not turn.releases { return none }
  duck = @ducks.release(color, waters.slots(container.at, container.crack)[before.slot])
  @berth(color).logbook.follow(duck.number)
  duck.at
}

fn Voyage.watch_sea(edit self, chart: Chart) {
  claim keeps_clock_and_spills(old self, self) and @ducks == old @ducks
  claim freezes_outdated_logs(old self, self, chart)

  for edit berth in @berths { berth.logbook.watch(chart) }
}

fn Voyage.drift(edit self, chart: Chart, waters: Waters) -> List<Happening> {
  claim result
    == chimes(old @ducks.afloat, chart, waters, @ms) + landings(old @ducks.afloat, waters, @ms)
  claim result.count(it => it.cause == :spilled) == 0
  claim every color: Color { spilled_by(color, result) == 0 }
  claim every it in result { it.ms == @ms }
  claim @ducks.afloat == carried(old @ducks.afloat, waters).filter(it => not waters.is_land(it.at))
  claim @ducks.total_released == old @ducks.total_released
  claim keeps_clock_and_spills(old self, self)
  claim leaves_outdated_logs_alone(old self, self)

  beached_before = @ducks.beached.size
  rings = @ducks.drift(waters, chart.gate_lines())
  var happenings = List<Happening>()
  proof rings_are_chimes(old @ducks.afloat, chart, waters, @ms)
  for done, ring in rings {
    invariant happenings == chimes_for(rings[..done], chart.gates, @ms)
    invariant leaves_outdated_logs_alone(old self, self)

    gate = chart.gates[ring.gate]
    @berth(ring.color).logbook.note(ring, gate, @ms)
    happenings.push(Happening { ms: @ms, color: ring.color, at: ring.move.end, cause: :rang(gate) })
  }

  castaways = @ducks.beached[beached_before..]
  thuds =
    castaways.map(duck => Happening { ms: @ms, color: duck.color, at: duck.at, cause: :beached })
  happenings + thuds
}

// The rest of this file is what the claims above are written in. None of it runs.

// One happening for each gate that each duck's next move crosses.
spec fn chimes(ducks: [Duck], chart: Chart, waters: Waters, ms: Int) -> [Happening] {
  ducks.flat_map(duck => chimes_of(duck.color, waters.move_from(duck.at), chart.gates, ms))
}

spec fn chimes_of(color: Color, move: Line, gates: [Gate], ms: Int) -> [Happening] {
  crossed = gates.filter(gate => gate.line.is_crossed_by(move))
  crossed.map(gate => Happening { ms, color, at: move.end, cause: :rang(gate) })
}

// One happening for each duck whose next move ends on land.
spec fn landings(ducks: [Duck], waters: Waters, ms: Int) -> [Happening] {
  aground = carried(ducks, waters).filter(duck => waters.is_land(duck.at))
  aground.map(duck => Happening { ms, color: duck.color, at: duck.at, cause: :beached })
}

spec fn carried(ducks: [Duck], waters: Waters) -> [Duck] {
  ducks.map(duck => Duck { ..duck, at: waters.move_from(duck.at).end })
}

spec fn spilled_by(color: Color, happenings: [Happening]) -> Int {
  happenings.count(it => it.cause == :spilled and it.color == color)
}

// How many ducks a container's row calls for in the next few ticks.
spec fn Voyage.ducks_due(self, color: Color, ticks: Int, chart: Chart) -> Int {
  container = chart.container(color) else return 0
  @spill_of(color).ducks_due(ticks, container.row, chart.tempo, @repeats)
}

// From `later` on, as many ducks will have left each container by each tick as were due to, `ticks`
// earlier.
spec fn keeps_time(earlier: Voyage, later: Voyage, ticks: Int, chart: Chart) -> Bool {
  every color: Color {
    every more: Ticks {
      spilled = earlier.ducks_due(color, ticks, chart)
      due = earlier.ducks_due(color, ticks + more.count, chart)
      if more.count >= 0 { spilled + later.ducks_due(color, more.count, chart) == due }
    }
  }
}

// Only the ducks and the logs can differ.
spec fn keeps_clock_and_spills(earlier: Voyage, later: Voyage) -> Bool {
  later.ms == earlier.ms
    and later.repeats == earlier.repeats
    and every color: Color { later.spill_of(color) == earlier.spill_of(color) }
}

spec fn freezes_outdated_logs(earlier: Voyage, later: Voyage, chart: Chart) -> Bool {
  every color: Color {
    (before, after) = (earlier.logbook_of(color), later.logbook_of(color))
    if before.is_outdated_by(chart) { after.is_outdated() and after.dots() == before.dots() }
  }
}

spec fn leaves_outdated_logs_alone(earlier: Voyage, later: Voyage) -> Bool {
  every color: Color {
    if earlier.logbook_of(color).is_outdated() {
      later.logbook_of(color) == earlier.logbook_of(color)
    }
  }
}

// Releasing a duck adds no dot, and doesn't change which logs are outdated.
spec fn leaves_logs(earlier: Voyage, later: Voyage, chart: Chart) -> Bool {
  every color: Color {
    (before, after) = (earlier.logbook_of(color), later.logbook_of(color))
    after.dots() == before.dots() and after.is_outdated_by(chart) == before.is_outdated_by(chart)
  }
}

spec fn Voyage.next_spill(self, color: Color, chart: Chart) -> Spill {
  container = chart.container(color) else return @spill_of(color)
  @spill_of(color).turn(container.row, chart.tempo, @repeats).next
}

// Where a container's duck leaves in the next tick, if one does. That's a slot of its own crack.
spec fn Voyage.next_launch(self, color: Color, chart: Chart, waters: Waters) -> Point? {
  container = try chart.container(color)
  if @ducks_due(color, 1, chart) == 0 { return none }
  waters.slots(container.at, container.crack)[@spill_of(color).slot]
}

// The ducks that leave the containers of these colors in the next tick, in that order.
spec fn Voyage.next_spilled(self, colors: [Color], chart: Chart, waters: Waters) -> [Duck] {
  claim result.size <= colors.size

  color = colors.last() else return []
  earlier = @next_spilled(colors[..colors.size - 1], chart, waters)
  at = @next_launch(color, chart, waters) else return earlier
  number = Int.of(@ducks.total_released + earlier.size) else 0
  earlier + [Duck { number, color, at }]
}

// The ducks that move in the next tick. That's all of those afloat, unless some have to make room.
spec fn Voyage.next_adrift(self, chart: Chart, waters: Waters) -> [Duck] {
  newest(@ducks.afloat + @next_spilled(Color.all, chart, waters))
}

spec fn newest(ducks: [Duck]) -> [Duck] { ducks[max(ducks.size - max_in_sight, 0)..] }

spec fn splashes(ducks: [Duck], ms: Int) -> [Happening] {
  ducks.map(duck => Happening { ms, color: duck.color, at: duck.at, cause: :spilled })
}

// All that happens in the next tick.
spec fn Voyage.next_happenings(self, chart: Chart, waters: Waters) -> [Happening] {
  end_ms = @ms.checked_add(tick_ms) else return []
  adrift = @next_adrift(chart, waters)
  splashes(@next_spilled(Color.all, chart, waters), @ms)
    + chimes(adrift, chart, waters, end_ms)
    + landings(adrift, waters, end_ms)
}

spec fn Voyage.happenings_over(self, ticks: Int, chart: Chart, waters: Waters) -> [Happening] {
  if ticks <= 0 { return [] }
  earlier = @happenings_over(ticks - 1, chart, waters)
  latest = @after(ticks - 1, chart, waters) else return earlier
  earlier + latest.next_happenings(chart, waters)
}

spec fn Voyage.after(self, ticks: Int, chart: Chart, waters: Waters) -> Voyage? {
  if ticks <= 0 { return self }
  (try @after(ticks - 1, chart, waters)).ticked(chart, waters)
}

// A claim can't call `tick`, which edits. To a proof, this is none if that call would panic.
fn Voyage.ticked(self, chart: Chart, waters: Waters) -> Voyage? {
  var next = self
  _ = next.tick(chart, waters)
  next
}

// One long frame has the same happenings as two short ones, and leaves the same voyage.
pub proof fn frames_make_no_difference(
  start: Voyage,
  stop: Voyage,
  first: Size,
  second: Size,
  chart: Chart,
  waters: Waters,
) {
  require identical(start.after(first, chart, waters), some(stop))
  claim identical(start.after(first + second, chart, waters), stop.after(second, chart, waters))
  claim start.happenings_over(first + second, chart, waters)
    == start.happenings_over(first, chart, waters) + stop.happenings_over(second, chart, waters)

  if second > 0 {
    frames_make_no_difference(start, stop, first, second - 1, chart, waters)
  }
}

// What's seen and heard, timed from the start of a spill.
spec data Cue { ms: Int, color: Color, at: Point, cause: Cause }

spec fn piece_of(happenings: [Happening], began_ms: Int) -> [Cue] {
  happenings.map(it => Cue { ms: it.ms - began_ms, color: it.color, at: it.at, cause: it.cause })
}

// Two spills on a sea with no ducks afloat play the same piece, whatever was played before either.
pub proof fn spills_sound_alike(
  one: Voyage,
  other: Voyage,
  ticks: Size,
  chart: Chart,
  waters: Waters,
) {
  require one.has_just_spilled(chart), other.has_just_spilled(chart), one.repeats == other.repeats
  require one.ducks.afloat.is_empty(), other.ducks.afloat.is_empty()
  require one.after(ticks, chart, waters) is not none, other.after(ticks, chart, waters) is not none
  claim piece_of(one.happenings_over(ticks, chart, waters), one.ms)
    == piece_of(other.happenings_over(ticks, chart, waters), other.ms)

  stay_in_step(one, other, ticks, chart, waters)
}

// Until the limit takes a duck that's afloat, a container's ducks leave, ring and beach just as
// they do in `solo`, which is the same sea without the other containers.
pub proof fn each_plays_as_if_alone(
  together: Voyage,
  alone: Voyage,
  container: Container,
  ticks: Size,
  chart: Chart,
  solo: Chart,
  waters: Waters,
) {
  require is_solo(solo, chart, container), together.repeats == alone.repeats
  require together.has_just_spilled(chart), alone.has_just_spilled(solo)
  require ducks_of(container.color, together.ducks.afloat).is_empty(), alone.ducks.afloat.is_empty()
  require together.has_room_for(ticks, chart, waters), alone.after(ticks, solo, waters) is not none
  claim piece_of(
    part_of(container.color, together.happenings_over(ticks, chart, waters)),
    together.ms,
  ) == piece_of(alone.happenings_over(ticks, solo, waters), alone.ms)

  stay_apart(together, alone, container, ticks, chart, solo, waters)
}

spec fn is_solo(solo: Chart, chart: Chart, container: Container) -> Bool {
  chart.container(container.color) == container
    and solo.containers == [container]
    and solo.gates == chart.gates
    and solo.tempo == chart.tempo
}

spec fn ducks_of(color: Color, ducks: [Duck]) -> [Duck] { ducks.filter(it => it.color == color) }

spec fn part_of(color: Color, happenings: [Happening]) -> [Happening] {
  happenings.filter(it => it.color == color)
}

// No duck that's afloat has to make room for another in the next few ticks.
spec fn Voyage.has_room_for(self, ticks: Int, chart: Chart, waters: Waters) -> Bool {
  if ticks <= 0 { return true }
  latest = @after(ticks - 1, chart, waters) else return false
  @has_room_for(ticks - 1, chart, waters)
    and latest.ticked(chart, waters) is not none
    and latest.ducks.afloat.size + latest.next_spilled(Color.all, chart, waters).size
      <= max_in_sight
}

// Every container is at its first box and its first slot, and nothing else is spilling.
spec fn Voyage.has_just_spilled(self, chart: Chart) -> Bool {
  every color: Color {
    @spill_of(color) == Spill { playhead: chart.container(color).map(_ => Playhead()), slot: 0 }
  }
}
