// Plays a chart: the containers spill ducks in rhythm, and the sea carries them. The claims here
// are about one call each, and those about whole voyages are in voyage_promises.stet.
import ../music/rhythm { Playhead }
import ./chart { Chart, Gate }
import ./container { Color, Container, max_containers }
import ./flotilla { Duck, Flotilla, Ring, max_in_sight, rings_due }
import ./line { Line }
import ./logbook { Logbook }
import ./point { Point }
import ./spill { Spill, Ticks }
import ./waters { Waters, tick_ms }

part voyage_promises
part voyage_terms
part lemmas/voyage
part lemmas/solo

pub type Cause = spilled | rang(Gate) | beached

// Something to be seen and heard. `ms` is on the voyage's own clock, and `color` is the duck's.
pub data Happening { ms: Int, color: Color, at: Point, cause: Cause }

// One container's share of a voyage. Its log follows its first phrase of the latest spill.
type Berth { spill: Spill = Spill {}, logbook: Logbook = Logbook() }

pub data Voyage {
  ms: Int = 0,
  ducks: Flotilla = Flotilla(),
  repeats: Bool = false,
  berths: [Berth; max_containers] = [Berth {}; max_containers],
}

fn Voyage.berth(self, color: Color) -> edit Berth { @berths[Int(color)] }

pub fn Voyage.spill_of(self, color: Color) -> Spill { @berth(color).spill }
pub fn Voyage.logbook_of(self, color: Color) -> read Logbook { @berth(color).logbook }
pub fn Voyage.is_spilling(self) -> Bool { @berths.any(it => it.spill.playhead is not none) }

pub fn Voyage.spill(edit self, chart: Chart) {
  claim @has_just_spilled(chart) and @ducks.has_same_ducks_as(old @ducks) and @ms == old @ms

  // The count starts with the ducks that are in sight, and none that has been collected.
  claim @ducks.count().released == @ducks.afloat.size + @ducks.beached.size
  claim @ducks.count().collected == 0

  @ducks.restart_count()
  @forget_spills()
  for container in chart.containers {
    @berth(container.color) = Berth {
      spill: Spill { playhead: Playhead() },
      logbook: Logbook.opened_in(chart),
    }
  }
}

pub fn Voyage.stop_spilling(edit self) {
  for edit berth in @berths {
    berth.spill = Spill {}
    berth.logbook.complete_phrase()
  }
}

// Stops every container's spill, and forgets its log.
pub fn Voyage.forget_spills(edit self) { @berths.fill(Berth {}) }

// A container that has gone takes its ducks, its spill and its log with it.
pub fn Voyage.dismiss(edit self, color: Color) {
  claim @ducks.afloat == (old @ducks.afloat).filter(duck => duck.color != color)
  claim @ducks.beached == (old @ducks.beached).filter(duck => duck.color != color)
  claim @ducks.total_released == old @ducks.total_released and @spill_of(color).playhead is none
  claim @ducks.count().released == (old @ducks).count().released
  claim every other: Color {
    other == color or @spill_of(other) == (old self).spill_of(other)
  }

  @ducks.collect_color(color)
  @berth(color) = Berth {}
}

// Runs every tick that ends by `until_ms`.
pub fn Voyage.advance(edit self, until_ms: Int, chart: Chart, waters: Waters) -> List<Happening> {
  spec ticks = max(until_ms - old @ms, 0) / tick_ms
  claim @ms == old @ms + ticks * tick_ms
  claim every it in result { old @ms <= it.ms <= @ms }

  // It returns the `next_happenings` of each of those ticks, in order, and nothing else.
  claim result == (old self).happenings_over(ticks, chart, waters)
  claim identical(some(self), (old self).after(ticks, chart, waters))

  // Each full box within its row's length releases one duck of its container's color, in the first
  // tick that begins on its beat or after it.
  claim every color: Color {
    spilled_by(color, result) == (old self).ducks_due(color, ticks, chart)
  }

  claim result.count(it => it.cause == :spilled)
    == @ducks.total_released - old @ducks.total_released

  // The count gains just those ducks, and loses none, however many passes go by.
  claim result.count(it => it.cause == :spilled)
    == @ducks.count().released - (old @ducks).count().released

  // Stopping here doesn't lose, repeat or shift any of the boxes that are still to come.
  claim keeps_time(old self, self, ticks, chart)

  // A log whose currents or chime have changed is outdated in the first tick, and never gains a
  // dot.
  claim if ticks > 0 { freezes_outdated_logs(old self, self, chart) }

  var happenings = List<Happening>()
  spec var done = 0
  while @ms + tick_ms <= until_ms {
    // The claims hold of the ticks that are done.
    invariant 0 <= done <= ticks and @ms == old @ms + done * tick_ms
    invariant happenings == (old self).happenings_over(done, chart, waters)
    invariant every color: Color {
      spilled_by(color, happenings) == (old self).ducks_due(color, done, chart)
    }

    invariant keeps_time(old self, self, done, chart)
    invariant if done > 0 { freezes_outdated_logs(old self, self, chart) }
    invariant identical(some(self), (old self).after(done, chart, waters))

    happenings.append(@tick(chart, waters))
    spec done += 1
  }

  happenings
}

fn Voyage.tick(edit self, chart: Chart, waters: Waters) -> List<Happening> {
  claim @ms == old @ms + tick_ms
  claim every it in result { old @ms <= it.ms <= @ms }
  claim result == (old self).next_happenings(chart, waters)
  claim keeps_time(old self, self, 1, chart) and @repeats == old @repeats
  claim freezes_outdated_logs(old self, self, chart)
  claim every color: Color { @spill_of(color) == (old self).next_spill(color, chart) }
  claim every color: Color {
    spilled_by(color, result) == (old self).ducks_due(color, 1, chart)
  }

  claim result.count(it => it.cause == :spilled)
    == @ducks.total_released - old @ducks.total_released

  // No duck moves but by the move that was tested, so none can slip past a gate between ticks.
  claim @ducks.afloat == sailing_on((old self).next_adrift(chart, waters), waters)

  happenings = @release_all_due(chart, waters)
  @watch_sea(chart)
  @ms += tick_ms
  happenings + @drift(chart, waters)
}

fn Voyage.release_all_due(edit self, chart: Chart, waters: Waters) -> List<Happening> {
  claim @ms == old @ms and @repeats == old @repeats
  claim result == splashes((old self).next_spilled(Color.all, chart, waters), @ms)
  claim every color: Color { @spill_of(color) == (old self).next_spill(color, chart) }
  claim every color: Color {
    spilled_by(color, result) == (old self).ducks_due(color, 1, chart)
  }

  claim @ducks.total_released == old @ducks.total_released + result.size
  claim @ducks.afloat == (old self).next_adrift(chart, waters)
  claim adds_no_dot_and_outdates_no_log(old self, self, chart)

  proof one_duck_for_each_box(self, chart, waters)
  var happenings = List<Happening>()
  for done, color in Color.all {
    // The claims hold of the colors that are done.
    invariant @ms == old @ms
      and @repeats == old @repeats
      and adds_no_dot_and_outdates_no_log(old self, self, chart)
    invariant happenings == splashes((old self).next_spilled(Color.all[..done], chart, waters), @ms)
    invariant @ducks.total_released == old @ducks.total_released + happenings.size
    invariant @ducks.afloat
      == newest(old @ducks.afloat + (old self).next_spilled(Color.all[..done], chart, waters))
    invariant every it: Color {
      @spill_of(it)
        == if Int(it) < done { (old self).next_spill(it, chart) } else { (old self).spill_of(it) }
    }

    at = @release_if_due(color, chart, waters) else continue
    happenings.push(Happening { ms: @ms, color, at, cause: :spilled })
  }

  happenings
}

// Returns where a duck was released, if one was.
fn Voyage.release_if_due(edit self, color: Color, chart: Chart, waters: Waters) -> Point? {
  claim @ms == old @ms
    and @repeats == old @repeats
    and adds_no_dot_and_outdates_no_log(old self, self, chart)
  claim result == (old self).next_launch(color, chart, waters)
  claim @spill_of(color) == (old self).next_spill(color, chart)
  claim every other: Color {
    other == color or @spill_of(other) == (old self).spill_of(other)
  }

  claim @ducks.total_released == old @ducks.total_released + Int(result is not none)
  claim @ducks.afloat
    == if result is some(at) {
      newest(old @ducks.afloat + [Duck { number: old @ducks.total_released, color, at }])
    } else {
      old @ducks.afloat
    }

  container = try chart.container(color)
  before = copy @spill_of(color)
  turn = before.turn(container.row, chart.tempo, @repeats)
  @berth(color).spill = turn.next
  if turn.completes_pass { @berth(color).logbook.complete_phrase() }
  if not turn.releases { return none }
  duck = @ducks.release(color, waters.slots(container.at, container.crack)[before.slot])
  @berth(color).logbook.follow(duck.number)
  duck.at
}

fn Voyage.watch_sea(edit self, chart: Chart) {
  claim keeps_clock_and_spills(old self, self) and @ducks == old @ducks
  claim freezes_outdated_logs(old self, self, chart)

  for edit berth in @berths { berth.logbook.watch(chart) }
}

fn Voyage.drift(edit self, chart: Chart, waters: Waters) -> List<Happening> {
  claim result
    == chimes(old @ducks.afloat, chart, waters, @ms) + landings(old @ducks.afloat, waters, @ms)
  claim result.count(it => it.cause == :spilled) == 0
  claim every color: Color { spilled_by(color, result) == 0 }
  claim every it in result { it.ms == @ms }
  claim @ducks.afloat == sailing_on(old @ducks.afloat, waters)
  claim @ducks.total_released == old @ducks.total_released
  claim keeps_clock_and_spills(old self, self)
  claim leaves_outdated_logs_alone(old self, self)

  beached_before = @ducks.beached.size
  rings = @ducks.drift(waters, chart.gate_lines())
  var happenings = List<Happening>()
  proof rings_are_chimes(old @ducks.afloat, chart, waters, @ms)
  for done, ring in rings {
    invariant happenings == chimes_for(rings[..done], chart.gates, @ms)
    invariant leaves_outdated_logs_alone(old self, self)

    gate = chart.gates[ring.gate]
    @berth(ring.color).logbook.note(ring, gate, @ms)
    happenings.push(Happening { ms: @ms, color: ring.color, at: ring.move.end, cause: :rang(gate) })
  }

  castaways = @ducks.beached[beached_before..]
  thuds =
    castaways.map(duck => Happening { ms: @ms, color: duck.color, at: duck.at, cause: :beached })
  happenings + thuds
}
