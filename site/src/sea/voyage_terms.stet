// The words that the claims in voyage.stet and voyage_promises.stet are written in. None of
// this runs.
part of voyage

// One happening for each gate that each duck's next move crosses.
spec fn chimes(ducks: [Duck], chart: Chart, waters: Waters, ms: Int) -> [Happening] {
  ducks.flat_map(duck => chimes_of(duck.color, waters.move_from(duck.at), chart.gates, ms))
}

spec fn chimes_of(color: Color, move: Line, gates: [Gate], ms: Int) -> [Happening] {
  crossed = gates.filter(gate => gate.line.is_crossed_by(move))
  crossed.map(gate => Happening { ms, color, at: move.end, cause: :rang(gate) })
}

// One happening for each duck whose next move ends on land.
spec fn landings(ducks: [Duck], waters: Waters, ms: Int) -> [Happening] {
  aground = carried(ducks, waters).filter(duck => waters.is_land(duck.at))
  aground.map(duck => Happening { ms, color: duck.color, at: duck.at, cause: :beached })
}

spec fn carried(ducks: [Duck], waters: Waters) -> [Duck] {
  ducks.map(duck => Duck { ..duck, at: waters.move_from(duck.at).end })
}

// The ducks that are still afloat after their next move, where it leaves them.
spec fn sailing_on(ducks: [Duck], waters: Waters) -> [Duck] {
  carried(ducks, waters).filter(it => not waters.is_land(it.at))
}

spec fn spilled_by(color: Color, happenings: [Happening]) -> Int {
  happenings.count(it => it.cause == :spilled and it.color == color)
}

// How many ducks a container's row calls for in the next few ticks.
spec fn Voyage.ducks_due(self, color: Color, ticks: Int, chart: Chart) -> Int {
  container = chart.container(color) else return 0
  @spill_of(color).ducks_due(ticks, container.row, chart.tempo, @repeats)
}

// From `later` on, as many ducks will have left each container by each tick as were due to, `ticks`
// earlier.
spec fn keeps_time(earlier: Voyage, later: Voyage, ticks: Int, chart: Chart) -> Bool {
  every color: Color {
    every more: Ticks {
      spilled = earlier.ducks_due(color, ticks, chart)
      due = earlier.ducks_due(color, ticks + more.count, chart)
      if more.count >= 0 { spilled + later.ducks_due(color, more.count, chart) == due }
    }
  }
}

// Only the ducks and the logs can differ.
spec fn keeps_clock_and_spills(earlier: Voyage, later: Voyage) -> Bool {
  later.ms == earlier.ms
    and later.repeats == earlier.repeats
    and every color: Color { later.spill_of(color) == earlier.spill_of(color) }
}

spec fn freezes_outdated_logs(earlier: Voyage, later: Voyage, chart: Chart) -> Bool {
  every color: Color {
    (before, after) = (earlier.logbook_of(color), later.logbook_of(color))
    if before.is_outdated_by(chart) { after.is_outdated() and after.dots() == before.dots() }
  }
}

spec fn leaves_outdated_logs_alone(earlier: Voyage, later: Voyage) -> Bool {
  every color: Color {
    if earlier.logbook_of(color).is_outdated() {
      later.logbook_of(color) == earlier.logbook_of(color)
    }
  }
}

// Each log has the same dots, and is outdated by this chart just when it was before.
spec fn adds_no_dot_and_outdates_no_log(earlier: Voyage, later: Voyage, chart: Chart) -> Bool {
  every color: Color {
    (before, after) = (earlier.logbook_of(color), later.logbook_of(color))
    after.dots() == before.dots() and after.is_outdated_by(chart) == before.is_outdated_by(chart)
  }
}

spec fn Voyage.next_spill(self, color: Color, chart: Chart) -> Spill {
  container = chart.container(color) else return @spill_of(color)
  @spill_of(color).turn(container.row, chart.tempo, @repeats).next
}

// Where a container's duck leaves in the next tick, if one does. That's a slot of its own crack.
spec fn Voyage.next_launch(self, color: Color, chart: Chart, waters: Waters) -> Point? {
  container = try chart.container(color)
  if @ducks_due(color, 1, chart) == 0 { return none }
  waters.slots(container.at, container.crack)[@spill_of(color).slot]
}

// The ducks that leave the containers of these colors in the next tick, in that order.
spec fn Voyage.next_spilled(self, colors: [Color], chart: Chart, waters: Waters) -> [Duck] {
  claim result.size <= colors.size

  color = colors.last() else return []
  earlier = @next_spilled(colors[..colors.size - 1], chart, waters)
  at = @next_launch(color, chart, waters) else return earlier
  number = Int.of(@ducks.total_released + earlier.size) else 0
  earlier + [Duck { number, color, at }]
}

// The ducks that move in the next tick. That's all of those afloat, unless some have to make room.
spec fn Voyage.next_adrift(self, chart: Chart, waters: Waters) -> [Duck] {
  newest(@ducks.afloat + @next_spilled(Color.all, chart, waters))
}

spec fn newest(ducks: [Duck]) -> [Duck] { ducks[max(ducks.size - max_in_sight, 0)..] }

spec fn splashes(ducks: [Duck], ms: Int) -> [Happening] {
  ducks.map(duck => Happening { ms, color: duck.color, at: duck.at, cause: :spilled })
}

// All that happens in the next tick.
spec fn Voyage.next_happenings(self, chart: Chart, waters: Waters) -> [Happening] {
  end_ms = @ms.checked_add(tick_ms) else return []
  adrift = @next_adrift(chart, waters)
  splashes(@next_spilled(Color.all, chart, waters), @ms)
    + chimes(adrift, chart, waters, end_ms)
    + landings(adrift, waters, end_ms)
}

spec fn Voyage.happenings_over(self, ticks: Int, chart: Chart, waters: Waters) -> [Happening] {
  if ticks <= 0 { return [] }
  earlier = @happenings_over(ticks - 1, chart, waters)
  latest = @after(ticks - 1, chart, waters) else return earlier
  earlier + latest.next_happenings(chart, waters)
}

spec fn Voyage.after(self, ticks: Int, chart: Chart, waters: Waters) -> Voyage? {
  if ticks <= 0 { return self }
  (try @after(ticks - 1, chart, waters)).ticked(chart, waters)
}

// A claim can't call `tick`, which edits. To a proof, this is none if that call would panic.
fn Voyage.ticked(self, chart: Chart, waters: Waters) -> Voyage? {
  var next = self
  _ = next.tick(chart, waters)
  next
}

// What's seen and heard, timed from the start of a spill.
spec data TimedHappening { ms: Int, color: Color, at: Point, cause: Cause }

spec fn piece_of(happenings: [Happening], began_ms: Int) -> [TimedHappening] {
  happenings.map(it => TimedHappening {
    ms: it.ms - began_ms,
    color: it.color,
    at: it.at,
    cause: it.cause,
  })
}

spec fn is_solo(solo: Chart, chart: Chart, container: Container) -> Bool {
  chart.container(container.color) == container
    and solo.containers == [container]
    and solo.gates == chart.gates
    and solo.tempo == chart.tempo
}

spec fn ducks_of(color: Color, ducks: [Duck]) -> [Duck] { ducks.filter(it => it.color == color) }

spec fn part_of(color: Color, happenings: [Happening]) -> [Happening] {
  happenings.filter(it => it.color == color)
}

// No duck that's afloat has to make room for another in the next few ticks.
spec fn Voyage.has_room_for(self, ticks: Int, chart: Chart, waters: Waters) -> Bool {
  if ticks <= 0 { return true }
  latest = @after(ticks - 1, chart, waters) else return false
  @has_room_for(ticks - 1, chart, waters)
    and latest.ticked(chart, waters) is not none
    and latest.ducks.afloat.size + latest.next_spilled(Color.all, chart, waters).size
      <= max_in_sight
}

// Every container is at its first box and its first slot, and nothing else is spilling.
spec fn Voyage.has_just_spilled(self, chart: Chart) -> Bool {
  every color: Color {
    @spill_of(color) == Spill { playhead: chart.container(color).map(_ => Playhead()), slot: 0 }
  }
}
