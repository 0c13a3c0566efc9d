part of voyage

// The happenings that `Voyage.drift` makes of some rings.
spec fn chimes_for(rings: [Ring], gates: [Gate], ms: Int) -> [Happening] {
  rings.flat_map(ring => match gates.get(ring.gate) {
    some(gate) => [Happening { ms, color: ring.color, at: ring.move.end, cause: :rang(gate) }]
    none => []
  })
}

// A ring names its gate by a position in the list of lines, which leads back to the gate crossed.
proof fn rings_are_chimes(ducks: [Duck], chart: Chart, waters: Waters, ms: Int) {
  spec rings =
    ducks.flat_map(duck => rings_due(duck, waters.move_from(duck.at), chart.gate_lines()))
  claim chimes_for(rings, chart.gates, ms) == chimes(ducks, chart, waters, ms)

  if ducks.last() is some(last) {
    rings_are_chimes(ducks[..ducks.size - 1], chart, waters, ms)
    one_ducks_rings(last, waters.move_from(last.at), chart, chart.gates.size, ms)
  }
}

proof fn one_ducks_rings(duck: Duck, move: Line, chart: Chart, count: Size, ms: Int) {
  require count <= chart.gates.size
  claim chimes_for(rings_due(duck, move, chart.gate_lines()[..count]), chart.gates, ms)
    == chimes_of(duck.color, move, chart.gates[..count], ms)

  if count > 0 { one_ducks_rings(duck, move, chart, count - 1, ms) }
}

// A color's duck is among those that leave, once, just when its own container releases one.
proof fn spilled_ducks_of(voyage: Voyage, color: Color, count: Size, chart: Chart, waters: Waters) {
  require count <= max_containers

  spec own = ducks_of(color, voyage.next_spilled(Color.all[..count], chart, waters))
  claim if Int(color) < count and voyage.next_launch(color, chart, waters) is some(at) {
    own.size == 1 and own[0].at == at and own[0].color == color
  } else {
    own.is_empty()
  }

  if count > 0 { spilled_ducks_of(voyage, color, count - 1, chart, waters) }
}

proof fn one_duck_for_each_box(voyage: Voyage, chart: Chart, waters: Waters) {
  spec leaving = splashes(voyage.next_spilled(Color.all, chart, waters), voyage.ms)
  claim every color: Color {
    spilled_by(color, leaving) == voyage.ducks_due(color, 1, chart)
  } by {
    spilled_ducks_of(voyage, color, max_containers, chart, waters)
  }
}

// Containers that are at the same point in their rows release ducks at the same places.
proof fn spill_alike(one: Voyage, other: Voyage, colors: [Color], chart: Chart, waters: Waters) {
  require are_in_step(one, other)
  claim are_level(
    one.next_spilled(colors, chart, waters),
    other.next_spilled(colors, chart, waters),
  )

  if colors.size > 0 {
    spill_alike(one, other, colors[..colors.size - 1], chart, waters)
  }
}

spec fn are_level(ducks: [Duck], others: [Duck]) -> Bool {
  ducks.size == others.size
    and every i, duck in ducks { duck.at == others[i].at and duck.color == others[i].color }
}

proof fn level_joined(front: [Duck], other_front: [Duck], back: [Duck], other_back: [Duck]) {
  require are_level(front, other_front), are_level(back, other_back)
  claim are_level(front + back, other_front + other_back)
}

// They differ only in their clocks, their logbooks, their ducks' numbers and the ducks that are
// lost.
spec fn are_in_step(one: Voyage, other: Voyage) -> Bool {
  (every color: Color { one.spill_of(color) == other.spill_of(color) })
    and one.repeats == other.repeats
    and are_level(one.ducks.afloat, other.ducks.afloat)
}

proof fn stay_in_step(one: Voyage, other: Voyage, ticks: Size, chart: Chart, waters: Waters) {
  require are_in_step(one, other)
  require one.after(ticks, chart, waters) is not none, other.after(ticks, chart, waters) is not none
  claim one.after(ticks, chart, waters) is some(a)
    and other.after(ticks, chart, waters) is some(b)
    and are_in_step(a, b)
    and a.ms - one.ms == b.ms - other.ms
  claim piece_of(one.happenings_over(ticks, chart, waters), one.ms)
    == piece_of(other.happenings_over(ticks, chart, waters), other.ms)

  if ticks > 0
      and one.after(ticks - 1, chart, waters) is some(a)
      and other.after(ticks - 1, chart, waters) is some(b) {
    stay_in_step(one, other, ticks - 1, chart, waters)
    tick_in_step(a, b, one.ms, other.ms, chart, waters)
  }
}

proof fn tick_in_step(
  one: Voyage,
  other: Voyage,
  began: Int,
  other_began: Int,
  chart: Chart,
  waters: Waters,
) {
  require are_in_step(one, other), one.ms - began == other.ms - other_began
  require one.ticked(chart, waters) is not none, other.ticked(chart, waters) is not none
  claim one.ticked(chart, waters) is some(a)
    and other.ticked(chart, waters) is some(b)
    and are_in_step(a, b)
    and a.ms - began == b.ms - other_began
  claim piece_of(one.next_happenings(chart, waters), began)
    == piece_of(other.next_happenings(chart, waters), other_began)

  spec leaving = one.next_spilled(Color.all, chart, waters)
  spec other_leaving = other.next_spilled(Color.all, chart, waters)
  spill_alike(one, other, Color.all, chart, waters)
  level_joined(one.ducks.afloat, other.ducks.afloat, leaving, other_leaving)
  prove piece_of(splashes(leaving, one.ms), began)
    == piece_of(splashes(other_leaving, other.ms), other_began)
  drift_alike(
    one.next_adrift(chart, waters),
    other.next_adrift(chart, waters),
    one.ms + tick_ms,
    other.ms + tick_ms,
    began,
    other_began,
    chart,
    waters,
  )
}

proof fn drift_alike(
  ducks: [Duck],
  others: [Duck],
  ms: Int,
  other_ms: Int,
  began: Int,
  other_began: Int,
  chart: Chart,
  waters: Waters,
) {
  require are_level(ducks, others), ms - began == other_ms - other_began
  claim piece_of(chimes(ducks, chart, waters, ms), began)
    == piece_of(chimes(others, chart, waters, other_ms), other_began)
  claim piece_of(landings(ducks, waters, ms), began)
    == piece_of(landings(others, waters, other_ms), other_began)
  claim are_level(sailing_on(ducks, waters), sailing_on(others, waters))

  if ducks.size > 0 {
    drift_alike(
      ducks[..ducks.size - 1],
      others[..others.size - 1],
      ms,
      other_ms,
      began,
      other_began,
      chart,
      waters,
    )
  }
}
