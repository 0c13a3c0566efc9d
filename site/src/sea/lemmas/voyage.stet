part of voyage

// The happenings that `Voyage.drift` makes of some rings.
spec fn chimes_for(rings: [Ring], gates: [Gate], ms: Int) -> [Happening] {
  rings.flat_map(ring => match gates.get(ring.gate) {
    some(gate) => [Happening { ms, at: ring.move.end, cause: :rang(gate) }]
    none => []
  })
}

// A ring names its gate by a position in the list of lines, which leads back to the gate crossed.
proof fn rings_are_chimes(ducks: [Duck], chart: Chart, waters: Waters, ms: Int) {
  spec rings =
    ducks.flat_map(duck => rings_due(duck, waters.move_from(duck.at), chart.gate_lines()))
  claim chimes_for(rings, chart.gates, ms) == chimes(ducks, chart, waters, ms)

  if ducks.last() is some(last) {
    rings_are_chimes(ducks[..ducks.size - 1], chart, waters, ms)
    one_ducks_rings(last, waters.move_from(last.at), chart, chart.gates.size, ms)
  }
}

proof fn one_ducks_rings(duck: Duck, move: Line, chart: Chart, count: Size, ms: Int) {
  require count <= chart.gates.size
  claim chimes_for(rings_due(duck, move, chart.gate_lines()[..count]), chart.gates, ms)
    == chimes_of(move, chart.gates[..count], ms)

  if count > 0 { one_ducks_rings(duck, move, chart, count - 1, ms) }
}
