part of voyage

// `alone` has just the ducks and the spill that this color has in `together`.
spec fn mirrors(alone: Voyage, together: Voyage, color: Color) -> Bool {
  alone.spill_of(color) == together.spill_of(color)
    and alone.repeats == together.repeats
    and are_level(ducks_of(color, together.ducks.afloat), alone.ducks.afloat)
}

proof fn stay_apart(
  together: Voyage,
  alone: Voyage,
  container: Container,
  ticks: Size,
  chart: Chart,
  solo: Chart,
  waters: Waters,
) {
  require is_solo(solo, chart, container), mirrors(alone, together, container.color)
  require together.has_room_for(ticks, chart, waters), alone.after(ticks, solo, waters) is not none
  claim together.after(ticks, chart, waters) is some(a)
    and alone.after(ticks, solo, waters) is some(b)
    and mirrors(b, a, container.color)
    and a.ms - together.ms == b.ms - alone.ms
  claim piece_of(
    part_of(container.color, together.happenings_over(ticks, chart, waters)),
    together.ms,
  ) == piece_of(alone.happenings_over(ticks, solo, waters), alone.ms)

  if ticks > 0
      and together.after(ticks - 1, chart, waters) is some(a)
      and alone.after(ticks - 1, solo, waters) is some(b) {
    stay_apart(together, alone, container, ticks - 1, chart, solo, waters)
    tick_apart(a, b, container, together.ms, alone.ms, chart, solo, waters)
  }
}

proof fn tick_apart(
  together: Voyage,
  alone: Voyage,
  container: Container,
  began: Int,
  alone_began: Int,
  chart: Chart,
  solo: Chart,
  waters: Waters,
) {
  require is_solo(solo, chart, container), mirrors(alone, together, container.color)
  require together.ms - began == alone.ms - alone_began
  require together.ticked(chart, waters) is not none, alone.ticked(solo, waters) is not none
  require together.ducks.afloat.size + together.next_spilled(Color.all, chart, waters).size
    <= max_in_sight
  claim together.ticked(chart, waters) is some(a)
    and alone.ticked(solo, waters) is some(b)
    and mirrors(b, a, container.color)
    and a.ms - began == b.ms - alone_began
  claim piece_of(part_of(container.color, together.next_happenings(chart, waters)), began)
    == piece_of(alone.next_happenings(solo, waters), alone_began)

  spec adrift = together.next_adrift(chart, waters)
  spill_apart(together, alone, container, began, alone_began, chart, solo, waters)
  drift_apart(container.color, adrift, together.ms + tick_ms, chart, solo, waters)
  drift_alike(
    ducks_of(container.color, adrift),
    alone.next_adrift(solo, waters),
    together.ms + tick_ms,
    alone.ms + tick_ms,
    began,
    alone_began,
    solo,
    waters,
  )
}

proof fn spill_apart(
  together: Voyage,
  alone: Voyage,
  container: Container,
  began: Int,
  alone_began: Int,
  chart: Chart,
  solo: Chart,
  waters: Waters,
) {
  require is_solo(solo, chart, container), mirrors(alone, together, container.color)
  require together.ms - began == alone.ms - alone_began
  require together.ducks.afloat.size + together.next_spilled(Color.all, chart, waters).size
    <= max_in_sight

  spec color = container.color
  spec all = together.next_spilled(Color.all, chart, waters)
  spec own = alone.next_spilled(Color.all, solo, waters)
  claim together.next_spill(color, chart) == alone.next_spill(color, solo)
  claim are_level(
    ducks_of(color, together.next_adrift(chart, waters)),
    alone.next_adrift(solo, waters),
  )
  claim piece_of(part_of(color, splashes(all, together.ms)), began)
    == piece_of(splashes(own, alone.ms), alone_began)

  spilled_ducks_of(together, color, max_containers, chart, waters)
  spilled_ducks_of(alone, color, max_containers, solo, waters)
  spills_one_color(alone, container, Color.all, solo, waters)
  prove together.next_launch(color, chart, waters) == alone.next_launch(color, solo, waters)
  prove are_level(ducks_of(color, all), own)
  prove together.next_adrift(chart, waters) == together.ducks.afloat + all
  prove alone.next_adrift(solo, waters) == alone.ducks.afloat + own
  prove ducks_of(color, together.ducks.afloat + all)
    == ducks_of(color, together.ducks.afloat) + ducks_of(color, all)
  level_joined(
    ducks_of(color, together.ducks.afloat),
    alone.ducks.afloat,
    ducks_of(color, all),
    own,
  )
  prove part_of(color, splashes(all, together.ms)) == splashes(ducks_of(color, all), together.ms)
}

proof fn spills_one_color(
  voyage: Voyage,
  container: Container,
  colors: [Color],
  solo: Chart,
  waters: Waters,
) {
  require solo.containers == [container]

  spec ducks = voyage.next_spilled(colors, solo, waters)
  claim ducks_of(container.color, ducks) == ducks

  if colors.size > 0 {
    spills_one_color(voyage, container, colors[..colors.size - 1], solo, waters)
  }
}

// What the water does with one color's ducks doesn't depend on the others.
proof fn drift_apart(
  color: Color,
  ducks: [Duck],
  ms: Int,
  chart: Chart,
  solo: Chart,
  waters: Waters,
) {
  require solo.gates == chart.gates

  spec own = ducks_of(color, ducks)
  claim part_of(color, chimes(ducks, chart, waters, ms)) == chimes(own, solo, waters, ms)
  claim part_of(color, landings(ducks, waters, ms)) == landings(own, waters, ms)
  claim ducks_of(color, sailing_on(ducks, waters)) == sailing_on(own, waters)

  if ducks.last() is some(last) {
    spec rest = ducks[..ducks.size - 1]
    drift_apart(color, rest, ms, chart, solo, waters)
    prove own == ducks_of(color, rest) + ducks_of(color, [last])
    drift_joined(rest, [last], ms, chart, waters)
    drift_joined(ducks_of(color, rest), ducks_of(color, [last]), ms, solo, waters)
    one_drifts_apart(color, last, ms, chart, solo, waters)
  }
}

proof fn one_drifts_apart(
  color: Color,
  duck: Duck,
  ms: Int,
  chart: Chart,
  solo: Chart,
  waters: Waters,
) {
  require solo.gates == chart.gates

  spec own = ducks_of(color, [duck])
  claim part_of(color, chimes([duck], chart, waters, ms)) == chimes(own, solo, waters, ms)
  claim part_of(color, landings([duck], waters, ms)) == landings(own, waters, ms)
  claim ducks_of(color, sailing_on([duck], waters)) == sailing_on(own, waters)

  spec rings = chimes_of(duck.color, waters.move_from(duck.at), chart.gates, ms)
  prove own == if duck.color == color { [duck] } else { [] }
  prove chimes([duck], chart, waters, ms) == rings and chimes([duck], solo, waters, ms) == rings
  prove every it in rings { it.color == duck.color }
}

proof fn drift_joined(front: [Duck], back: [Duck], ms: Int, chart: Chart, waters: Waters) {
  claim chimes(front + back, chart, waters, ms)
    == chimes(front, chart, waters, ms) + chimes(back, chart, waters, ms)
  claim landings(front + back, waters, ms)
    == landings(front, waters, ms) + landings(back, waters, ms)
  claim sailing_on(front + back, waters) == sailing_on(front, waters) + sailing_on(back, waters)
}
