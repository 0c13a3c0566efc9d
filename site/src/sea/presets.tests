import ./survey { Survey }
import ./voyage { Cause, Happening, Voyage }
import ./waters { Waters }

fn first_seconds(chart: Chart, seconds: Int) -> List<Happening> {
  var voyage = Voyage {}
  voyage.spill()
  voyage.advance(seconds * 1000, chart, Waters(chart.currents, chart.islands))
}

test "every ready-made sea rings all its chimes, and has a spill point to recommend" {
  preset: Preset = each(:north_pacific, :harp, :twins, :castaway)
  happenings = first_seconds(preset.chart(), 20)
  for gate in preset.chart().gates { expect happenings.any(it => it.cause == Cause.rang(gate)) }
  expect Survey.run(preset.chart()).recommended is not none
}

test "only some of the seven ducks go round both of the twins" {
  far_gate = twins().gates[3]
  expect 2 <= first_seconds(twins(), 10).count(it => it.cause == Cause.rang(far_gate)) <= 5
}

test "only some of the seven ducks are cast away" {
  expect 1 <= first_seconds(castaway(), 30).count(it => it.cause == :beached) <= 3
}
