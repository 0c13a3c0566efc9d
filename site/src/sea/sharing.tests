import ./current { Current, Spoke, Spokes }
import ./point { Point }
import ./survey { Survey }
import ./voyage { Voyage }
import ./waters { Waters }

fn read(chart_json: Str) -> Chart? { chart_in("sea=" + codec.base64_url(chart_json)) }

fn with_swirl(chart: Chart, spokes: Spokes) -> Chart {
  swirl = Current { anchor: chart.container, shape: :swirl(spokes), pace: 10 }
  Chart { ..chart, currents: chart.currents[..min(chart.currents.size, 7)] + [swirl] }
}

test "a chart comes back from its link" (generated: Chart) {
  spokes: Spokes = [30, 40, 50, 60, 70, 80, 90, 700, 90, 80, 70, 60, 50, 40, 30, 30]
  chart = each(generated, with_swirl(generated, spokes))
  expect chart_in(fragment_for(chart)) == chart
}

test "a link that breaks a limit is refused" {
  expect read(`{"tempo":60}`)?.tempo == 60
  expect read(each(`{"tempo":0}`, `{"rhythm":[true]}`, `{"container":{"x":-1,"y":0}}`, `{`)) is none
}

test "any chart that a link can hold can be played and surveyed" (generated: Chart) {
  spikes: Spokes = [30, 700, 30, 30, 30, 700, 700, 30, 700, 30, 30, 30, 30, 30, 700, 30]
  chart = each(generated, with_swirl(generated, spikes))
  var voyage = Voyage {}
  voyage.spill()
  _ = voyage.advance(8000, chart, Waters(chart.currents, chart.islands))
  expect voyage.ducks.released == chart.rhythm.count(has_duck => has_duck)
  expect Survey.run(chart).trials.any(trial => trial.site == chart.container)
}

// A generated Chart never has a swirl, so this one is made from an array.
test "a swirl of any shape can be shared and surveyed" (spokes: [Spoke; 16], container: Point) {
  chart = with_swirl(Chart { container }, spokes.map(spoke => spoke))
  expect chart_in(fragment_for(chart)) == chart
  expect 1 <= Survey.run(chart).trials.size <= 8
}
