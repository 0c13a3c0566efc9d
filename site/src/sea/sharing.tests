import ../music/rhythm { Tempo }
import ../music/tuning { Scale }
import ./chart { Currents, Gates, Islands }
import ./container { Container }
import ./current { Current, Spoke, Spokes }
import ./plans { Plan, containers_from }
import ./point { Point }
import ./survey { Survey }
import ./voyage { Voyage }
import ./waters { Waters }

fn read(chart_json: Str) -> Chart? { chart_in("sea=" + codec.base64_url(chart_json)) }

fn with_swirl(chart: Chart, spokes: Spokes) -> Chart {
  swirl = Current { anchor: chart.containers[0].at, shape: :swirl(spokes), pace: 10 }
  Chart { ..chart, currents: chart.currents[..min(chart.currents.size, 7)] + [swirl] }
}

// A chart whose containers can be generated.
data Parts {
  currents: Currents,
  gates: Gates,
  islands: Islands,
  containers: [Plan; 4],
  tempo: Tempo,
  scale: Scale,
}

fn Parts.chart(self) -> Chart {
  Chart {
    currents: @currents,
    gates: @gates,
    islands: @islands,
    containers: containers_from(@containers),
    tempo: @tempo,
    scale: @scale,
  }
}

test "a chart comes back from its link" (generated: Parts) {
  spokes: Spokes = [30, 40, 50, 60, 70, 80, 90, 700, 90, 80, 70, 60, 50, 40, 30, 30]
  chart = each(generated.chart(), with_swirl(generated.chart(), spokes))
  expect chart_in(fragment_for(chart)) == chart
}

test "a link that breaks a limit is refused" {
  expect read(`{"tempo":60}`)?.tempo == 60
  expect read(each(`{"tempo":0}`, `{"rhythm":[true]}`, `{"container":{"x":-1,"y":0}}`, `{`)) is none
}

fn read_colors(colors: [Str]) -> Chart? {
  containers = colors.map(color => json.fill(`{"color":?}`, color)).join(",")
  read(`{"stet_version":2,"containers":[` + containers + "]}")
}

test "a link needs a container, and no two of one color or out of order" {
  expect read_colors(["pink", "white"])?.containers.map(it => it.color) == [:pink, :white]
  expect read_colors([]) is none and read_colors(["blue"]) is none
  expect read_colors(["pink", each("pink", "yellow")]) is none
}

test "any chart that a link can hold can be played and surveyed" (generated: Parts) {
  spikes: Spokes = [30, 700, 30, 30, 30, 700, 700, 30, 700, 30, 30, 30, 30, 30, 700, 30]
  chart = each(generated.chart(), with_swirl(generated.chart(), spikes))
  var voyage = Voyage {}
  voyage.spill(chart)
  _ = voyage.advance(8000, chart, Waters(chart.currents, chart.islands))
  expect voyage.ducks.total_released
    == chart.containers.sum(it => it.row.boxes[..it.row.length].count(has_duck => has_duck))
  container = chart.containers[chart.containers.size - 1]
  expect Survey.run(chart, container).trials.any(trial => trial.site == container.at)
}

// A generated Chart never has a swirl, so this one is made from an array.
test "a swirl of any shape can be shared and surveyed" (spokes: [Spoke; 16], at: Point) {
  chart = with_swirl(Chart { containers: [Container { at }] }, spokes.map(spoke => spoke))
  expect chart_in(fragment_for(chart)) == chart
  expect 1 <= Survey.run(chart, Container { at }).trials.size <= 8
}
