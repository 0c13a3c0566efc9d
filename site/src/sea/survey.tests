import ./chart { Gate }
import ./current { oval }
import ./trial { Outcome }

const eye = Point(500.0, 300.0)
const gate = Gate { line: Line { start: Point(500.0, 330.0), end: Point(500.0, 570.0) }, note: 0 }
const sample = Chart { currents: [oval(eye, 200.0, 200.0)], gates: [gate] }

fn recommended_of(outcomes: [Outcome]) -> Size? {
  Survey.of(outcomes.map(outcome => Trial { site: eye, outcome })).recommended
}

test "the smallest spread wins, and not the shortest lap" {
  expect recommended_of([:lapped([100, 150]), :beached, :lapped([9020, 9000]), :becalmed]) == 2
}

test "a tie goes to the earliest" {
  expect recommended_of([:becalmed, :lapped([10, 20]), :lapped([30, 40])]) == 1
}

test "nothing is recommended if no ducks came round" {
  expect recommended_of([]) is none
  expect recommended_of([:beached, :becalmed]) is none
  expect Survey.run(Chart {}, Container {}).recommended is none
}

test "the sites are in seven lanes through the gate, and the container is tested too" {
  survey = Survey.run(sample, Container { at: Point(500.0, 60.0) })
  lanes = survey.trials.map(trial => (trial.site.distance_to(eye) / 30.0).round() * 30.0)
  expect lanes == [60.0, 90.0, 120.0, 150.0, 180.0, 210.0, 240.0, 240.0]

  // A swirl's rate changes least at about three quarters of its radius.
  expect survey.recommended == 3
}

test "taking the advice doesn't change it" {
  chart = Chart { ..sample, gates: sample.gates[..each(0, 1)] }
  before = Survey.run(chart, Container { at: Point(500.0, 60.0) })
  best = before.recommended else panic("nothing is recommended")
  after = Survey.run(chart, Container { at: before.trials[best].site })
  expect after.recommended == best and after.trials == before.trials[..7]
}

test "a dozen gates still have seven sites" {
  expect Survey.run(Chart { ..sample, gates: List.filled(12, gate) }, Container {}).trials.size
    == 7 + 1
}
