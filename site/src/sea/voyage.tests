import ../music/rhythm { Tempo, row_of }
import ./container { Container }
import ./current { oval }
import ./land { Island }
import ./line { Line }
import ./plans { Plan, RowPlan, containers_from }
import ./playing { play }

const yellow = Container { at: Point(500.0, 200.0), row: row_of("xx.x...........x") }

const sample = Chart {
  currents: [oval(Point(500.0, 300.0), 150.0, 150.0)],
  gates: [Gate { line: Line { start: Point(500.0, 350.0), end: Point(500.0, 450.0) }, note: 3 }],
  containers: [yellow],
  tempo: 120,
}

fn sample_with(container: Container) -> Chart { Chart { ..sample, containers: [container] } }

fn times_of(happenings: [Happening], cause: Cause) -> List<Int> {
  happenings.filter(it => it.cause == cause).map(it => it.ms)
}

test "ducks leave on the beats of their boxes, once unless the spill repeats" {
  expect times_of(play(sample, [4300]), :spilled) == [0, 250, 750, 3750]
  expect times_of(play(sample, [4300], repeats: true), :spilled) == [0, 250, 750, 3750, 4000, 4250]
}

test "a tempo that doesn't fit the ticks doesn't drift" {
  chart = Chart {
    ..sample_with(Container { ..yellow, row: row_of("x...............") }),
    tempo: 136,
  }

  // At 136 beats a minute, 17 phrases of eight beats take one minute.
  expect times_of(play(chart, [60_100], repeats: true), :spilled)[17] == 60_000
}

test "any row spills a duck for each full box within its length, on its beat" (
  plan: RowPlan,
  tempo: Tempo,
  repeats: Bool,
) {
  row = plan.row()
  chart = Chart { containers: [Container { row }], tempo }
  var expected = List<Int>()
  for box in 0..if repeats { 200 } else { row.length } {
    ms = (box * 30_000).ceil_div(tempo * 5) * 5
    if row.boxes[box % row.length] and ms < 17_000 { expected.push(ms) }
  }

  expect times_of(play(chart, [17_000], repeats: repeats), :spilled) == expected
}

test "a row that's shortened behind its playhead has reached its end, and keeps the beat" {
  repeats = each(false, true)
  waters = Waters(sample.currents, [])
  var voyage = Voyage { repeats }
  voyage.spill(sample)
  _ = voyage.advance(1600, sample, waters)
  later = voyage.advance(2900, sample_with(Container { ..yellow, row: row_of("xx.") }), waters)
  expect times_of(later, :spilled) == if repeats { [1750, 2000, 2500, 2750] } else { [] }
}

test "ducks leave by all seven of the slots that the trial ducks do, out of order" {
  chart = sample_with(Container { ..yellow, row: row_of("xxxxxxxx........"), crack: 12 })
  starts = play(chart, [2000]).filter(it => it.cause == :spilled).map(it => it.at)
  expect starts == [206, 200, 194, 202, 196, 204, 198, 206].map(y => Point(500.0, F64(y)))
}

test "with Repeat, the ducks go on taking turns from one phrase to the next" {
  chart = sample_with(Container { ..yellow, row: row_of("x..............."), crack: 12 })
  starts = play(chart, [29_000], repeats: true).filter(it => it.cause == :spilled).map(it => it.at)
  expect starts == [206, 200, 194, 202, 196, 204, 198, 206].map(y => Point(500.0, F64(y)))
}

test "the same things happen at the same times, however the frames fall" (frames: List<u8>) {
  expected = play(sample, [9000])
  expect times_of(expected, :rang(sample.gates[0])).size == 7
  expect play(sample, frames.map(n => Int(n) * 31) + [9000]) == expected
}

test "ducks that are spilled on land are beached at once" {
  chart = sample_with(Container { ..yellow, at: Point(0.0, 0.0) })
  expect times_of(play(chart, [5000]), :beached) == [5, 255, 755, 3755]
}

test "two ducks that pass two of three gates in one tick ring each with its own note" {
  var gates = List<Gate>()
  for note, x in [500.4, 700.0, 500.2] {
    gates.push(Gate { line: Line { start: Point(x, 150.0), end: Point(x, 250.0) }, note })
  }

  var voyage = Voyage {}
  for _ in 0..2 { _ = voyage.ducks.release(:yellow, yellow.at) }
  happenings = voyage.advance(5, Chart { ..sample, gates }, Waters(sample.currents, []))
  expect happenings.map(it => it.cause) == [0, 2, 0, 2].map(i => Cause.rang(gates[i]))
}

// A spill that's left to play for up to five seconds.
data EarlierSpill { plan: RowPlan, repeats: Bool, fiftieths: u8 }

test "a spill on a sea with no ducks plays as on a fresh page, whatever was played before" (
  earlier: List<EarlierSpill>,
  repeats: Bool,
) {
  waters = Waters(sample.currents, [])
  var voyage = Voyage {}
  for spill in earlier {
    chart = sample_with(Container { ..yellow, row: spill.plan.row() })
    voyage.repeats = spill.repeats
    voyage.spill(chart)
    _ = voyage.advance(voyage.ms + 20 * Int(spill.fiftieths), chart, waters)
  }

  voyage.ducks.collect_all()
  voyage.repeats = repeats
  voyage.spill(sample)
  began = voyage.ms
  heard = voyage.advance(began + 9000, sample, waters)
  expect heard.map(it => Happening { ..it, ms: it.ms - began })
    == play(sample, [9000], repeats: repeats)
}

test "any rows spill their full boxes on the shared beat, in order, from their own cracks" (
  plans: [Plan; 4],
  tempo: Tempo,
  repeats: Bool,
) {
  chart = Chart { containers: containers_from(plans), tempo }
  var expected = List<(Int, Color)>()
  for beat in 0..100 {
    ms = (beat * 30_000).ceil_div(tempo * 5) * 5
    for it in chart.containers {
      is_playing = ms < 9000 and (repeats or beat < it.row.length)
      if is_playing and it.row.boxes[beat % it.row.length] { expected.push((ms, it.color)) }
    }
  }

  spills = play(chart, [9000], repeats: repeats).filter(it => it.cause == :spilled)
  expect spills.map(it => (it.ms, it.color)) == expected
  for spill in spills {
    container = chart.container(spill.color) else panic("it has no container")
    expect spill.at.distance_to(container.at) <= F64(container.crack) / 2.0 + 0.01
  }
}

test "each container's ducks leave, ring and beach as they would alone" (plans: [Plan; 4]) {
  // They're put in different lanes of the swirl, and the outer two meet the island.
  containers = containers_from(plans)
    .map(it => Container { ..it, at: Point(500.0, 240.0 - 25.0 * F64(Int(it.color))) })

  islands: List<Island> = [Island { center: Point(375.0, 300.0), radius: 25 }]
  together = play(Chart { ..sample, containers, islands }, [5000], repeats: true)
  for container in containers {
    alone = play(Chart { ..sample_with(container), islands }, [5000], repeats: true)
    expect together.filter(it => it.color == container.color) == alone
  }
}

test "a row that has ended stays so if Repeat is turned on while a longer one plays" {
  chart = Chart { ..sample, containers: [yellow, Container { color: :pink, row: row_of("xx") }] }
  waters = Waters(chart.currents, [])
  var voyage = Voyage {}
  voyage.spill(chart)
  _ = voyage.advance(1000, chart, waters)
  voyage.repeats = true
  spills = voyage.advance(4300, chart, waters).filter(it => it.cause == :spilled)
  expect spills.map(it => "{it.color.label} {it.ms}")
    == ["Yellow 3750", "Yellow 4000", "Yellow 4250"]
}

type Deed = spill | sail(fiftieths: u8) | net | dismiss(Color) | collect_all

fn note_sightings(edit seen: Set<Int>, ducks: Flotilla) {
  for duck in ducks.afloat + ducks.beached { _ = seen.add(duck.number) }
}

test "the count has just the ducks that have been in sight since the latest spill" (
  deeds: List<Deed>,
) {
  set_time_limit(2m)

  // Pink's ducks meet the island, and the sea is full in about six seconds.
  full = Container { ..yellow, row: row_of("xxxxxxxxxxxxxxxx") }
  chart = Chart {
    ..sample,
    containers: [full, Container { ..full, color: :pink, at: Point(500.0, 170.0) }],
    islands: [Island { center: Point(635.0, 300.0), radius: 25 }],
    tempo: 200,
  }

  waters = Waters(chart.currents, chart.islands)
  var voyage = Voyage { repeats: true }, seen = Set<Int>()
  for deed in [Deed.spill] + deeds {
    match deed {
      :spill => {
        seen = Set<Int>()
        note_sightings(edit seen, voyage.ducks)
        voyage.spill(chart)
      }
      // In one long frame, a duck could leave, beach and be collected unseen.
      :sail(fiftieths) => for _ in 0..fiftieths {
        _ = voyage.advance(voyage.ms + 20, chart, waters)
        note_sightings(edit seen, voyage.ducks)
      }
      :net => voyage.ducks.collect_near(yellow.at, 100)
      :dismiss(color) => voyage.dismiss(color)
      :collect_all => voyage.ducks.collect_all()
    }

    (count, in_sight) = (voyage.ducks.count(), voyage.ducks.afloat.size + voyage.ducks.beached.size)
    expect count.released == seen.size and count.collected == seen.size - in_sight
  }
}
