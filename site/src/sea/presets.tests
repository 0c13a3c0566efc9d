import ./container { Color }
import ./playing { play }
import ./survey { Survey }
import ./voyage { Cause, Happening, Voyage }
import ./waters { Waters }

test "every ready-made sea rings all its chimes, and has a spill point to recommend" {
  preset: Preset = each(:north_pacific, :harp, :twins, :castaway, :cross_rhythm)
  happenings = play(preset.chart(), [20_000])
  for gate in preset.chart().gates { expect happenings.any(it => it.cause == Cause.rang(gate)) }
  for container in preset.chart().containers {
    expect Survey.run(preset.chart(), container).recommended is not none
  }
}

test "only some of the seven ducks go round both of the twins" {
  far_gate = twins().gates[3]
  expect 2 <= play(twins(), [10_000]).count(it => it.cause == Cause.rang(far_gate)) <= 5
}

test "only some of the seven ducks are cast away" {
  expect 1 <= play(castaway(), [30_000]).count(it => it.cause == :beached) <= 3
}

// How many things happen in 45 seconds on Repeat, and a hash of their times, places and notes.
fn digest(chart: Chart) -> (Int, Int) {
  happenings = play(chart, [45_000], repeats: true)
  var hash = 0
  for it in happenings {
    kind = match it.cause {
      :spilled => 0
      :beached => 1
      :rang(gate) => 2 + gate.note
    }

    for number in [it.ms, it.at.x, it.at.y, kind] { hash = (hash * 31 + number) % 1_000_000_007 }
  }

  (happenings.size, hash)
}

test "the first five seas play as they did when a sea had only one container" {
  expect digest(north_pacific()) == (1413, 320_804_484)
  expect digest(harp()) == (1591, 824_404_237)
  expect digest(twins()) == (880, 225_517_041)
  expect digest(castaway()) == (1477, 530_764_846)
  expect digest(Preset.open_water.chart()) == (99, 909_048_602)
}

// Each is like "A4 at 335".
fn rings_by(color: Color, happenings: [Happening], chart: Chart) -> List<Text> {
  happenings.filter(it => it.color == color).filter_map(it => {
    :rang(gate) = it.cause else return none
    some("{chart.scale.note_name(gate.note)} at {it.ms}")
  })
}

test "in North Pacific, a second container at the recommended site plays against the first" {
  var chart = north_pacific()
  pink = Container { color: :pink, at: Point(200.0, 150.0) }
  survey = Survey.run(chart, pink)
  chart.containers.push(Container { ..pink, at: survey.trials[4].site })
  var voyage = Voyage {}
  voyage.spill(chart)
  happenings = voyage.advance(30_000, chart, Waters(chart.currents, chart.islands))
  (yellows, pinks) = (rings_by(:yellow, happenings, chart), rings_by(:pink, happenings, chart))
  expect pinks[0] == "A4 at 335" and yellows[0] == "C5 at 1260"
  expect yellows.size == 120 and pinks.size == 109 and voyage.ducks.afloat.size == 14
}

test "in Three Against Four, every container's ducks ring, in two swirls, and none is beached" {
  chart = cross_rhythm()
  expect chart.containers.map(it => (it.row.length, it.pitch))
    == [(16, :middle), (8, :low), (12, :high)]
  happenings = play(chart, [60_000], repeats: each(false, true))
  expect not happenings.any(it => it.cause == :beached)
  notes = chart.containers.map(it => {
    Set.of(rings_by(it.color, happenings, chart).map(ring => "{ring.first_bytes(2)}")).keys()
  })

  expect notes == [["E5", "C5", "A4"], ["C4", "G4"], ["D5", "G4"]]
}
