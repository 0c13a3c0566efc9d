// Compares each container's log with a plain model of what its ducks have rung.
import random
import ../music/rhythm { Tempo, row_of }
import ../music/tuning { Note, Voice, note_count }
import ./caption { caption_for }
import ./chart { Chart, Gate }
import ./container { Color, Container }
import ./current { Current, oval }
import ./land { Island }
import ./line { Line }
import ./plans { RowPlan }
import ./point { Point }
import ./report { seconds_text }
import ./voyage { Happening, Voyage }
import ./waters { Waters }

const eye = Point(500.0, 300.0)

// Chimes are only strung in these places, so one is often on top of another.
const ropes = [Point(620.0, 300.0), Point(500.0, 420.0), Point(380.0, 300.0)].map(end => Line {
  start: eye,
  end,
})

// A lap takes about a second. No two chimes have the same note, so the model knows each by its own.
const sea = Chart {
  currents: [Current { ..oval(eye, 80.0, 80.0), pace: 10 }],
  gates: [Gate { line: ropes[1], note: 0 }, Gate { line: ropes[0], note: 1 }],
  containers: [
    Container { at: Point(500.0, 240.0), row: row_of("x.x..x") },
    Container { color: :pink, at: Point(540.0, 340.0), row: row_of("...xx") },
  ],
  tempo: 200,
}

type Change =
  | paint_current
  | reverse_current
  | string_chime
  | move_chime
  | remove_chime
  | tune_chime
  | raise_island
  | widen_crack
  | fill_box

fn changed(take chart: Chart, change: Change, edit dice: random.Rng) -> Chart {
  rope = ropes[dice.below(ropes.size)]
  index = dice.below(max(chart.gates.size, 1))
  match change {
    :paint_current => chart.currents = [chart.currents[0], oval(Point(800.0, 300.0), 40.0, 40.0)]
    :reverse_current => chart.currents[0].is_reversed = not chart.currents[0].is_reversed
    :string_chime => {
      unused = List.filled_by(note_count, i => i).filter(it => line_of(it, chart) is none)
      chart.gates.push(Gate { line: rope, note: unused.first() else return chart })
    }
    :move_chime => if edit chart.gates.get(index) is some(gate) { gate.line = rope }
    :remove_chime => if index < chart.gates.size { _ = chart.gates.remove(index) }
    :tune_chime => if edit chart.gates.get(index) is some(gate) {
      gate.voice = Voice.all[dice.below(Voice.all.size)]
    }
    :raise_island => chart.islands = [Island { center: Point(430.0, 340.0), radius: 25 }]
    :widen_crack => chart.containers[0].crack = 20
    :fill_box => chart.containers[1].row.boxes[2] = true
  }

  chart
}

fn line_of(note: Int, chart: Chart) -> Line? {
  chart.gates.first_where(it => it.note == note)?.line
}

// `chime` is the one that times the laps.
data ModelLog { chime: Note? = none, dots: Int = 0, is_outdated: Bool = false }

fn ModelLog.see_change(edit self, before: Chart, after: Chart) {
  watched = if @chime is some(note) { [note] } else { List.filled_by(note_count, i => i) }
  if after.currents != before.currents { @is_outdated = true }
  if watched.any(note => line_of(note, after) != line_of(note, before)) { @is_outdated = true }
}

fn ModelLog.hear(edit self, happening: Happening) {
  :rang(gate) = happening.cause else return
  if @is_outdated { return }
  if @chime is none { @chime = gate.note }
  if @chime == gate.note { @dots += 1 }
}

fn expect_alike(logs: [ModelLog], voyage: Voyage, chart: Chart) {
  for i, log in logs {
    book = voyage.logbook_of(Color.all[i])
    caption = caption_for(book, voyage.ducks, chart)
    expect book.laps().sum(lap => lap.arrivals.size) == log.dots
    expect caption.starts_with("The sea has changed since this spill.") == log.is_outdated
    if log.chime is some(note) and not log.is_outdated {
      expect caption.contains(chart.scale.note_name(note))
    }
  }
}

test "a log has a dot for each ring until its currents or its chime change, and then says so" (
  seed: u16,
) {
  set_time_limit(2m)
  changes: List<Change> = Change.all + [:string_chime, :string_chime, :remove_chime, :tune_chime]
  var dice = random.new(seed), chart = sea, history = List<Chart>(), voyage = Voyage {}
  for _ in 0..3 {
    var logs = [ModelLog {}; 2]
    voyage.ducks.collect_all()
    voyage.spill(chart)
    for _ in 0..8 {
      // The ducks move between any two changes.
      until_ms = voyage.ms + 5 + dice.below(800)
      for it in voyage.advance(until_ms, chart, Waters(chart.currents, chart.islands)) {
        logs[Int(it.color)].hear(it)
      }

      expect_alike(logs, voyage, chart)
      before = copy chart
      if dice.below(4) == 0 {
        chart = history.pop() else continue
      } else {
        history.push(before)
        chart = changed(chart, changes[dice.below(changes.size)], edit dice)
      }

      for edit log in logs { log.see_change(before, chart) }
      expect_alike(logs, voyage, chart)
    }
  }
}

test "any phrase is timed just when its first pass is over and has all rung, or is collected" (
  plan: RowPlan,
  tempo: Tempo,
  repeats: Bool,
  has_island: Bool,
  collect_frame: u8,
) {
  // The ducks reach the chime in order, and then the island. None gets round in the 10 seconds.
  row = plan.row()
  chart = Chart {
    currents: [Current { ..oval(eye, 250.0, 250.0), pace: 2 }],
    gates: [Gate { line: Line { start: eye, end: Point(500.0, 50.0) }, note: 5 }],
    islands: if has_island { [Island { center: Point(560.0, 130.0), radius: 25 }] } else { [] },
    containers: [Container { at: Point(480.0, 120.0), row }],
    tempo,
  }

  waters = Waters(chart.currents, chart.islands)
  phrase_size = row.boxes[..row.length].count(has_duck => has_duck)
  pass_ms = (row.length * 30_000).ceil_div(tempo * 5) * 5
  var voyage = Voyage { repeats }, rings = List<Int>()
  voyage.spill(chart)
  for frame in 1..=200 {
    for it in voyage.advance(50 * frame, chart, waters) {
      if it.cause is :rang(_) and rings.size < phrase_size { rings.push(it.ms) }
    }

    if frame == Int(collect_frame) + 1 {
      voyage.stop_spilling()
      voyage.ducks.collect_all()
    }

    is_whole = frame > collect_frame or (voyage.ms > pass_ms and rings.size == phrase_size)
    expect caption_for(voyage.logbook_of(:yellow), voyage.ducks, chart).starts_with(
      if rings.is_empty() {
        "Spill the ducks past a chime"
      } else if is_whole {
        "The phrase first rang C5 for {seconds_text(rings[rings.size - 1] - rings[0])}."
      } else {
        "Each dot is a duck ringing C5."
      }
    )
  }
}
