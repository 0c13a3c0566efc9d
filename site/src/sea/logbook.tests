import ../music/rhythm { row_of }
import ./container { Container }
import ./current { oval }
import ./point { Point }
import ./presets { Preset }
import ./trial { Trial }
import ./voyage { Voyage }
import ./waters { Waters }

const gate = Line { start: Point(500.0, 100.0), end: Point(500.0, 500.0) }
const sea = Chart { gates: [Gate { line: gate, note: 0 }] }
const eastward = Line { start: Point(499.0, 200.0), end: Point(501.0, 200.0) }
const westward = Line { start: Point(501.0, 400.0), end: Point(499.0, 400.0) }

fn two_ducks() -> Logbook {
  var book = Logbook.opened_in(sea)
  book.follow(10)
  book.follow(11)
  book.complete_phrase()
  book.follow(12)
  book
}

fn pass(edit book: Logbook, duck: Int, ms: Int, line: Line = gate, move: Line = eastward) {
  book.note(Ring { duck, color: :yellow, gate: 0, move }, Gate { line, note: 0 }, ms)
}

fn timings(book: Logbook) -> List<Text> {
  book.laps().map(lap => lap.arrivals.map(it => "{it.place}@{it.ms}").join(" "))
}

test "each lap is timed from its first arrival, even if that duck has overtaken" {
  var book = two_ducks()
  for (duck, ms) in [(10, 100), (11, 300), (11, 5050), (10, 5100), (11, 9800)] {
    pass(edit book, duck, ms)
  }

  expect timings(book) == ["0@0 1@200", "0@50 1@0", "1@0"]
  expect book.laps().map(lap => lap.length_ms()) == [200, 50, 0]
}

test "later phrases, other gates and the way back through the gate are left out" {
  var book = two_ducks()
  pass(edit book, 10, 100)
  pass(edit book, 12, 200)
  pass(edit book, 10, 300, line: Line { ..gate, end: Point(500.0, 450.0) })
  pass(edit book, 10, 400, move: westward)
  expect timings(book) == ["0@0"]
}

fn with_row(pattern: Str) -> Chart { Chart { containers: [Container { row: row_of(pattern) }] } }

test "a pass with no duck isn't the phrase, so with Repeat the next one is" {
  (empty, filled) = (with_row("...."), with_row("x.x."))
  waters = Waters([], [])
  var voyage = Voyage { repeats: true }
  voyage.spill(empty)

  // A pass lasts 800 ms.
  _ = voyage.advance(1500, empty, waters)
  expect not voyage.logbook_of(:yellow).is_phrase_complete
  _ = voyage.advance(4000, filled, waters)
  expect voyage.logbook_of(:yellow).is_phrase_complete
    and voyage.logbook_of(:yellow).duck_count() == 2
}

test "no lap is counted after a change of current, even once it's undone" {
  var book = two_ducks()
  pass(edit book, 10, 100)
  book.watch(Chart { ..sea, currents: [oval(gate.end, 90.0, 90.0)] })
  book.watch(sea)
  pass(edit book, 10, 5000)
  expect book.is_outdated() and timings(book) == ["0@0"]
}

test "the log stops growing after 24 laps" {
  var book = two_ducks()
  for lap in 0..30 { pass(edit book, 10, lap * 1000) }
  expect book.laps().size == 24
}

// How many laps are logged in the time that a duck takes to go round both of The Twins three times.
fn logged_in_three_laps(lines: [Line]) -> Int {
  container = Container { at: Point(130.0, 300.0), crack: 2, row: row_of("x") }
  chart = Chart {
    ..Preset.twins.chart(),
    containers: [container],
    gates: lines.map(line => Gate { line, note: 0 }),
  }

  waters = Waters(chart.currents, [])
  :lapped(times) =
    Trial.run(waters, container.at, container.crack, []).outcome else panic("it has no lap")
  var voyage = Voyage {}
  voyage.spill(chart)
  _ = voyage.advance(3 * times[0], chart, waters)
  voyage.logbook_of(:yellow).laps().size
}

test "a chime that meets a winding lane four times still counts one lap" {
  expect logged_in_three_laps([Line { start: Point(100.0, 200.0), end: Point(900.0, 200.0) }]) == 3
}

type Latitude = Int where 120 <= it <= 280

test "any chime across the lane counts each lap once, even with another on top of it" (
  west: Latitude,
  east: Latitude,
  is_doubled: Bool,
) {
  line = Line { start: Point(100.0, F64(west)), end: Point(900.0, F64(east)) }
  expect logged_in_three_laps(List.filled(1 + Int(is_doubled), line)) == 3
}
