import ./point { Point }

const gate = Line { start: Point(500.0, 100.0), end: Point(500.0, 500.0) }
const eastward = Line { start: Point(499.0, 200.0), end: Point(501.0, 200.0) }
const westward = Line { start: Point(501.0, 400.0), end: Point(499.0, 400.0) }

fn two_ducks() -> Logbook {
  var book = Logbook()
  book.end_phrase()
  book.follow(10)
  book.follow(11)
  book.end_phrase()
  book.follow(12)
  book
}

fn pass(edit book: Logbook, duck: Int, ms: Int, line: Line = gate, move: Line = eastward) {
  book.note(Ring { duck, gate: 0, move }, line, ms)
}

fn timings(book: Logbook) -> List<Text> {
  book.laps().map(lap => lap.arrivals.map(it => "{it.place}@{it.ms}").join(" "))
}

test "each lap is timed from its first arrival, even if that duck has overtaken" {
  var book = two_ducks()
  for (duck, ms) in [(10, 100), (11, 300), (11, 5050), (10, 5100), (11, 9800)] {
    pass(edit book, duck, ms)
  }

  expect timings(book) == ["0@0 1@200", "0@50 1@0", "1@0"]
  expect book.laps().map(lap => lap.length_ms()) == [200, 50, 0]
}

test "later phrases, other gates and the way back through the gate are left out" {
  var book = two_ducks()
  pass(edit book, 10, 100)
  pass(edit book, 12, 200)
  pass(edit book, 10, 300, line: Line { ..gate, end: Point(500.0, 450.0) })
  pass(edit book, 10, 400, move: westward)
  expect timings(book) == ["0@0"]
}

test "the log stops growing after 24 laps" {
  var book = two_ducks()
  for lap in 0..30 { pass(edit book, 10, lap * 1000) }
  expect book.laps().size == 24
}
