const gate = Line { start: Point(500.0, 200.0), end: Point(500.0, 400.0) }

fn count_crossings(path: [(F64, F64)]) -> Int {
  points = path.map(((x, y)) => Point(x, y))
  var count = 0
  for i in 1..points.size {
    if gate.is_crossed_by(Line { start: points[i - 1], end: points[i] }) { count += 1 }
  }

  count
}

test "a move across the whole sea crosses once, and so does the smallest one" {
  expect count_crossings([(0.0, 300.0), (1000.0, 300.0)]) == 1
  expect count_crossings([(499.999, 300.0), (500.001, 300.0)]) == 1
}

test "resting on the line on the way through is one crossing, in either direction" {
  expect count_crossings([(490.0, 300.0), (500.0, 300.0), (500.0, 300.0), (510.0, 300.0)]) == 1
  expect count_crossings([(510.0, 300.0), (500.0, 300.0), (500.0, 310.0), (490.0, 300.0)]) == 1
}

test "going through and coming back is two crossings" {
  expect count_crossings([(490.0, 300.0), (510.0, 300.0), (490.0, 310.0)]) == 2
}

test "the line includes its ends, and nothing beyond them" {
  for y in [200.0, 400.0] { expect count_crossings([(490.0, y), (510.0, y)]) == 1 }
  for y in [199.999, 400.001] { expect count_crossings([(490.0, y), (510.0, y)]) == 0 }
}

test "stopping short of the line or sliding along it is no crossing" {
  expect count_crossings([(400.0, 300.0), (499.999, 300.0)]) == 0
  expect count_crossings([(500.0, 100.0), (500.0, 500.0)]) == 0
}

test "a line with no length is never crossed" (point: Point, move: Line) {
  expect not Line { start: point, end: point }.is_crossed_by(move)
}
