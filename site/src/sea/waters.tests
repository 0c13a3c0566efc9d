import ./current { oval }

const eye = Point(500.0, 300.0)

test "a duck is still in its lane after ten minutes in the fastest swirl" {
  waters = Waters([Current { ..oval(eye, 150.0, 150.0), pace: 10 }], [])
  var duck = Point(500.0, 200.0)
  for _ in 0..600_000 / tick_ms { duck = waters.move_from(duck).end }
  expect duck.distance_to(eye).is_near(100.0, 0.5)
}

test "the slots span the crack, from the inner lane to the outer" {
  swirl = Current { ..oval(eye, 150.0, 150.0), is_reversed: each(false, true) }
  slots = Waters([swirl], []).slots(Point(500.0, 200.0), 12)
  expect slots == [206.0, 204.0, 202.0, 200.0, 198.0, 196.0, 194.0].map(y => Point(500.0, y))
}
