// Part of an ellipse round (400, 300), drawn clockwise if `turns` is positive.
fn arc(turns: F64, across: F64, down: F64) -> List<Vector> {
  List.filled_by(121, i => {
    way = Vector.at_angle(turns * tau * F64(i) / 120.0)
    Vector { x: 400.0 + across * way.x, y: 300.0 + down * way.y }
  })
}

fn painted(stroke: [Vector]) -> Current { current_from(stroke) else panic("nothing was painted") }

test "a loop makes a swirl of its own shape, turning the way it was drawn" {
  turns = each(1.0, -1.0, 3.0)
  swirl = painted(arc(turns, 200.0, 100.0))
  :swirl(spokes) = swirl.shape else panic("it isn't a swirl")
  expect swirl.is_reversed == (turns < 0.0)
  expect swirl.anchor.distance_to(Point(400.0, 300.0)) < 2.0
  expect 180 <= spokes[0] <= 200 and 100 <= spokes[4] <= 110
}

test "a loop that's left open is still a swirl, but half of one is a stream" {
  expect painted(arc(0.8, 100.0, 100.0)).shape is :swirl(_)
  expect painted(arc(0.5, 100.0, 100.0)).shape is :stream(_)
}

test "a straight stroke makes a stream, even if it's one quick flick" {
  stream = painted([Vector { x: 100.0, y: 50.0 }, Vector { x: 100.0, y: 175.0 }])
  expect stream == Current { anchor: Point(100.0, 50.0), shape: :stream([90, 90, 90, 90]) }
}

test "a click or a twitch paints nothing" {
  expect current_from([]) is none
  expect current_from([Vector {}]) is none
  expect current_from([Vector {}, Vector { x: 89.0 }]) is none
}

test "any scribble gives the sea a finite height" (stroke: List<Point>, probe: Point) {
  current = current_from(stroke.map(point => point.place())) else return
  expect current.heights_at([probe.place(), current.anchor.place()]).all(it => it.is_finite())
}
