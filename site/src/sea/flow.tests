import ./current { oval }
import ./point { Point }

const swirl = oval(Point(500.0, 300.0), 150.0, 150.0)

fn velocity(currents: [Current], x: F64, y: F64) -> Vector {
  Flow(currents).velocity_at(Vector { x, y })
}

test "a swirl turns clockwise, or the other way when it's reversed" {
  top = velocity([swirl], 500.0, 200.0)
  expect top.x > 100.0 and top.y.abs() < 1e-6
  expect velocity([swirl], 600.0, 300.0).y.is_near(top.x, 1e-6)
  expect velocity([Current { ..swirl, is_reversed: true }], 500.0, 200.0).x.is_near(-top.x, 1e-6)
}

test "twice the pace is twice the speed, and so are two currents in one place" {
  twice = 2.0 * velocity([swirl], 500.0, 200.0).x
  expect velocity([Current { ..swirl, pace: 10 }], 500.0, 200.0).x.is_near(twice, 1e-6)
  expect velocity([swirl, swirl], 500.0, 200.0).x.is_near(twice, 1e-6)
}

test "the water is still in a swirl's eye, beyond its reach, and off the sea" {
  (x, y) = each((500.0, 300.0), (760.0, 300.0), (1000.0, 600.0), (-50.0, 9000.0))
  expect velocity([swirl], x, y).length() < 1e-6
}

test "a stream runs along its line at its pace, and eddies back beside it" {
  stream = Current { anchor: Point(200.0, 300.0), shape: :stream(List.filled(20, 0)) }
  expect 170.0 < velocity([stream], 500.0, 300.0).x <= 180.0
  expect velocity([stream], 500.0, each(195.0, 405.0)).x < -50.0
}
