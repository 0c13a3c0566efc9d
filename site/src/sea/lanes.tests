import ./current { oval }
import ./point { Point }

expect lane_dashes(Flow([])).is_empty()

test "the lanes run the way the water does" {
  flow = Flow([oval(Point(400.0, 300.0), 250.0, 150.0), oval(Point(700.0, 250.0), 120.0, 120.0)])
  dashes = lane_dashes(flow).filter(((start, end)) => (end - start).length() > 5.0)
  expect dashes.size > 500
  for (start, end) in dashes {
    expect flow.velocity_at((start + end) / 2.0).direction().cross((end - start).direction()).abs()
      < 0.2
  }
}
