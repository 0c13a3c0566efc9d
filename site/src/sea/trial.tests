import ./current { Current, Pace, oval }
import ./flotilla { Flotilla }
import ./land { Island }

const eye = Point(500.0, 300.0)
const swirl = oval(eye, 200.0, 200.0)

type Radius = Int where 60 <= it <= 250

fn lap_times(waters: Waters, site: Point, crack: CrackWidth) -> List<LapTime> {
  :lapped(times) = Trial.run(waters, site, crack, []).outcome else panic("they didn't come round")
  times
}

test "a lap takes as long as the swirl's formula says" {
  // At 150 of a reach of 300, the share of the area is 1/4, so the rate is
  // 0.75^12 / 2 + (255 / 256)^2 = 1.00804, times 180 / 200 radians a second.
  time = lap_times(Waters([swirl], []), Point(500.0, 150.0), 8)[3]
  expect (time - 6926).abs() <= 10
}

test "inner lanes circle sooner than outer ones" (across: Radius, down: Radius, is_reversed: Bool) {
  waters = Waters([Current { ..oval(eye, F64(across), F64(down)), is_reversed }], [])
  times = [0.3, 0.5, 0.7, 0.9, 1.05].map(
    share => lap_times(waters, Point(500.0 + share * F64(across), 300.0), 2)[3]
  )
  for i in 1..times.size { expect times[i - 1] < times[i] }
}

test "a real duck rings a gate as often as its trial duck foretold" {
  waters = Waters([swirl, oval(Point(680.0, 300.0), 90.0, 120.0)], [])
  (site, slot) = (Point(500.0, 130.0), each(0, 6))
  gate = Line { start: Point(500.0, 320.0), end: Point(500.0, 560.0) }
  var ducks = Flotilla(), rings = List<Int>()
  _ = ducks.release(:yellow, waters.slots(site, 20)[slot])
  for tick in 0..4000 {
    if not ducks.drift(waters, [gate]).is_empty() { rings.push(tick * tick_ms) }
  }

  expect (rings[1] - rings[0] - lap_times(waters, site, 20)[slot]).abs() <= tick_ms
}

test "a site has no spread if even one of its ducks is beached" {
  waters = Waters([swirl], [Island { center: Point(500.0, 480.0), radius: 20 }])
  expect Trial.run(waters, Point(500.0, 150.0), 4, []).spread() is not none
  expect Trial.run(waters, Point(500.0, 150.0), 30, []).outcome == :beached
}

test "a site is becalmed if its outer ducks are, though its middle one comes round" {
  (waters, site) = (Waters([oval(eye, 100.0, 100.0)], []), Point(635.0, 300.0))
  expect Trial.run(waters, site, 2, []).spread() is not none
  expect Trial.run(waters, site, 30, []).outcome == :becalmed
}

test "ducks in still water are becalmed, and ducks on land are beached" {
  expect Trial.run(Waters([], []), eye, 8, []).outcome == :becalmed
  expect Trial.run(Waters([], []), Point(0.0, 0.0), 8, []).outcome == :beached
}

expect spread_of([7000, 6900, 7250, 7100]) == 350

test "a trial duck is shown on the far side of its swirl after a lap and a half" {
  trial = Trial.run(Waters([swirl], []), Point(500.0, 150.0), 8, [])
  place = trial.place_after(1.5 * 6926.0) else panic("it has no lane")
  expect (place - Vector { x: 500.0, y: 450.0 }).length() < 7.0
}

test "ducks in a great gyre at the slowest pace aren't becalmed" {
  waters = Waters([Current { ..oval(eye, 470.0, 270.0), pace: 1 }], [])
  expect Trial.run(waters, Point(500.0, 85.0), 4, []).outcome is :lapped(_)
}

type HalfWidth = Int where 60 <= it <= 470
type HalfHeight = Int where 60 <= it <= 270

test "ducks come round the outline of any oval that fits the sea, at any pace" (
  across: HalfWidth,
  down: HalfHeight,
  pace: Pace,
) {
  waters = Waters([Current { ..oval(eye, F64(across), F64(down)), pace }], [])
  expect Trial.run(waters, Point(500.0, 300.0 - F64(down)), 4, []).outcome is :lapped(_)
}

// This reaches from `nearest` to 280 south of the eye.
fn southern_gate(nearest: F64) -> Line {
  Line { start: Point(500.0, 300.0 + nearest), end: Point(500.0, 580.0) }
}

test "a site is silent only if not one of its seven ducks rings" {
  // The slots are 135 to 165 from the eye.
  (waters, site) = (Waters([swirl], []), Point(500.0, 150.0))
  expect Trial.run(waters, site, 30, [southern_gate(163.0)]) == Trial.run(waters, site, 30, [])
  expect Trial.run(waters, site, 30, [southern_gate(167.0)]).outcome == :silent
}

test "a site that rings nothing is still marked as beached or becalmed" {
  waters = Waters([swirl], [Island { center: Point(500.0, 480.0), radius: 20 }])
  gates = [southern_gate(250.0)]
  expect Trial.run(waters, Point(500.0, 150.0), 30, gates).outcome == :beached
  expect Trial.run(waters, Point(100.0, 300.0), 30, gates).outcome == :becalmed
}
