import math { tau }
import ./current { Current, Pace, oval }
import ./land { Island }

const eye = Point(500.0, 300.0)
const top = Point(500.0, 200.0)
const swirl = oval(eye, 150.0, 150.0)
const island = Island { center: Point(600.0, 300.0), radius: 25 }

fn tally(ducks: Flotilla) -> List<Int> {
  [ducks.total_released, ducks.afloat.size, ducks.beached.size, ducks.total_collected]
}

fn drift_for(edit ducks: Flotilla, ticks: Int, waters: Waters, gates: [Line]) -> List<Ring> {
  var rings = List<Ring>()
  for _ in 0..ticks { rings.append(ducks.drift(waters, gates)) }
  rings
}

test "a gate rings once for each time round, at every pace" {
  pace: Pace = each(1..=10)
  waters = Waters([Current { ..swirl, pace }], [])
  gate = Line { start: Point(500.0, 350.0), end: Point(500.0, 450.0) }
  var ducks = Flotilla(), rings = 0, turns = 0.0
  _ = ducks.release(:yellow, top)
  for _ in 0..6000 {
    before = ducks.afloat[0].at.place() - eye.place()
    rings += ducks.drift(waters, [gate]).size
    after = ducks.afloat[0].at.place() - eye.place()
    turns += before.cross(after).atan2(before.dot(after)) / tau
  }

  // The gate is half a turn from where the duck began.
  expect rings >= 1 and F64(rings) == (turns + 0.5).floor()
}

test "two ducks that cross two gates in one tick make four rings" {
  gate = Line { start: Point(500.2, 150.0), end: Point(500.2, 250.0) }
  var ducks = Flotilla()
  for _ in 0..2 { _ = ducks.release(:yellow, top) }
  rings = ducks.drift(Waters([swirl], []), [gate, gate])
  expect rings.map(ring => (ring.duck, ring.gate)) == [(0, 0), (0, 1), (1, 0), (1, 1)]
}

test "a duck that meets an island stays there, while one in another lane sails on" {
  waters = Waters([swirl], [island])
  var ducks = Flotilla()
  for start in [top, Point(500.0, 260.0)] { _ = ducks.release(:yellow, start) }
  _ = drift_for(edit ducks, 1000, waters, [])
  expect tally(ducks) == [2, 1, 1, 0]
  castaway = copy ducks.beached[0]
  _ = drift_for(edit ducks, 100, waters, [])
  expect ducks.beached == [castaway] and castaway.number == 0 and island.covers(castaway.at)
}

test "a net takes only the ducks that are under it, even from a beach" {
  var ducks = Flotilla()
  for x in [600.0, 560.0, 549.0] { _ = ducks.release(:yellow, Point(x, 300.0)) }
  _ = ducks.drift(Waters([], [island]), [])
  expect tally(ducks) == [3, 2, 1, 0]
  ducks.collect_near(Point(580.0, 300.0), 30)
  expect tally(ducks) == [3, 1, 0, 2] and ducks.afloat[0].number == 2
  ducks.collect_all()
  expect tally(ducks) == [3, 0, 0, 3]
}

test "a net is round, and takes a duck on its rim but not one just beyond" {
  var ducks = Flotilla()
  for (x, y) in [(530.0, 340.0), (530.0, 340.001), (450.0, 300.0), (449.999, 300.0)] {
    _ = ducks.release(:yellow, Point(x, y))
  }

  ducks.collect_near(eye, 50)
  expect ducks.afloat.map(duck => duck.number) == [1, 3]
}

test "a full sea makes room by collecting a beached duck, or else the oldest" {
  var ducks = Flotilla()
  for i in 0..84 {
    _ = ducks.release(:yellow, if i == 40 { island.center } else { top })
  }

  _ = ducks.drift(Waters([], [island]), [])
  _ = ducks.release(:yellow, top)
  expect tally(ducks) == [85, 84, 0, 1] and ducks.afloat[0].number == 0
  _ = ducks.release(:yellow, top)
  expect tally(ducks) == [86, 84, 0, 2] and ducks.afloat[0].number == 1
}
