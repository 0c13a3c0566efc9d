// Reads a stroke of the pointer as a current. A loop makes a swirl, and anything else a stream.
import math { tau }
import ./current { Bearing, Current, leg_length, max_legs, spoke_count, spoke_of }
import ./point { Point }
import ./vector { Vector }

// Anything shorter than this many legs is taken for a slip of the hand.
const fewest_legs = 3

// A loop needn't be closed, so long as it goes this far round its own middle.
const least_turn = 0.75 * tau

pub fn current_from(stroke: [Vector]) -> Current? {
  course = evenly_spaced(stroke, leg_length)
  if course.size <= fewest_legs { return none }
  trail = evenly_spaced(stroke, 4.0)
  middle = middle_of(trail)
  turn = turn_around(middle, trail)
  if turn.abs() < least_turn { return stream_along(course) }
  Current { ..swirl_within(trail, middle), is_reversed: turn < 0.0 }
}

// Walks along a stroke in equal steps, so that it doesn't matter how fast the pointer moved.
fn evenly_spaced(stroke: [Vector], step: F64) -> List<Vector> {
  var here = stroke.first() else return []
  var places: List<Vector> = [here]
  for target in stroke {
    while (target - here).length() >= step {
      here += (target - here).direction() * step
      places.push(here)
    }
  }

  places
}

fn middle_of(trail: [Vector]) -> Vector {
  var sum = Vector {}
  for place in trail { sum += place }
  sum / F64(trail.size)
}

// The angle through which a trail goes clockwise round a place.
fn turn_around(middle: Vector, trail: [Vector]) -> F64 {
  var turn = 0.0
  for i in 1..trail.size {
    (before, after) = (trail[i - 1] - middle, trail[i] - middle)

    // A straight stroke passes through its own middle, where it has no angle.
    if before.dot(after) > 0.0 { turn += before.cross(after).atan2(before.dot(after)) }
  }

  turn
}

fn stream_along(course: [Vector]) -> Current {
  legs: List<Bearing> = List.filled_by(
    min(course.size - 1, max_legs),
    i => (course[i + 1] - course[i]).angle().to_degrees().round().to_int_clamped(-180, 180),
  )
  Current { anchor: Point.nearest(course[0]), shape: :stream(legs) }
}

fn swirl_within(trail: [Vector], eye: Vector) -> Current {
  offsets = trail.map(place => place - eye)
  reaches = List.filled_by(spoke_count, i => reach_toward(offsets, tau * F64(i) / F64(spoke_count)))

  // Each spoke leans toward its neighbors, which irons out the shake of a hand.
  spokes = List.filled_by(spoke_count, i => {
    neighbors = reaches[(i + spoke_count - 1) % spoke_count] + reaches[(i + 1) % spoke_count]
    spoke_of(0.6 * reaches[i] + 0.2 * neighbors)
  })

  Current { anchor: Point.nearest(eye), shape: :swirl(spokes) }
}

// How far out a trail goes in one direction. For a spiral that's its outermost turn, and in the gap
// of an open loop it's the nearest end.
fn reach_toward(offsets: [Vector], angle: F64) -> F64 {
  way = Vector.at_angle(angle)
  var closest = -1.0, reach = 0.0
  for offset in offsets { closest = max(closest, offset.direction().dot(way)) }
  for offset in offsets {
    if offset.direction().dot(way) > closest - 0.002 { reach = max(reach, offset.length()) }
  }

  reach
}
