// The currents that can be painted on the sea.
//
// As in a real gyre, a current is a gentle hill or hollow in the sea's surface, and the water runs
// along its contours, fastest where they're steepest. Heights add up, so currents can overlap in
// any way, and every lane is still a closed loop unless it meets land.
import json { Json }
import math { pi, tau }
import ./point { Point }
import ./spline { Spline }
import ./vector { Vector }

pub const spoke_count = 16
pub const shortest_spoke = 30
pub const longest_spoke = 700
pub const slowest_pace = 1
pub const fastest_pace = 10
pub const max_legs = 60
pub const leg_length = 30.0

// A swirl dies away at this multiple of its painted outline.
const swirl_reach = 1.5
const stream_width = 60.0

// Each notch of pace adds this many units a second.
const speed_per_pace = 36.0

pub type Pace = Int where slowest_pace <= it <= fastest_pace
pub type Spoke = Int where shortest_spoke <= it <= longest_spoke

// In degrees, clockwise from the east.
pub type Bearing = Int where -180 <= it <= 180

// The distances from a swirl's eye to its outline, at even angles.
pub type Spokes = List<Spoke> where it.size == spoke_count

// The bearing of each leg of a stream. All the legs are the same length.
pub type Legs = List<Bearing> where it.size <= max_legs

pub type Shape = swirl(spokes: Spokes) | stream(legs: Legs)
pub Shape is Json

// `anchor` is a swirl's eye, or a stream's source. A swirl turns clockwise unless it's reversed.
pub data Current is Json { anchor: Point, shape: Shape, pace: Pace = 5, is_reversed: Bool = false }

// How far the current raises the sea at each of these places.
pub fn Current.heights_at(self, places: [Vector]) -> List<F64> {
  speed = F64(@pace) * speed_per_pace * (if @is_reversed { -1.0 } else { 1.0 })
  match @shape {
    :swirl(spokes) => {
      (eye, radius) = (@anchor.place(), mean_radius(spokes))
      places.map(place => speed * radius * swirl_height(spokes, place - eye))
    }
    :stream(_) => {
      course = @outline()
      places.map(place => speed * stream_height(course, place))
    }
  }
}

// The painted line, in the direction that the water runs unless it's reversed.
pub fn Current.outline(self) -> List<Vector> {
  match @shape {
    :swirl(spokes) => List.filled_by(65, i => {
      angle = tau * F64(i) / 64.0
      @anchor.place() + Vector.at_angle(angle) * radius_at(spokes, angle)
    })
    :stream(legs) => {
      var here = @anchor.place()
      var course: List<Vector> = [here]
      for bearing in legs {
        here += Vector.at_angle(F64(bearing).to_radians()) * leg_length
        course.push(here)
      }

      course
    }
  }
}

fn mean_radius(spokes: Spokes) -> F64 {
  (F64(spokes.sum(spoke => spoke * spoke)) / F64(spoke_count)).sqrt()
}

fn radius_at(spokes: [Spoke], angle: F64) -> F64 {
  turn = angle / tau * F64(spoke_count)
  first = turn.floor().to_int_clamped(-spoke_count, spoke_count) + 2 * spoke_count - 1
  Spline {
    a: F64(spokes[first % spoke_count]),
    b: F64(spokes[(first + 1) % spoke_count]),
    c: F64(spokes[(first + 2) % spoke_count]),
    d: F64(spokes[(first + 3) % spoke_count]),
  }.value(turn - turn.floor())
}

// A swirl's lanes are all scaled copies of its outline. Where a lane holds the share `s` of the
// swirl's area, the water turns at a rate of (1 - s)^12 / 2 + (1 - s^4)^2, and this height is the
// integral of that. The rate only ever falls, so inner lanes circle sooner. It falls most gently a
// little inside the outline, which gives the trial ducks a steady lane to find.
fn swirl_height(spokes: [Spoke], from_eye: Vector) -> F64 {
  share = (from_eye.length() / (swirl_reach * radius_at(spokes, from_eye.angle()))).powi(2)
  if share >= 1.0 { return 0.0 }
  core = (1.0 - share).powi(13) / 26.0
  body = (1.0 - share) - 0.4 * (1.0 - share.powi(5)) + (1.0 - share.powi(9)) / 9.0
  (core + body) * swirl_reach * swirl_reach / 2.0
}

// Each leg of a stream raises the sea on its right and lowers it on its left. So the water runs
// along the stream, and eddies back on both sides.
fn stream_height(course: [Vector], place: Vector) -> F64 {
  var height = 0.0
  for i in 1..course.size {
    away = (place - (course[i - 1] + course[i]) / 2.0) / stream_width
    if away.dot(away) > 30.0 { continue }
    height += (course[i] - course[i - 1]).cross(away) * (-away.dot(away) / 2.0).exp()
  }

  height / (2.0 * pi).sqrt()
}

// A swirl whose outline is an ellipse with these two radii.
pub fn oval(eye: Point, across: F64, down: F64) -> Current {
  spokes = List.filled_by(spoke_count, i => {
    way = Vector.at_angle(tau * F64(i) / F64(spoke_count))
    spoke_of(1.0 / (way.x / across).hypot(way.y / down))
  })

  Current { anchor: eye, shape: :swirl(spokes) }
}

pub fn spoke_of(length: F64) -> Spoke {
  length.round().to_int_clamped(shortest_spoke, longest_spoke)
}
