// Turns places and notes into the text that SVG wants.
import viewport
import ../music/tuning { Note }
import ../sea/flow { Flow }
import ../sea/point { Point }
import ../sea/vector { Vector }

// Notes an octave apart share a hue. There's no yellow, which is kept for the first ducks.
const note_hues = [8, 322, 262, 192, 140]

pub live is_phone = viewport.width < 640

// On a small screen, the ducks, buoys and labels are drawn larger so that they can be seen and
// held.
pub live token_scale = if @is_phone { 1.75 } else { 1.0 }

pub fn hue_of(note: Note) -> Int { note_hues[note % note_hues.size] }

pub fn coordinates(place: Vector) -> Text { "{place.x.round_to(1)} {place.y.round_to(1)}" }

pub fn path_through(places: [Vector]) -> Text {
  if places.is_empty() { "" } else { "M" + places.map(coordinates).join("L") }
}

pub fn placed_at(point: Point) -> Text { "translate({coordinates(point.place())})" }

pub fn facing_downstream(point: Point, flow: Flow) -> Text {
  heading = flow.velocity_at(point.place()).direction()
  "{placed_at(point)} rotate({heading.angle().to_degrees().round()})"
}

expect path_through([Vector { x: 1.26, y: 2.0 }, Vector { x: 3.0, y: 4.0 }]) == "M1.3 2L3 4"
