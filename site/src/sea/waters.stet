// The currents and the land together. Real ducks and trial ducks both drift by these rules.
import ./current { Current }
import ./flow { Flow }
import ./land { Island, is_past_coast }
import ./line { Line }
import ./point { Point }

// The sea moves in ticks of a fixed length, so it plays the same tune at any frame rate.
pub const tick_ms = 5
const tick_seconds = F64(tick_ms) / 1000.0

// Ducks leave the container from this many slots, side by side across its crack.
pub const slot_count = 7

// In the picture's units.
pub const narrowest_crack = 2
pub const widest_crack = 30

pub type CrackWidth = Int where narrowest_crack <= it <= widest_crack

pub data Waters { flow: Flow, islands: List<Island> }

pub fn Waters.new(currents: [Current], islands: [Island]) -> Waters {
  Waters { flow: Flow(currents), islands }
}

pub fn Waters.is_land(self, point: Point) -> Bool {
  is_past_coast(point) or @islands.any(island => island.covers(point))
}

// The move that the water makes in one tick. It takes the velocity from halfway along, since the
// one at the start would send every lap a little further out.
pub fn Waters.move_from(self, start: Point) -> Line {
  claim result.start == start

  halfway = start.place() + @flow.velocity_at(start.place()) * (tick_seconds / 2.0)
  Line { start, end: start.moved(@flow.velocity_at(halfway) * tick_seconds) }
}

// A line through a point at right angles to the flow, which crosses it from right to left.
pub fn Waters.line_across(self, middle: Point, width: F64) -> Line {
  half = @flow.velocity_at(middle.place()).direction().turned_right() * (width / 2.0)
  Line { start: middle.moved(-half), end: middle.moved(half) }
}

// The crack lies across the flow, so each of its slots opens on a slightly different lane. They run
// from the inside of the bend outward, so the first duck pulls ahead and the phrase stretches.
pub fn Waters.slots(self, container: Point, crack: CrackWidth) -> List<Point> {
  claim result.size == 7

  opening = @line_across(container, F64(crack))
  from_left = List.filled_by(slot_count, i => opening.along(F64(i) / F64(slot_count - 1)))
  if @bends_right_at(container) { from_left.reversed() } else { from_left }
}

fn Waters.bends_right_at(self, point: Point) -> Bool {
  velocity = @flow.velocity_at(point.place())
  velocity.cross(@flow.velocity_at(point.place() + velocity.direction())) > 0.0
}
