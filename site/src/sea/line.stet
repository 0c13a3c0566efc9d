// When a move crosses a line. The whole move is tested, and not just where it ends, so no duck is
// fast enough to jump a gate.
import json { Json }
import ./point { Point }

part lemmas/line

pub data Line is Json { start: Point, end: Point }

pub fn Line.length(self) -> F64 { @start.distance_to(@end) }

// The point that is `share` of the way from the start to the end.
pub fn Line.along(self, share: F64) -> Point {
  @start.moved((@end.place() - @start.place()) * share)
}

// How far a point is to the right of the line, times the line's length.
pub fn Line.offset_of(self, point: Point) -> Int {
  (@end.x - @start.x) * (point.y - @start.y) - (@end.y - @start.y) * (point.x - @start.x)
}

// A point that's exactly on the line counts as left of it. With only two sides, a duck that pauses
// on a gate can't ring it both on arriving and on going through.
pub fn Line.has_on_right(self, point: Point) -> Bool { @offset_of(point) > 0 }

pub fn Line.is_crossed_by(self, move: Line) -> Bool {
  claim result == (changes_side(self, move) and meets_between_ends(self, move))

  if @has_on_right(move.start) == @has_on_right(move.end) { return false }
  (first, second) = (move.offset_of(@start), move.offset_of(@end))
  proof straddling_is_meeting(self, move)
  min(first, second) <= 0 <= max(first, second)
}

spec fn changes_side(line: Line, move: Line) -> Bool {
  line.has_on_right(move.start) != line.has_on_right(move.end)
}

// How far a point is along the line, times the line's length.
spec fn progress(line: Line, point: Point) -> Int {
  (line.end.x - line.start.x) * (point.x - line.start.x)
    + (line.end.y - line.start.y) * (point.y - line.start.y)
}

// Finds where the move meets the line, as a mean of its two ends in which the nearer weighs more.
spec fn meets_between_ends(line: Line, move: Line) -> Bool {
  (before, after) = (line.offset_of(move.start).abs(), line.offset_of(move.end).abs())
  meeting = after * progress(line, move.start) + before * progress(line, move.end)
  0 <= meeting <= (before + after) * progress(line, line.end)
}

spec fn crossings(line: Line, start: Point, end: Point) -> Int {
  if line.is_crossed_by(Line { start, end }) { 1 } else { 0 }
}

// Whether `stop` comes after `part` of the `whole` distance from `start` to `end`.
spec fn is_on_the_way(start: Point, stop: Point, end: Point, part: Int, whole: Int) -> Bool {
  0 < part < whole
    and (stop.x - start.x) * whole == (end.x - start.x) * part
    and (stop.y - start.y) * whole == (end.y - start.y) * part
}

// A fast duck goes from `start` to `end` in one move, and a slow one stops on the way. They cross
// any line the same number of times.
pub proof fn speed_makes_no_difference(
  line: Line,
  start: Point,
  stop: Point,
  end: Point,
  part: Int,
  whole: Int,
) {
  require is_on_the_way(start, stop, end, part, whole)
  claim crossings(line, start, stop) + crossings(line, stop, end) == crossings(line, start, end)

  // The stop's offset lies between those of the two ends.
  (before, after) = (line.offset_of(start), line.offset_of(end))
  prove line.offset_of(stop) * whole == before * (whole - part) + after * part

  // Both halves of the move have each end of the line on the same side as the whole move does.
  sides_are_kept(start, stop, end, part, whole, line.start)
  sides_are_kept(start, stop, end, part, whole, line.end)
}

// The claims above share `offset_of` with the code, so this one is in plain coordinates. A duck
// that keeps level with a north-south gate can't get past it unheard, nor ring it from a distance.
pub proof fn no_duck_jumps_a_gate(gate: Line, move: Line) {
  require gate.start.x == gate.end.x
  require gate.start.y < move.start.y < gate.end.y, gate.start.y < move.end.y < gate.end.y

  spec west = min(move.start.x, move.end.x)
  spec east = max(move.start.x, move.end.x)
  claim if west < gate.start.x < east { gate.is_crossed_by(move) }
  claim if east < gate.start.x or gate.start.x < west { not gate.is_crossed_by(move) }
}
