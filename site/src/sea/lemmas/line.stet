part of line

// The move meets the line between its ends just when those ends straddle the move.
proof fn straddling_is_meeting(line: Line, move: Line) {
  require changes_side(line, move)

  spec first = move.offset_of(line.start)
  spec second = move.offset_of(line.end)
  claim meets_between_ends(line, move) == (min(first, second) <= 0 <= max(first, second))

  (before, after) = (line.offset_of(move.start), line.offset_of(move.end))
  square = progress(line, line.end)
  prove square > 0

  // The meeting is `share` parts along the line, out of the two offsets' sum.
  share = if after > 0 { first } else { -first }
  meeting = after.abs() * progress(line, move.start) + before.abs() * progress(line, move.end)
  prove meeting == share * square
  scaling_keeps_order(share, before.abs() + after.abs(), square)
}

proof fn scaling_keeps_order(share: Int, whole: Int, scale: Int) {
  require scale > 0
  claim (0 <= share * scale <= whole * scale) == (0 <= share <= whole)
}

proof fn sides_are_kept(
  start: Point,
  stop: Point,
  end: Point,
  part: Int,
  whole: Int,
  point: Point,
) {
  require is_on_the_way(start, stop, end, part, whole)

  spec full = Line { start, end }.offset_of(point)
  spec first = Line { start, end: stop }.offset_of(point)
  spec second = Line { start: stop, end }.offset_of(point)
  claim (first > 0) == (full > 0) and (first < 0) == (full < 0)
  claim (second > 0) == (full > 0) and (second < 0) == (full < 0)

  // Each half's offset is a positive share of the whole move's.
  prove first * whole == full * part
  prove second * whole == full * (whole - part)
}
