// The row of boxes, and the playhead that steps along it.
import json { Json }

pub const box_count = 16

// A box is half a beat, so it lasts this many milliseconds divided by the tempo.
const half_minute = 30_000

// A box that's true holds a duck.
pub type Rhythm = List<Bool> where it.size == box_count

// In beats a minute.
pub const slowest_tempo = 60
pub const fastest_tempo = 200

pub type Tempo = Int where slowest_tempo <= it <= fastest_tempo

pub fn box_ms(tempo: Tempo) -> F64 { F64(half_minute) / F64(tempo) }

// Reads a pattern such as "x..x", in which each x is a duck.
pub fn rhythm_of(pattern: Str) -> Rhythm {
  List.filled_by(box_count, i => pattern.bytes.get(i) == 'x')
}

pub type Length = Int where 1 <= it <= box_count

// The boxes beyond its length are remembered, but not played.
pub data Row is Json { boxes: Rhythm, length: Length = box_count }

// The row is as long as its pattern.
pub fn row_of(pattern: Str) -> Row { Row { boxes: rhythm_of(pattern), length: pattern.size } }

pub fn Row.has_duck(self) -> Bool {
  claim result == any box in 0..@length { @boxes[box] }

  @boxes[..@length].has(true)
}

// `wait` is what's left of the present box, in milliseconds times the tempo. What a step overshoots
// is taken from the next box, so the beat never drifts.
pub type Playhead { boxes_begun: Int = 0, wait: Int = 0 }
  claim 0 <= @boxes_begun <= box_count
  // It's never a whole box behind, so no two boxes fall in one step.
  claim @wait > -half_minute

// Even at the fastest tempo, a step is no longer than a box.
pub type StepMs = Int where 0 < it <= half_minute / fastest_tempo

pub type Beat = waiting | begins(box: Int) | finished

pub fn Playhead.new() -> Playhead { Playhead {} }

pub fn Playhead.has_begun(self) -> Bool { @boxes_begun > 0 }

pub fn Playhead.box(self) -> Int { max(@boxes_begun - 1, 0) }

pub fn Playhead.step(edit self, ms: StepMs, length: Length, tempo: Tempo, repeats: Bool) -> Beat {
  is_due = @wait <= 0

  // The row may have been shortened behind the playhead.
  is_at_end = @boxes_begun >= length
  if is_due and is_at_end and not repeats { return :finished }
  @wait -= ms * tempo
  if not is_due { return :waiting }
  @boxes_begun = if is_at_end { 1 } else { @boxes_begun + 1 }
  @wait += half_minute
  :begins(@box())
}

// How many of the boxes still to come hold a duck, and have their beat no more than `ms` from now.
pub spec fn Playhead.ducks_within(self, ms: Int, row: Row, tempo: Tempo, repeats: Bool) -> Int {
  beats = if ms * tempo < @wait { 0 } else { (ms * tempo - @wait) / half_minute + 1 }
  full_boxes(row, @boxes_begun, if repeats { beats } else { min(beats, row.length - @boxes_begun) })
}

// Counts along the row from `first`, going back to the start after the last box of its length.
spec fn full_boxes(row: Row, first: Int, boxes: Int) -> Int {
  if boxes <= 0 { return 0 }
  box = if 0 <= first < row.length { first } else { 0 }
  Int(row.boxes[box]) + full_boxes(row, box + 1, boxes - 1)
}

// A spill that doesn't repeat is over in eight seconds, and has one duck for each full box within
// the row's length.
pub proof fn a_phrase_is_spilled_whole(ms: Int, row: Row, tempo: Tempo) {
  require ms >= 8000
  claim Playhead().ducks_within(ms, row, tempo, false)
    == row.boxes[..row.length].count(has_duck => has_duck)

  the_row_is_counted(row, 0, row.length)
}

// With Repeat, each pass has one duck for each of those boxes. `ms` is in box `box` of a pass, and
// that many `passes` came before it.
pub proof fn every_pass_is_spilled_whole(
  ms: Size,
  passes: Size,
  box: Size,
  row: Row,
  tempo: Tempo,
) {
  require box < row.length, ms * tempo / half_minute == passes * row.length + box
  claim Playhead().ducks_within(ms, row, tempo, true)
    == passes * row.boxes[..row.length].count(has_duck => has_duck)
      + row.boxes[..box + 1].count(has_duck => has_duck)

  the_passes_are_counted(row, passes, box + 1)
}

proof fn the_passes_are_counted(row: Row, passes: Size, boxes: Size) {
  require boxes <= row.length
  claim full_boxes(row, 0, passes * row.length + boxes)
    == passes * row.boxes[..row.length].count(has_duck => has_duck)
      + row.boxes[..boxes].count(has_duck => has_duck)

  if passes == 0 {
    the_row_is_counted(row, 0, boxes)
  } else {
    the_row_comes_round(row, 0, (passes - 1) * row.length + boxes)
    the_passes_are_counted(row, passes - 1, boxes)
  }
}

proof fn the_row_is_counted(row: Row, first: Size, end: Size) {
  require first <= end <= row.length
  decreases end - first
  claim full_boxes(row, first, end - first) == row.boxes[first..end].count(has_duck => has_duck)

  if first < end { the_row_is_counted(row, first + 1, end) }
}

proof fn the_row_comes_round(row: Row, first: Size, more: Int) {
  require first <= row.length, more >= 0
  decreases row.length - first
  claim full_boxes(row, first, row.length - first + more)
    == row.boxes[first..row.length].count(has_duck => has_duck) + full_boxes(row, 0, more)

  if first < row.length { the_row_comes_round(row, first + 1, more) }
}
