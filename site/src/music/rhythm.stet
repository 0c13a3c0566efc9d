// The row of boxes, and the playhead that steps along it.
pub const box_count = 16

// A box is half a beat, so it lasts this many milliseconds divided by the tempo.
const half_minute = 30_000

// A box that's true holds a duck.
pub type Rhythm = List<Bool> where it.size == box_count

// In beats a minute.
pub const slowest_tempo = 60
pub const fastest_tempo = 200

pub type Tempo = Int where slowest_tempo <= it <= fastest_tempo

pub fn box_ms(tempo: Tempo) -> F64 { F64(half_minute) / F64(tempo) }

// Reads a pattern such as "x..x", in which each x is a duck.
pub fn rhythm_of(pattern: Str) -> Rhythm {
  List.filled_by(box_count, i => pattern.bytes.get(i) == 'x')
}

// `wait` is what's left of the present box, in milliseconds times the tempo. What a step overshoots
// is taken from the next box, so the beat never drifts.
pub type Playhead { boxes_begun: Int = 0, wait: Int = 0 }

pub type Beat = waiting | begins(box: Int) | finished

pub fn Playhead.new() -> Playhead { Playhead {} }

pub fn Playhead.box(self) -> Int { max(@boxes_begun - 1, 0) }

pub fn Playhead.step(edit self, ms: Int, tempo: Tempo, repeats: Bool) -> Beat {
  is_due = @wait <= 0
  @wait -= ms * tempo
  if not is_due { return :waiting }
  if @boxes_begun == box_count and not repeats { return :finished }
  @boxes_begun = @boxes_begun % box_count + 1
  @wait += half_minute
  :begins(@box())
}
