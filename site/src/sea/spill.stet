// How far one container has got with its row. It knows nothing of the other containers.
import ../music/rhythm { Playhead, Row, Tempo }
import ./waters { slot_count, tick_ms }

// Each duck leaves this many slots along from the one before. If they went in order, the phrase
// would only stretch, and never scramble.
const slot_stride = 3

pub type Slot = Int where 0 <= it < slot_count

pub data Spill {
  // This is none unless the container is spilling.
  playhead: Playhead? = none,
  // Where the next duck leaves the crack.
  slot: Slot = 0,
}

// What a container does in one tick. A duck that it releases as it completes a pass is in the next.
pub data Turn { next: Spill, completes_pass: Bool = false, releases: Bool = false }

pub fn Spill.turn(self, row: Row, tempo: Tempo, repeats: Bool) -> Turn {
  claim Int(result.releases) == @ducks_due(1, row, tempo, repeats)

  // None of the boxes that are still to come is lost, repeated or shifted.
  claim every more: Ticks {
    due = @ducks_due(1 + more.count, row, tempo, repeats)
    later = result.next.ducks_due(more.count, row, tempo, repeats)
    if more.count >= 0 { Int(result.releases) + later == due }
  }

  var playhead = @playhead else return Turn { next: self }
  was_under_way = playhead.has_begun()
  match playhead.step(tick_ms, row.length, tempo, repeats) {
    :waiting => Turn { next: Spill { playhead, slot: @slot } }
    :finished => Turn { next: Spill { slot: @slot }, completes_pass: true }
    :begins(box) => {
      releases = row.boxes[box]
      slot = if releases { (@slot + slot_stride) % slot_count } else { @slot }
      Turn { next: Spill { playhead, slot }, completes_pass: was_under_way and box == 0, releases }
    }
  }
}

// Unlike an Int, this has no limit.
pub spec data Ticks { count: Int }

// How many ducks the row calls for in the next few ticks.
pub spec fn Spill.ducks_due(self, ticks: Int, row: Row, tempo: Tempo, repeats: Bool) -> Int {
  playhead = @playhead else return 0
  if ticks <= 0 { return 0 }
  playhead.ducks_within((ticks - 1) * tick_ms, row, tempo, repeats)
}
