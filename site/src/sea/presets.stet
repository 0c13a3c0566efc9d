// Ready-made seas to start from.
import ../music/tuning { Note, Voice }
import ./chart { Chart, Gate }
import ./current { Current, oval }
import ./land { Island }
import ./line { Line }
import ./point { Point }

pub fn north_pacific() -> Chart {
  gyre = oval(Point(392.0, 300.0), 310.0, 222.0)
  eddy = Current { ..oval(Point(862.0, 178.0), 82.0, 100.0), pace: 3, is_reversed: true }
  Chart {
    currents: [gyre, eddy],
    gates: [
      gate_at(gyre, 12.0, 5, :bell),
      gate_at(gyre, 2.2, 3, :wood),
      gate_at(gyre, 4.1, 7, :glass),
      gate_at(gyre, 6.4, 0, :gong),
      gate_at(gyre, 8.2, 4, :bell),
    ],
    islands: [Island { center: Point(858.0, 462.0), radius: 62 }],
    container: Point(262.0, 232.0),
  }
}

// A gate across a swirl's lanes, at an hour of the clock face.
fn gate_at(swirl: Current, hour: F64, note: Note, voice: Voice) -> Gate {
  outline = swirl.outline()
  turn = (hour + 9.0).floor_mod(12.0) / 12.0
  rim = outline[(turn * F64(outline.size - 1)).round().to_int_clamped()]
  radius = Line { start: swirl.anchor, end: Point.nearest(rim) }
  Gate { line: Line { start: radius.along(0.36), end: radius.along(1.1) }, note, voice }
}
