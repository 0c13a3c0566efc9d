// Ready-made seas to start from.
import ../music/rhythm { row_of }
import ../music/tuning { Note, Voice }
import ./chart { Chart, Gate }
import ./container { Container }
import ./current { Current, Legs, oval }
import ./land { Island }
import ./line { Line }
import ./point { Point }

pub table Preset | label: Str           | blurb: Str {
  north_pacific  | "North Pacific"      | "Five chimes round one great gyre"
  harp           | "Sea Harp"           | "Every duck strums a scale"
  twins          | "The Twins"          | "Some ducks take the short way round"
  castaway       | "Castaway Stream"    | "Not every duck gets past the island"
  cross_rhythm   | "Three Against Four" | "A bass, a tune and a descant"
  open_water     | "Open Water"         | "An empty sea to paint your own"
}

pub fn Preset.chart(self) -> Chart {
  match self {
    :north_pacific => north_pacific()
    :harp => harp()
    :twins => twins()
    :castaway => castaway()
    :cross_rhythm => cross_rhythm()
    :open_water => Chart {}
  }
}

fn north_pacific() -> Chart {
  gyre = oval(Point(392.0, 300.0), 310.0, 222.0)
  eddy = Current { ..oval(Point(862.0, 178.0), 82.0, 100.0), pace: 3, is_reversed: true }
  Chart {
    currents: [gyre, eddy],
    gates: [
      gate_at(gyre, 12.0, 5, :bell),
      gate_at(gyre, 2.2, 3, :wood),
      gate_at(gyre, 4.1, 7, :glass),
      gate_at(gyre, 6.4, 0, :gong),
      gate_at(gyre, 8.2, 4, :bell),
    ],
    islands: [Island { center: Point(858.0, 462.0), radius: 62 }],
    containers: [Container { at: Point(262.0, 232.0) }],
  }
}

fn harp() -> Chart {
  gyre = Current { ..oval(Point(500.0, 300.0), 385.0, 222.0), pace: 7 }
  strings = List.filled_by(9, i => gate_at(gyre, 10.5 + 0.375 * F64(i), i + 2, :glass))
  Chart {
    currents: [gyre],
    gates: strings + [gate_at(gyre, 5.0, 0, :gong), gate_at(gyre, 7.0, 3, :gong)],
    containers: [Container { at: Point(205.0, 285.0), crack: 12, row: row_of("x.....x...x.....") }],
    scale: :hirajoshi,
  }
}

// The crack straddles the lane that parts the west swirl's water from the water round both.
fn twins() -> Chart {
  west = oval(Point(305.0, 300.0), 190.0, 210.0)
  east = oval(Point(695.0, 300.0), 190.0, 210.0)
  Chart {
    currents: [west, east],
    gates: [
      gate_at(west, 12.0, 5, :wood),
      gate_at(west, 6.0, 3, :wood),
      gate_at(west, 8.5, 0, :gong),
      gate_at(east, 12.0, 9, :bell),
      gate_at(east, 2.0, 8, :bell),
      gate_at(east, 4.0, 7, :bell),
      gate_at(east, 6.0, 6, :bell),
    ],
    containers: [Container { at: Point(190.0, 230.0), crack: 14, row: row_of("x.xx.x..x.x.x...") }],
    scale: :minor,
  }
}

fn castaway() -> Chart {
  legs: Legs = List.filled_by(22, i => (-26.0 * (F64(i) * 0.3).cos()).to_int_clamped(-180, 180))
  Chart {
    currents: [Current { anchor: Point(185.0, 300.0), shape: :stream(legs), pace: 10 }],
    gates: [
      gate_between(Point(330.0, 305.0), Point(330.0, 85.0), 3, :bell),
      gate_between(Point(445.0, 335.0), Point(485.0, 105.0), 5, :wood),
      gate_between(Point(565.0, 385.0), Point(605.0, 150.0), 6, :bell),
      gate_between(Point(700.0, 405.0), Point(700.0, 180.0), 9, :glass),
    ],
    islands: [
      Island { center: Point(872.0, 235.0), radius: 48 },
      Island { center: Point(130.0, 505.0), radius: 34 },
    ],
    containers: [Container { at: Point(255.0, 250.0), crack: 16 }],
    scale: :suspended,
  }
}

// The bass and the tune share the west swirl, in lanes that pass different chimes.
fn cross_rhythm() -> Chart {
  west = Current { ..oval(Point(330.0, 300.0), 230.0, 215.0), pace: 4 }
  east = Current { ..oval(Point(790.0, 300.0), 130.0, 190.0), pace: 4, is_reversed: true }
  tune = Container { at: Point(165.0, 180.0), row: row_of("x.x..x..x.x..x..") }
  bass = Container { color: :pink, at: Point(345.0, 200.0), row: row_of("x...x..."), pitch: :low }
  descant = Container {
    color: :green,
    at: Point(870.0, 200.0),
    row: row_of("x..x..x..x.."),
    pitch: :high,
  }

  Chart {
    currents: [west, east],
    gates: [
      gate_between(Point(330.0, 135.0), Point(330.0, 50.0), 7, :bell),
      gate_between(Point(475.0, 385.0), Point(550.0, 430.0), 5, :bell),
      gate_between(Point(185.0, 385.0), Point(110.0, 430.0), 4, :bell),
      gate_between(Point(365.0, 265.0), Point(430.0, 200.0), 0, :gong),
      gate_between(Point(330.0, 350.0), Point(330.0, 440.0), 3, :wood),
      gate_at(east, 12.0, 6, :wood),
      gate_at(east, 6.0, 3, :glass),
    ],
    containers: [tune, bass, descant],
  }
}

fn gate_between(start: Point, end: Point, note: Note, voice: Voice) -> Gate {
  Gate { line: Line { start, end }, note, voice }
}

// A gate across a swirl's lanes, at an hour of the clock face.
fn gate_at(swirl: Current, hour: F64, note: Note, voice: Voice) -> Gate {
  outline = swirl.outline()
  turn = (hour + 9.0).floor_mod(12.0) / 12.0
  rim = outline[(turn * F64(outline.size - 1)).round().to_int_clamped()]
  radius = Line { start: swirl.anchor, end: Point.nearest(rim) }
  gate_between(radius.along(0.36), radius.along(1.1), note, voice)
}
