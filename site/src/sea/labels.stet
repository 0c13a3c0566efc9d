// Finds room on the sea for each site's label.
import ./chart { Chart }
import ./flow { Flow }
import ./land { widest_beach }
import ./point { sea_height, sea_width }
import ./vector { Vector }

// Half the width of each thing as views/ draws it, with a little to spare.
const label_reach = 20.0
const letter_reach = 12.0
const site_reach = 3.0
const rope_reach = 1.5
const small_buoy_reach = 9.0
const large_buoy_reach = 17.0
const current_reach = 16.0
const container_reach = 39.0

// How far a container's middle is behind its crack, and a label's middle is from its letter.
const container_offset = 28.5
const letter_offset = 9.0

// A label looks for room in rings round its site.
const ring_count = 80
const ring_gap = 4.0
const places_in_ring = 24

// `letter` is measured from the site. The time is on its far side, out of the way of the line
// that joins them.
pub data Label { letter: Vector, is_time_above: Bool }

// All that a square covers as its middle goes from `start` to `end`. `reach` is half its width.
data Patch { start: Vector, end: Vector, reach: F64 }

fn square(middle: Vector, reach: F64) -> Patch { Patch { start: middle, end: middle, reach } }
fn rope(start: Vector, end: Vector) -> Patch { Patch { start, end, reach: rope_reach } }

// They're apart if there's a gap between them across, down, or at right angles to the patch.
fn Patch.meets_square(self, middle: Vector, reach: F64) -> Bool {
  (half, away) = ((@end - @start) / 2.0, middle - (@start + @end) / 2.0)
  both = @reach + reach
  away.x.abs() < half.x.abs() + both
    and away.y.abs() < half.y.abs() + both
    and half.cross(away).abs() <= both * (half.x.abs() + half.y.abs())
}

// Each label goes in the nearest clear place, or stays on its site if there's none. `flow` turns
// the containers, and `scale` is how much labels and pieces are enlarged.
pub fn labels_for(
  sites: [Vector],
  chart: Chart,
  flow: Flow,
  scale: F64,
  has_times: Bool = true,
) -> List<Label> {
  reach = scale * (if has_times { label_reach } else { letter_reach })
  drop = Vector { y: if has_times { letter_offset * scale } else { 0.0 } }
  margin = reach + widest_beach

  // The line from a site to its label may cross the scenery, but would get lost under a token.
  var tokens = tokens_of(chart, flow, scale), scenery = scenery_of(chart), labels = List<Label>()
  for site in sites {
    others = sites.filter(it => it != site).map(it => square(it, site_reach * scale))
    to_go_round = tokens.filter(token => not token.meets_square(site, rope_reach))
    middle = nearest_to(site + drop, place => {
      tether = rope(site, place)
      margin <= place.x <= sea_width - margin
        and margin <= place.y <= sea_height - margin
        and not tokens.any(it => it.meets_square(place, reach))
        and not scenery.any(it => it.meets_square(place, reach))
        and not others.any(it => it.meets_square(place, reach))
        and not to_go_round.any(token => tether.meets_square(token.start, token.reach))
    }) else (site + drop)

    is_time_above = middle.y < site.y
    letter = if is_time_above { middle + drop } else { middle - drop }
    labels.push(Label { letter: letter - site, is_time_above })
    tokens.push(square(middle, reach))
    scenery.push(rope(site, letter))
  }

  labels
}

fn tokens_of(chart: Chart, flow: Flow, scale: F64) -> List<Patch> {
  var tokens = chart.currents.map(it => square(it.anchor.place(), current_reach * scale))
  for container in chart.containers {
    heading = flow.velocity_at(container.at.place()).direction()
    hull = container.at.place() - heading * (container_offset * scale)
    tokens.push(square(hull, container_reach * scale))
  }

  for gate in chart.gates {
    tokens.push(square(gate.line.start.place(), small_buoy_reach * scale))
    tokens.push(square(gate.line.end.place(), large_buoy_reach * scale))
  }

  tokens
}

fn scenery_of(chart: Chart) -> List<Patch> {
  chart.gates.map(gate => rope(gate.line.start.place(), gate.line.end.place()))
    + chart.islands.map(island => square(island.center.place(), F64(island.radius)))
}

fn nearest_to(wanted: Vector, is_clear: fn(Vector) -> Bool) -> Vector? {
  for ring in 0..ring_count {
    for turn in 0..places_in_ring {
      way = Vector.at_angle(F64(360 * turn / places_in_ring).to_radians())
      place = wanted + way * (F64(ring) * ring_gap)
      if is_clear(place) { return place }
    }
  }

  none
}

test "a label stays on its site unless something is in the way" {
  sites = [Vector { x: 200.0, y: 400.0 }, Vector { x: 480.0, y: 150.0 }]
  labels = labels_for(sites, Chart {}, Flow([]), 1.0)
  expect labels[0] == Label { letter: Vector {}, is_time_above: false }

  // With its halo, the container covers 439 to 504 across, and 130 to 170 down.
  expect 40.0 < labels[1].letter.length() < 60.0
}
