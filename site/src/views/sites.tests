import test_tabs { BoundingBox, BrowserTab, css, wait }
import ../helpers { open_ready_made }
import ../sea/chart { Chart }
import ../sea/presets { Preset }

with test_tabs

test "in Sea Harp, site A doesn't cover B's lap time, and the scale has a label" {
  tab = open_ready_made("Sea Harp")
  wait(1s)
  a_letter = tab.bounding_boxes(css(".site rect"))[0]
  expect not a_letter.overlaps(tab.bounding_box(css(".site .lap", text: "6.6 s")))
  expect tab.has_text(css("label:has(select)"), "Scale")
}

// A slanting rope's own box is far too large, so each is cut into specks.
fn rope_specks(chart: Chart, sea: BoundingBox) -> List<BoundingBox> {
  chart.gates.flat_map(gate => List.filled_by(101, i => {
    place = gate.line.along(F64(i) / 100.0).place() * (sea.width / 1000.0)
    BoundingBox { x: sea.x + place.x - 0.5, y: sea.y + place.y - 0.5, width: 1.0, height: 1.0 }
  }))
}

fn expect_clear_labels(tab: BrowserTab, chart: Chart, count: Int, has_times: Bool) {
  pieces = tab.bounding_boxes(css(".buoy, .current, .hull, .halo"))
    + rope_specks(chart, tab.bounding_box(css("#sea")))
  labels = List.filled_by(
    count,
    i => tab.bounding_boxes(css("g.site:nth-of-type({i + 1}) :is(rect, text)")),
  )
  for i, parts in labels {
    others = pieces + labels[..i].flatten()
    expect parts.size >= 2 and (has_times or parts.size == 2)
    for part in parts { expect others.filter(other => other.overlaps(part)) == [] }
  }
}

test "nothing lies over a site's label in any ready-made sea, on a laptop or a phone" {
  set_time_limit(3m)
  preset: Preset = each(:north_pacific, :harp, :twins, :castaway, :cross_rhythm)
  tab = open_ready_made(preset.label)

  // The container takes the place of one label, and may crowd the others.
  for count in [7, 6] {
    for width in [1280, 390] {
      tab.resize(width, 800)
      wait(500ms)
      expect_clear_labels(tab, preset.chart(), count, width > 390)
    }

    tab.click("Move the container to B")
  }
}
