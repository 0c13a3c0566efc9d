import test_tabs { BoundingBox, BrowserTab, css, wait }
import ../helpers { open_ready_made }

with test_tabs

test "in Sea Harp, site A doesn't cover B's lap time, and the scale has a label" {
  tab = open_ready_made("Sea Harp")
  wait(1s)
  a_letter = tab.bounding_boxes(css(".site rect"))[0]
  expect not a_letter.overlaps(tab.bounding_box(css(".site .lap", text: "6.6 s")))
  expect tab.has_text(css("label:has(select)"), "Scale")
}
