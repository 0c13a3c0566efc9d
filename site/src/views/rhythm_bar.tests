import test_tabs { css, wait }
import ../helpers { duck_count, open_page, pattern, place_of, set_slider }

with test_tabs

test "a spill releases one duck for each filled box, as the playhead reaches it" {
  tab = open_page()
  for box in [2, 3, 15] { tab.click("Box {box}") }
  expect pattern(tab) == "xxxx..x.x.xx...." and duck_count(tab) == [0, 0, 0, 0]
  tab.click("Spill the ducks")
  wait(1150ms)
  expect tab.name_of(css(".box.playing")) == "Box 6" and duck_count(tab) == [4, 4, 0, 0]
  wait(6s)
  expect duck_count(tab) == [8, 8, 0, 0] and tab.count(css(".duck.afloat")) == 8
  expect tab.count(css(".box.playing")) == 0
}

test "Repeat spills again and again, and turning it off finishes the phrase" {
  set_time_limit(2m)
  tab = open_page()
  tab.click("Repeat")
  tab.click("Spill the ducks")
  wait(7s)
  tab.click("Repeat")
  wait(7s)
  expect duck_count(tab) == [21, 21, 0, 0]
}

test "Pause holds the spill where it is, and so does a hidden tab" {
  set_time_limit(2m)
  tab = open_page()
  is_hidden = each(false, true)
  tab.click("Spill the ducks")
  wait(850ms)
  if is_hidden { tab.hide() } else { tab.click("Pause") }
  wait(1m)
  if is_hidden { tab.show() } else { tab.click("Resume") }
  wait(100ms)
  expect duck_count(tab) == [2, 2, 0, 0]
  wait(3s)
  expect duck_count(tab) == [7, 7, 0, 0]
}

test "Collect all empties the sea, even in the middle of a paused spill" {
  tab = open_page()
  expect tab.is_disabled("Collect all") and tab.is_disabled("Pause")
  tab.click("Spill the ducks")
  wait(1s)
  tab.click("Pause")
  tab.click("Collect all")
  wait(3s)
  expect duck_count(tab) == [2, 0, 0, 2] and tab.count(css(".duck, .ripple")) == 0
  expect tab.texts(css(".ledger dt")) == ["released", "afloat", "beached", "collected"]
}

test "after half a lap, a duck is drawn on the far side of the gyre" {
  tab = open_page()
  tab.press("t")
  tab.click("Spill the ducks")
  wait(4200ms)

  // The container is at (262, 232), and the eye at (392, 300). A duck goes 11 units in a frame.
  (x, y) = place_of(tab, ".duck.afloat")
  expect (x - 522.0).hypot(y - 368.0) < 15.0
}

test "boxes beyond the length release nothing, but are remembered" {
  set_time_limit(2m)
  tab = open_page()
  set_slider(tab, "Length", 4)
  expect tab.is_enabled("Box 4") and tab.is_disabled("Box 5")
  tab.click("Spill the ducks")
  wait(4s)
  expect duck_count(tab) == [2, 2, 0, 0]
  tab.click("Box 1")
  set_slider(tab, "Length", 3)
  tab.click("Spill the ducks")
  expect tab.has_text(css(".toast"), "The boxes are all empty")
  set_slider(tab, "Length", 16)
  expect pattern(tab) == "...x..x.x.xx..x." and tab.is_enabled("Box 16")
}
