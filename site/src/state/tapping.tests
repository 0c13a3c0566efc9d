import test_tabs { css, wait }
import ../helpers { SilentSpeaker, open_page, pattern, set_slider, usual }
import ../music/speaker { Speaker }

with test_tabs, Speaker = SilentSpeaker {}

test "taps land in the nearest boxes, and the take is one step to undo" {
  tab = open_page()
  tab.click("Tap")

  // A box lasts 200 ms, so these fall at 2.3, 2.8 and 15.2 boxes.
  for gap in [460ms, 100ms, 2480ms] {
    wait(gap)
    tab.press("t")
  }

  expect pattern(tab) == "x.xx...........x"
  tab.click("Undo")
  expect pattern(tab) == usual and tab.is_disabled("Undo")
}

test "a tap that runs just past the last box is ignored, but a later one starts a new take" {
  tab = open_page()
  for gap in [0s, 1s, 2200ms] {
    wait(gap)
    tab.press("t")
  }

  expect pattern(tab) == "x....x.........."
  wait(2s)
  tab.press("t")
  expect pattern(tab) == "x..............."
  tab.press("ctrl+z")
  expect pattern(tab) == "x....x.........."
}

test "tapping on for over a second past the row's end starts a new take" {
  odd_boxes = "x.x.x.x.x.x.x.x."
  tab = open_page()
  for taps in 1..=11 {
    tab.press("t")
    if taps >= 8 { expect pattern(tab) == odd_boxes }
    wait(400ms)
  }

  tab.press("t")
  expect pattern(tab) == "x..............."
  tab.click("Undo")
  expect pattern(tab) == odd_boxes
}

test "taps fill a row only up to its length, and leave the boxes beyond it" {
  tab = open_page()
  set_slider(tab, "Length", 5)
  for gap in [0s, 800ms, 200ms] {
    wait(gap)
    tab.press("t")
  }

  expect pattern(tab) == "x...x.x.x.xx..x." and tab.count(css(".box.listening")) == 0
}
