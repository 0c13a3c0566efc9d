import test_tabs { css, wait }
import ../helpers { SilentSpeaker, chimes_heard, draw, duck_count, open_page, place_of }
import ../music/speaker { Speaker }
import ../sea/chart { Chart, Gate }
import ../sea/current { Current, oval }
import ../sea/line { Line }
import ../sea/sharing { fragment_for }

with test_tabs, Speaker = SilentSpeaker {}

test "a whirlpool rings hundreds of times a second, but draws only the latest ripples" {
  gate = Gate { line: Line { start: Point(500.0, 100.0), end: Point(500.0, 500.0) }, note: 0 }
  whirlpool = Chart {
    currents: List.filled(8, Current { ..oval(Point(500.0, 300.0), 60.0, 60.0), pace: 10 }),
    gates: List.filled(12, gate),
    container: Point(540.0, 300.0),
  }

  tab = open_page()
  tab.visit("/#{fragment_for(whirlpool)}")
  tab.click("Spill the ducks")
  wait(1500ms)
  expect chimes_heard().size > 300 and tab.count(css(".ripple")) == 80
}

test "spilling an empty row says what's missing" {
  tab = open_page()
  for box in [1, 4, 7, 9, 11, 12, 15] { tab.click("Box {box}") }
  tab.click("Spill the ducks")
  expect tab.has_text(css(".toast"), "The boxes are all empty") and tab.is_disabled("Pause")
}

test "the sea can be resumed after its last duck was netted in a pause" {
  tab = open_page()
  tab.click("Seas")
  tab.click("Open Water")
  tab.click("Spill the ducks")
  wait(4500ms)
  tab.click("Pause")
  tab.click("Net")
  draw(tab, [(500.0, 150.0)])
  expect duck_count(tab) == [7, 0, 0, 7] and tab.is_enabled("Resume")
}
