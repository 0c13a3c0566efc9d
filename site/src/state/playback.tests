import test_tabs { css, wait }
import ../helpers { SilentSpeaker, chimes_heard, open_page }
import ../music/speaker { Speaker }
import ../sea/chart { Chart, Gate }
import ../sea/current { Current, oval }
import ../sea/line { Line }
import ../sea/sharing { fragment_for }

with test_tabs, Speaker = SilentSpeaker {}

test "a whirlpool rings hundreds of times a second, but draws only the latest ripples" {
  gate = Gate { line: Line { start: Point(500.0, 100.0), end: Point(500.0, 500.0) }, note: 0 }
  whirlpool = Chart {
    currents: List.filled(8, Current { ..oval(Point(500.0, 300.0), 60.0, 60.0), pace: 10 }),
    gates: List.filled(12, gate),
    container: Point(540.0, 300.0),
  }

  tab = open_page()
  tab.visit("/#{fragment_for(whirlpool)}")
  tab.click("Spill the ducks")
  wait(1500ms)
  expect chimes_heard().size > 300 and tab.count(css(".ripple")) == 80
}
