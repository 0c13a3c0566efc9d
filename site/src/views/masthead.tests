import test_tabs { css, wait }
import ../helpers { duck_count, open_page, pattern }

with test_tabs

test "choosing another sea collects the ducks, and isn't a step to undo" {
  tab = open_page()
  tab.click("Spill the ducks")
  wait(1s)
  tab.click("Seas")
  tab.click("Sea Harp")
  wait(1s)
  expect duck_count(tab) == [2, 0, 0, 2] and tab.count(css(".thread")) == 0
  expect tab.count(css(".chime")) == 11 and pattern(tab) == "x.....x...x....."
  expect tab.is_disabled("Undo")
}

test "ducks that are spilled on open water stay afloat, and the page says what's missing" {
  tab = open_page()
  tab.click("Seas")
  tab.click("Open Water")
  tab.click("Spill the ducks")
  wait(1s)
  expect duck_count(tab) == [2, 2, 0, 0] and tab.has_text(css(".advice"), "Paint a swirl")
}
