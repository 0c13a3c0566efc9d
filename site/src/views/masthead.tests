import test_tabs { css, wait }
import ../helpers {
  choose_sea, delete_sea, duck_count, duck_total, open_page, open_shared, pattern, rename_sea,
  with_pink,
}

with test_tabs

test "choosing another sea collects the ducks, and isn't a step to undo" {
  tab = open_page()
  tab.click("Spill the ducks")
  wait(1s)
  choose_sea(tab, "Sea Harp")
  wait(1s)
  expect duck_count(tab) == [0, 0, 0, 0] and duck_total(tab) == 2
  expect tab.count(css(".duck, .thread")) == 0
  expect tab.count(css(".chime")) == 11 and pattern(tab) == "x.....x...x....."
  expect tab.is_disabled("Undo")
}

test "ducks that are spilled on open water stay afloat, and the page says what's missing" {
  tab = open_page()
  choose_sea(tab, "Open Water")
  tab.click("Spill the ducks")
  wait(1s)
  expect duck_count(tab) == [2, 2, 0, 0] and tab.has_text(css(".advice"), "Paint a swirl")
}

test "the open sea's name shows, whether it's shared, ready-made or your own" {
  tab = open_shared(with_pink())
  name = css(".sea-name")
  expect tab.texts(name) == ["Shared Sea"]
  choose_sea(tab, "Sea Harp")
  expect tab.texts(name) == ["Sea Harp"]
  tab.click("Box 2")
  expect tab.texts(name) == ["My Sea Harp"]
  rename_sea(tab, "My Sea Harp", "Slow tide")
  expect tab.texts(name) == ["Slow tide"]
  delete_sea(tab, "Slow tide")
  expect tab.texts(name) == ["North Pacific"]
}
