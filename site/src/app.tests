import test_tabs { css, open_tab }

with test_tabs

test "the page opens on a sea that's ready to play" {
  tab = open_tab("/")
  expect tab.texts(css(".chime text")) == ["C5", "G4", "E5", "C4", "A4"]
  expect tab.count(css(".current")) == 2 and tab.count(css(".island")) == 1
}
