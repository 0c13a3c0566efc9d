import test_tabs { css, role }
import ../helpers { SilentSpeaker, is_drawn_at, open_page }
import ../music/speaker { Speaker }

with test_tabs, Speaker = SilentSpeaker {}

test "a piece that has the focus can be nudged and deleted" {
  tab = open_page()
  tab.press_in("Yellow container", "right")
  tab.press("shift+up")
  tab.press("delete")
  expect is_drawn_at(tab, ".container", 267.0, 207.0)
  tab.press_in(role(:button, "Chime 2, G4"), "enter")
  tab.press(each("delete", "backspace"))
  tab.press("delete")
  expect tab.texts(css(".chime text")) == ["C5", "E5", "C4", "A4"]
}
