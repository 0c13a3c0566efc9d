import test_tabs { css, role, wait }
import ../helpers {
  SilentSpeaker, drag_through, draw, duck_count, is_drawn_at, open_page, pattern, usual,
}
import ../music/speaker { Speaker }

with test_tabs, Speaker = SilentSpeaker {}

test "keys spill, pause and collect, and a key that's held acts once" {
  tab = open_page()
  tab.key_down("s")
  wait(350ms)
  tab.key_repeat("s")
  wait(100ms)
  tab.key_up("s")
  tab.press("p")
  wait(5s)
  tab.press("c")
  expect duck_count(tab) == [1, 0, 0, 1]
}

test "Escape cancels a drag" {
  tab = open_page()
  drag_through(tab, [each((245.0, 250.0), (750.0, 330.0)), (100.0, 100.0)])
  tab.press("escape")
  tab.pointer_up()
  expect is_drawn_at(tab, ".container", 262.0, 232.0) and tab.is_disabled("Undo")
}

test "deleting a piece in the middle of its drag doesn't drag the next one" {
  tab = open_page()
  drag_through(tab, [(392.0, 300.0), (420.0, 300.0)])
  tab.press("delete")
  tab.point_at(css("#sea"), 300.0, 400.0)
  tab.pointer_up()
  expect is_drawn_at(tab, ".current", 862.0, 178.0)
}

test "Delete takes the selected piece, and not the one that has the focus" {
  tab = open_page()
  draw(tab, [(392.0, 300.0)])
  tab.press_in(role(:button, "Chime 1, C5"), "delete")
  expect tab.count(css(".current")) == 1 and is_drawn_at(tab, ".current", 862.0, 178.0)
  expect tab.count(css(".chime")) == 5
}

test "a select that has the focus keeps its own keys" {
  tab = open_page()
  for key in ["s", "t"] { tab.press_in("Pitch", key) }
  wait(1s)
  expect duck_count(tab) == [0, 0, 0, 0] and pattern(tab) == usual
}
