import test_tabs { css, wait }
import ../helpers {
  SilentSpeaker, chimes_heard, drag_through, draw, duck_count, open_page, open_whirlpool,
}
import ../music/speaker { Speaker }

with test_tabs, Speaker = SilentSpeaker {}

test "a whirlpool rings hundreds of times a second, but draws only the latest ripples" {
  tab = open_whirlpool()
  tab.click("Spill the ducks")
  wait(1500ms)
  expect chimes_heard().size > 300 and tab.count(css(".ripple")) == 80
}

test "spilling an empty row says what's missing" {
  tab = open_page()
  for box in [1, 4, 7, 9, 11, 12, 15] { tab.click("Box {box}") }
  tab.click("Spill the ducks")
  expect tab.has_text(css(".toast"), "The boxes are all empty") and tab.is_disabled("Pause")
}

test "the sea can be resumed after its last duck was netted in a pause" {
  tab = open_page()
  tab.click("Seas")
  tab.click("Open Water")
  tab.click("Spill the ducks")
  wait(4500ms)
  tab.click("Pause")
  tab.click("Net")
  draw(tab, [(500.0, 150.0)])
  expect duck_count(tab) == [7, 0, 0, 7] and tab.is_enabled("Resume")
}

test "the net takes ducks as far out as it's drawn, and no further" {
  tab = open_page()
  tab.click("Seas")
  tab.click("Open Water")
  tab.click("Spill the ducks")
  wait(4500ms)
  tab.click("Net")

  // In still water, the ducks stay by the container at (500, 150).
  drag_through(tab, [(548.0, 150.0)])
  expect tab.attribute(css(".sketch.net"), "r") == "46" and duck_count(tab) == [7, 7, 0, 0]
  tab.pointer_up()
  draw(tab, [(544.0, 150.0)])
  expect duck_count(tab) == [7, 0, 0, 7]
}
