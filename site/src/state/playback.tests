import test_tabs { css, wait }
import ../helpers {
  SilentSpeaker, chimes_heard, choose_sea, drag_through, draw, duck_count, duck_total, open_page,
  open_ready_made, open_whirlpool,
}
import ../music/speaker { Speaker }

with test_tabs, Speaker = SilentSpeaker {}

test "a whirlpool rings hundreds of times a second, but draws only the latest ripples" {
  tab = open_whirlpool()
  tab.click("Spill the ducks")
  wait(1500ms)
  expect chimes_heard().size > 300 and tab.count(css(".ripple")) == 80
}

test "spilling an empty row says what's missing" {
  tab = open_page()
  for box in [1, 4, 7, 9, 11, 12, 15] { tab.click("Box {box}") }
  tab.click("Spill the ducks")
  expect tab.has_text(css(".toast"), "The boxes are all empty") and tab.is_disabled("Pause")
}

test "the sea can be resumed after its last duck was netted in a pause" {
  tab = open_page()
  choose_sea(tab, "Open Water")
  tab.click("Spill the ducks")
  wait(4500ms)
  tab.click("Pause")
  tab.click("Net")
  draw(tab, [(500.0, 150.0)])
  expect duck_count(tab) == [7, 0, 0, 7] and tab.is_enabled("Resume")
}

test "the net takes ducks as far out as it's drawn, and no further" {
  tab = open_page()
  choose_sea(tab, "Open Water")
  tab.click("Spill the ducks")
  wait(4500ms)
  tab.click("Net")

  // In still water, the ducks stay by the container at (500, 150).
  drag_through(tab, [(548.0, 150.0)])
  expect tab.attribute(css(".sketch.net"), "r") == "46" and duck_count(tab) == [7, 7, 0, 0]
  tab.pointer_up()
  draw(tab, [(544.0, 150.0)])
  expect duck_count(tab) == [7, 0, 0, 7]
}

test "a lone duck in Castaway Stream is beached on every spill" {
  set_time_limit(3m)
  tab = open_ready_made("Castaway Stream")
  for box in [4, 7, 9, 11, 12, 15] { tab.click("Box {box}") }
  for spills in 1..=7 {
    tab.click("Spill the ducks")
    wait(20s)
    expect duck_count(tab) == [1, 0, 1, 0] and duck_total(tab) == spills
    tab.click("Collect all")
  }
}

test "Sea Harp's second spill plays as its first did" {
  set_time_limit(3m)
  tab = open_ready_made("Sea Harp")
  for spills in 1..=2 {
    tab.click("Spill the ducks")
    wait(35s)
    expect tab.has_text(css(".laps"), "On lap 5 it took 2.2 s.")
    expect duck_count(tab) == [3, 3, 0, 0] and duck_total(tab) == 3 * spills
    tab.click("Collect all")
  }
}
