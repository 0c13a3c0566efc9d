import test_tabs { css, wait }
import ../helpers {
  SilentSpeaker, box_of, choose_sea, chosen, cues_heard, draw, duck_count, duck_total, is_drawn_at,
  listed_seas, open_shared, pattern, rows, set_slider, usual, with_pink,
}
import ../music/speaker { Speaker }

with test_tabs, Speaker = SilentSpeaker {}

test "a container is chosen by its row or on the sea, which changes nothing" {
  tab = open_shared(with_pink())
  expect chosen(tab) == "Yellow" and tab.texts(css(".container text")) == ["Pink", "Yellow"]
  tab.click("Choose Pink")
  expect chosen(tab) == "Pink"
  tab.click("Yellow container")
  expect chosen(tab) == "Yellow"
  tab.press_in("Pink container", "enter")
  tab.press("escape")
  expect chosen(tab) == "Pink" and tab.is_disabled("Undo") and listed_seas(tab) == []
}

test "a box, the settings and Tap each change one row, and another sea starts at its first" {
  tab = open_shared(with_pink())
  tab.click(box_of(:pink, 2))
  expect chosen(tab) == "Pink" and pattern(tab, color: :pink) == "xx.x..x.x.xx..x."
  set_slider(tab, "Length", 8)
  tab.type("Pitch", "High")
  tab.click("Tap")
  expect pattern(tab, color: :pink) == "x.......x.xx..x." and pattern(tab) == usual
  choose_sea(tab, "Sea Harp")
  choose_sea(tab, "My Shared Sea")
  expect chosen(tab) == "Yellow" and tab.value("Length") == "16" and tab.value("Pitch") == "middle"
}

test "a tap in a newly chosen row starts a rhythm of its own" {
  tab = open_shared(with_pink())
  tab.press("t")
  wait(400ms)
  tab.click("Choose Pink")
  expect tab.count(css(".box.listening")) == 0
  for _ in 0..2 {
    tab.press("t")
    wait(600ms)
  }

  expect tab.count(css(".box.listening")) == 1 and tab.count(css(".wears-pink .listening")) == 1
  expect pattern(tab) == "x..............." and pattern(tab, color: :pink) == "x..x............"
}

test "each row has its own playhead, and counts its own ducks, which wear its color" {
  tab = open_shared(with_pink())
  tab.click("Choose Pink")
  set_slider(tab, "Length", 4)
  tab.click("Repeat")
  tab.click("Spill the ducks")
  wait(1150ms)
  expect tab.name_of(css(".wears-yellow .playing")) == "Box 6"
  expect tab.name_of(css(".wears-pink .playing")) == "Box 2"
  expect rows(tab) == ["Yellow: 2 afloat", "Pink: 3 afloat"] and duck_count(tab) == [5, 5, 0, 0]
  expect tab.count(css(".duck.wears-yellow")) == 2 and tab.count(css(".duck.wears-pink")) == 3
}

test "a container that isn't chosen can be dragged or nudged, though it's then drawn on top" {
  set_time_limit(2m)
  tab = open_shared(with_pink())
  draw(tab, [(180.0, 167.0), (160.0, 167.0), (130.0, 167.0)])
  expect chosen(tab) == "Pink" and is_drawn_at(tab, ".container.wears-pink", 150.0, 150.0)
  tab.press_in("Yellow container", "right")
  tab.press("right")
  expect chosen(tab) == "Yellow" and is_drawn_at(tab, ".container.wears-yellow", 272.0, 232.0)
  tab.finger_down(css("#sea"), 130.0, 170.0)
  tab.finger_move(css("#sea"), 130.0, 220.0)
  tab.finger_up()
  expect chosen(tab) == "Pink" and is_drawn_at(tab, ".container.wears-pink", 150.0, 200.0)
}

// When ducks have left the container at this distance from the sea's west edge.
fn squeaks_near(x: F64) -> List<Int> {
  pan = 0.8 * (x / 500.0 - 1.0)
  cues_heard().filter(cue => cue.sound == :squeak and cue.pan.is_near(pan, 0.01)).map(cue => cue.ms)
}

test "rows of three and four loop against each other, or without Repeat play once" {
  tab = open_shared(with_pink())
  set_slider(tab, "Length", 3)
  tab.click(box_of(:pink, 4))
  set_slider(tab, "Length", 4)
  tab.click("Repeat")
  tab.click("Spill the ducks")
  wait(2700ms)
  expect squeaks_near(262.0) == [0, 600, 1200, 1800, 2400]
  expect squeaks_near(200.0) == [0, 800, 1600, 2400]
  for name in ["Collect all", "Repeat", "Spill the ducks"] { tab.click(name) }
  wait(4s)
  expect duck_count(tab) == [2, 2, 0, 0] and duck_total(tab) == 11
  tab.click("Choose Yellow")
  set_slider(tab, "Length", 16)
  expect pattern(tab) == usual
}
