// Placing and removing containers, with the cases of the ticket that asked for them.
import test_tabs { css, wait }
import ../helpers {
  SilentSpeaker, box_of, chosen, cues_heard, draw, duck_count, duck_total, is_drawn_at, open_page,
  open_ready_made, pattern, place_container, rows, set_slider, usual,
}
import ../music/speaker { Speaker }

with test_tabs, Speaker = SilentSpeaker {}

test "a click places a copy of the chosen container, even while another piece is selected" {
  set_time_limit(2m)
  tab = open_page()
  tab.click("Container")
  draw(tab, [(200.0, 150.0)])
  expect chosen(tab) == "Pink" and is_drawn_at(tab, ".container.wears-pink", 200.0, 150.0)
  tab.click(box_of(:pink, 16))
  tab.type("Crack", "12")
  set_slider(tab, "Length", 5)
  tab.type("Pitch", "Low")
  draw(tab, [(560.0, 300.0)])
  expect chosen(tab) == "Green" and pattern(tab, color: :green) == "x..x..x.x.xx..xx"
  expect ["Length", "Crack", "Pitch"].map(name => tab.value(name)) == ["5", "12", "low"]
}

test "four full rows reach the limit of 84 together, and a fifth container is refused" {
  set_time_limit(3m)
  tab = open_page()
  for box in [2, 3, 5, 6, 8, 10, 13, 14, 16] { tab.click("Box {box}") }
  set_slider(tab, "Tempo", 200)
  tab.click("Container")
  for place in [(200.0, 150.0), (560.0, 300.0), (392.0, 470.0), (750.0, 330.0)] {
    draw(tab, [place])
  }

  expect tab.is_visible("The sea has room for 4 containers. Remove one first.")
  expect tab.count(css(".container")) == 4
  tab.set_frame_rate(50)
  tab.click("Repeat")
  tab.click("Spill the ducks")
  wait(3100ms)
  expect duck_count(tab) == [84, 84, 0, 0]
  wait(100ms)
  expect duck_count(tab) == [88, 84, 0, 4]
  expect rows(tab) == ["Yellow", "Pink", "Green", "White"].map(name => "{name}: 21 afloat")
}

test "a container's ducks go with it, and don't come back with it" {
  set_time_limit(3m)
  tab = open_ready_made("Castaway Stream")
  place_container(tab, 500, 500)
  wait(1s)
  tab.click("Move there")
  wait(1s)
  expect tab.has_text(css(".advice"), "The container is at F")
  tab.click("Spill the ducks")
  wait(60s)
  expect cues_heard().filter(cue => cue.sound == :thud).map(cue => cue.ms) == [2010, 3870, 4240]
  expect duck_count(tab) == [14, 11, 3, 0] and rows(tab) == ["Yellow: 4 afloat", "Pink: 7 afloat"]

  tab.click("Choose Yellow")
  tab.click("Remove")
  expect duck_count(tab) == [14, 7, 0, 7] and chosen(tab) == "Pink"
  tab.click("Choose Pink")
  expect not tab.is_visible("Remove")
  tab.press("delete")
  expect rows(tab) == ["Pink: 7 afloat"]

  tab.click("Undo")
  expect rows(tab) == ["Yellow: 0 afloat", "Pink: 7 afloat"] and duck_count(tab) == [14, 7, 0, 7]
  tab.click("Redo")
  place_container(tab, 500, 400)
  expect chosen(tab) == "Yellow" and rows(tab) == ["Yellow: 0 afloat", "Pink: 7 afloat"]
}

type Exit = undone | deleted | removed_in_another_tab

test "however a container goes, even in a pause, its ducks are collected and its spill ends" {
  set_time_limit(2m)
  tab = open_page()
  place_container(tab, 200, 150)
  tab.click("Spill the ducks")
  wait(1s)
  tab.click("Pause")
  match each(Exit.all) {
    :undone => for key in ["ctrl+z", "ctrl+shift+z"] { tab.press(key) }
    :deleted => for key in ["delete", "ctrl+z"] { tab.press(key) }
    :removed_in_another_tab => {
      other = open_page()
      for name in ["Choose Pink", "Remove", "Undo"] { other.click(name) }
    }
  }

  expect duck_count(tab) == [4, 2, 0, 2]
  tab.click("Resume")
  wait(3s)
  expect duck_count(tab) == [9, 7, 0, 2] and rows(tab) == ["Yellow: 7 afloat", "Pink: 0 afloat"]
}

test "choosing by a box moves the selection too, so Remove takes the chosen container" {
  tab = open_page()
  place_container(tab, 200, 150)
  tab.click(box_of(:yellow, 2))
  tab.click("Remove")
  expect rows(tab) == ["Pink: 0 afloat"] and pattern(tab, color: :pink) == usual
}

test "a container that's added in mid-spill waits, and one row with a duck is enough to spill" {
  set_time_limit(2m)
  tab = open_page()
  tab.click("Repeat")
  tab.click("Spill the ducks")
  wait(1s)
  place_container(tab, 200, 150)
  wait(10s)
  expect rows(tab) == ["Yellow: 24 afloat", "Pink: 0 afloat"]

  tab.click("Collect all")
  tab.click("Repeat")
  for box in [1, 4, 7, 9, 11, 12, 15] { tab.click(box_of(:yellow, box)) }
  tab.click("Spill the ducks")
  wait(4s)
  expect duck_count(tab) == [7, 7, 0, 0] and duck_total(tab) == 31
  expect rows(tab) == ["Yellow: 0 afloat", "Pink: 7 afloat"]

  tab.click("Choose Pink")
  set_slider(tab, "Length", 3)
  tab.click(box_of(:pink, 1))
  tab.click("Spill the ducks")
  expect tab.has_text(css(".toast"), "The boxes are all empty")
  wait(2s)
  expect duck_count(tab) == [7, 7, 0, 0] and duck_total(tab) == 31
}
