import test_tabs { css, role, wait }
import ../helpers { SilentSpeaker, chimes_heard, click_chime, draw, open_page }
import ../music/speaker { Speaker }

with test_tabs, Speaker = SilentSpeaker {}

test "tuning a chime lets you hear it, and the ducks then play the new note" {
  tab = open_page()
  click_chime(tab, "C5")
  tab.click(role(:button, "D5"))
  tab.type("Voice", "Wood")
  expect chimes_heard() == ["D5 bell", "D5 wood"]
  tab.type("Scale", "Night watch")
  expect tab.texts(css(".chime text")) == ["E♭5", "G4", "F5", "C4", "B♭4"]
  tab.click("Spill the ducks")
  wait(2s)
  expect chimes_heard()[2] == "E♭5 wood"
}

test "a reversed swirl plays its chimes backward, and at twice the pace it laps in half the time" {
  tab = open_page()
  for box in [4, 7, 9, 11, 12, 15] { tab.click("Box {box}") }
  tab.click(role(:button, "Swirl 1"))
  tab.click("Reverse")
  tab.type("Pace", "10")
  tab.click("Spill the ducks")
  wait(4400ms)
  expect chimes_heard() == ["A4 bell", "C4 gong", "E5 glass", "G4 wood", "C5 bell"]
}

test "Remove takes just the selected piece, and Undo brings it back" {
  tab = open_page()
  click_chime(tab, "E5")
  tab.click("Remove")
  expect tab.texts(css(".chime text")) == ["C5", "G4", "C4", "A4"] and not tab.is_visible("Remove")
  tab.click("Undo")
  expect tab.texts(css(".chime text")) == ["C5", "G4", "E5", "C4", "A4"]
}

test "an island can be resized, and a click on open water lets go of it" {
  tab = open_page()
  tab.click(role(:button, "Island 1"))
  before = tab.bounding_box(css(".island .sand"))
  tab.type("Size", "31")
  expect 0.4 < tab.bounding_box(css(".island .sand")).width / before.width < 0.6
  draw(tab, [(750.0, 330.0)])
  expect tab.count(css(".selected")) == 0 and tab.is_enabled("Undo")
  expect tab.count(css(".toast")) == 1 and tab.has_text(css(".toast"), "Added “My North Pacific”")
}
