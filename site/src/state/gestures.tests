import test_tabs { css, wait }
import ../helpers {
  SilentSpeaker, chimes_heard, drag_through, draw, duck_count, is_drawn_at, open_page,
  open_ready_made,
}
import ../music/speaker { Speaker }

with test_tabs, Speaker = SilentSpeaker {}

test "a painted loop becomes a swirl, and a line a stream, and each is one step to undo" {
  tab = open_page()
  draw(tab, [(700.0, 260.0), (800.0, 260.0), (800.0, 360.0), (700.0, 360.0), (700.0, 260.0)])
  expect tab.name_of(css(".selected")) == "Swirl 3"
  expect is_drawn_at(tab, ".selected", 750.0, 310.0)
  draw(tab, [(60.0, 550.0), (260.0, 550.0)])
  expect tab.name_of(css(".selected")) == "Stream 4"
  for _ in 0..2 { tab.click("Undo") }
  expect tab.count(css(".current")) == 2 and tab.is_disabled("Undo")
  tab.click("Redo")
  expect tab.count(css(".current")) == 3
}

test "an open V goes round its own middle and is a swirl, but a closed L is a stream" {
  tab = open_ready_made("Open Water")
  draw(tab, [(300.0, 100.0), (450.0, 520.0), (600.0, 100.0)])
  expect tab.name_of(css(".selected")) == "Swirl 1"
  draw(tab, [
    (200.0, 100.0), (280.0, 100.0), (280.0, 420.0), (700.0, 420.0), (700.0, 500.0), (200.0, 500.0),
    (200.0, 100.0),
  ])
  expect tab.name_of(css(".selected")) == "Stream 2"
}

test "a new chime rings for every duck that passes" {
  tab = open_page()
  tab.click("Chime")
  draw(tab, [(330.0, 120.0), (330.0, 260.0)])
  tab.click("Spill the ducks")
  wait(5s)
  expect chimes_heard().count(chime => chime == "G5 bell") == 7
}

test "an island in their lane beaches the ducks" {
  tab = open_page()
  tab.click("Island")
  draw(tab, [(560.0, 310.0)])
  tab.click("Spill the ducks")
  wait(8s)
  expect duck_count(tab) == [7, 0, 7, 0] and tab.count(css(".duck.beached")) == 7
}

test "a click on open water says how to draw, and changes nothing" {
  tab = open_page()
  tab.click("Chime")
  draw(tab, [(750.0, 330.0)])
  expect tab.has_text(css(".toast"), "Hold and drag across the lanes") and tab.is_disabled("Undo")
}

test "a drag moves a piece in one step, and a shaky click only selects it" {
  tab = open_page()
  draw(tab, [(245.0, 250.0), (246.0, 251.0)])
  expect tab.name_of(css(".selected")) == "Yellow container" and tab.is_disabled("Undo")
  draw(tab, [(245.0, 250.0), (200.0, 250.0), (145.0, 200.0)])
  expect is_drawn_at(tab, ".container", 162.0, 182.0) and tab.count(css(".current")) == 2
  tab.click("Undo")
  expect is_drawn_at(tab, ".container", 262.0, 232.0) and tab.is_disabled("Undo")
}

test "a second finger is ignored, and an interrupted drag puts the piece back" {
  tab = open_page()
  tab.finger_down(css("#sea"), 245.0, 250.0)
  tab.finger_move(css("#sea"), 145.0, 200.0)
  tab.finger_down(css("#sea"), 750.0, 330.0, finger: 2)
  tab.finger_move(css("#sea"), 750.0, 550.0, finger: 2)
  tab.finger_up(finger: 2)
  expect is_drawn_at(tab, ".container", 162.0, 182.0)
  tab.cancel_touch()
  expect is_drawn_at(tab, ".container", 262.0, 232.0) and tab.is_disabled("Undo")
}

test "a net that's held in a lane collects ducks until it's lifted, and moves no chime" {
  tab = open_page()
  tab.click("Net")
  tab.click("Spill the ducks")

  // The ducks reach a net on the first chime about 0.7 s after they leave.
  drag_through(tab, [(392.0, 185.0), (392.0, 180.0)])
  wait(1700ms)
  tab.pointer_up()
  wait(4s)
  expect duck_count(tab) == [7, 5, 0, 2] and tab.is_disabled("Undo")
}

test "dragging a buoy moves just that end of its chime" {
  tab = open_page()
  tab.click("Chime")
  draw(tab, [(750.0, 300.0), (750.0, 400.0)])
  draw(tab, [(750.0, 400.0), (720.0, 520.0)])
  expect is_drawn_at(tab, ".selected > g:first-of-type", 750.0, 300.0)
  expect is_drawn_at(tab, ".selected > g:last-of-type", 720.0, 520.0)
}

test "a stroke goes on when the browser cancels another pointer" {
  tab = open_page()
  tab.finger_down(css("#sea"), 60.0, 550.0)
  tab.finger_move(css("#sea"), 260.0, 550.0)

  // This event doesn't have the finger's id.
  tab.fire_event(css("#sea"), "pointercancel")
  tab.finger_up()
  expect tab.count(css(".current")) == 3
}
