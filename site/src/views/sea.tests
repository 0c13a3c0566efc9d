// The keyboard can do all that the pointer can on the sea.
import test_tabs { BrowserTab, css, wait }
import ../helpers { SilentSpeaker, choose_sea, duck_count, is_drawn_at, open_page }
import ../music/speaker { Speaker }
import ../state/gestures { Tool }

with test_tabs, Speaker = SilentSpeaker {}

// The cursor starts at (500, 300).
fn open_empty_sea() -> BrowserTab {
  tab = open_page()
  choose_sea(tab, "Open Water")
  tab.focus("Cursor")
  tab
}

// Goes 125 units in each direction.
fn steer(tab: BrowserTab, directions: [Str]) {
  for direction in directions {
    for _ in 0..5 { tab.press("shift+{direction}") }
  }
}

fn draw_by_keys(tab: BrowserTab, directions: [Str]) {
  tab.press("enter")
  steer(tab, directions)
  tab.press("enter")
}

test "the keyboard paints a swirl" {
  tab = open_empty_sea()
  draw_by_keys(tab, ["right", "down", "left", "up"])
  expect tab.name_of(css(".selected")) == "Swirl 1" and is_drawn_at(tab, ".selected", 562.5, 362.5)
}

// A new tool needs an arm here.
test "the keyboard works every tool" {
  tool = each(Tool.all)
  tab = open_empty_sea()
  tab.press("s")
  wait(500ms)
  tab.press("{Int(tool) + 1}")
  draw_by_keys(tab, ["up"])
  expect match tool {
    :current => tab.name_of(css(".selected")) == "Stream 1"
    :chime => is_drawn_at(tab, ".chime > g:last-of-type", 500.0, 175.0)
    :island => tab.name_of(css(".selected")) == "Island 1"
    :net => duck_count(tab) == [1, 0, 0, 1]
    :container => is_drawn_at(tab, ".selected.wears-pink", 500.0, 175.0)
  }
}

test "Escape or Tab drops what the keyboard was drawing" {
  tab = open_empty_sea()
  tab.press("space")
  steer(tab, ["right"])
  expect tab.count(css(".sketch")) == 1
    and tab.has_text(css(".toolbar"), "Enter puts the tool down")
  tab.press(each("escape", "tab"))
  expect tab.count(css(".sketch, .current")) == 0
}

test "the keyboard moves each buoy of a selected chime by itself" {
  tab = open_empty_sea()
  tab.press("2")
  draw_by_keys(tab, ["up"])
  tab.focus("Chime 1, C5")
  for direction in ["left", "right"] {
    tab.press("tab")
    steer(tab, [direction])
  }

  expect is_drawn_at(tab, ".chime > g:first-of-type", 375.0, 300.0)
  expect is_drawn_at(tab, ".chime > g:last-of-type", 625.0, 175.0)
}
