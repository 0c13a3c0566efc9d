// The keyboard can do all that the pointer can on the sea.
import test_tabs { BrowserTab, css }
import ../helpers { SilentSpeaker, is_drawn_at, open_page }
import ../music/speaker { Speaker }

with test_tabs, Speaker = SilentSpeaker {}

// The cursor starts at (500, 300).
fn open_empty_sea() -> BrowserTab {
  tab = open_page()
  tab.click("Seas")
  tab.click("Open Water")
  tab.focus("Cursor")
  tab
}

// Goes 125 units in each direction.
fn steer(tab: BrowserTab, directions: [Str]) {
  for direction in directions {
    for _ in 0..5 { tab.press("shift+{direction}") }
  }
}

fn draw_by_keys(tab: BrowserTab, directions: [Str]) {
  tab.press("enter")
  steer(tab, directions)
  tab.press("enter")
}

test "the keyboard paints a swirl" {
  tab = open_empty_sea()
  draw_by_keys(tab, ["right", "down", "left", "up"])
  expect tab.name_of(css(".selected")) == "Swirl 1" and is_drawn_at(tab, ".selected", 562.5, 362.5)
}
