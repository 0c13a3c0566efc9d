import test_tabs { BrowserTab, css, role, wait }
import ./helpers {
  choose_sea, click_chime, duck_count, duck_total, open_for_long_waits, open_page, open_ready_made,
  open_whirlpool, place_container, set_slider,
}

with test_tabs

test "the page opens on a sea that's ready to play" {
  tab = open_page()
  expect tab.texts(css(".chime text")) == ["C5", "G4", "E5", "C4", "A4"]
  expect tab.count(css(".current")) == 2 and tab.count(css(".island")) == 1
}

fn spill_for_three_laps(tab: BrowserTab) -> Text {
  tab.click("Spill the ducks")
  wait(26s)
  tab.texts(css(".laps .hint"))[0]
}

test "the first piece in README.md plays as it says" {
  set_time_limit(3m)
  tab = open_for_long_waits()
  expect spill_for_three_laps(tab) == "The phrase first rang C5 for 2.8 s. On lap 3 it took 2.9 s."
  expect duck_count(tab) == [7, 7, 0, 0]

  tab.click("Collect all")
  set_slider(tab, "Crack", 20)
  expect tab.is_visible("Added “My North Pacific” to your seas.")
  expect spill_for_three_laps(tab) == "The phrase first rang C5 for 2.8 s. On lap 3 it took 3.3 s."

  expect tab.is_visible("Your phrase should hold together longest from E.")
  for name in ["Move there", "Collect all"] { tab.click(name) }
  expect spill_for_three_laps(tab) == "The phrase first rang A4 for 2.8 s. On lap 3 it took 3.1 s."
}

test "Help lists the keys, and closes again" {
  tab = open_page()
  tab.click("Help")
  expect tab.has_text(role(:dialog), "Tap a rhythm")
  tab.click("Close")
  expect tab.count(role(:dialog)) == 0
}

test "the page fits a phone and a tablet, even with a chime's settings open" {
  tab = open_page()
  tab.resize(each(340, 390, 800), 800)
  click_chime(tab, "C5")
  wait(500ms)
  expect tab.is_visible("Remove") and not tab.overflows_horizontally(css("html"))
}

test "on a laptop, every panel shows without scrolling" {
  tab = open_page()
  if each(false, true) { spill_and_pause(tab) }
  click_chime(tab, "C5")
  wait(500ms)
  expect tab.bounding_boxes(css(".app, .panel")).all(box => box.y + box.height <= 800.0)
}

// This brings out the line under the count.
fn spill_and_pause(tab: BrowserTab) {
  tab.click("Spill the ducks")
  wait(1s)
  tab.click("Pause")
  expect duck_total(tab) is not none
}

// It has a very long name, a chime's settings are open, and the total is showing.
fn open_four_rows(width: Int, height: Int) -> BrowserTab {
  tab = open_ready_made("Three Against Four")
  place_container(tab, 600, 450)
  spill_and_pause(tab)
  choose_sea(tab, "Rename My Three Against Four")
  tab.paste("Name", " and more".repeat(30))
  tab.press("enter")
  click_chime(tab, "C5")
  tab.resize(width, height)
  wait(500ms)
  expect tab.count(css(".phrase")) == 4 and tab.is_visible("Voice")
  expect tab.bounding_box(css(".sea-name")).width > 200.0
  expect not tab.overflows_horizontally(css("html"))
  tab
}

test "at 1400 by 900, the sea and four rows fit without scrolling" {
  set_time_limit(2m)
  tab = open_four_rows(1400, 900)
  expect tab.bounding_box(css(".app")).height <= 900.0
    and tab.bounding_box(css(".sea")).width > 800.0

  // Each tool has its own hint.
  for tool in 1..=5 {
    tab.press("{tool}")
    expect tab.bounding_box(css(".app")).height <= 900.0
  }
}

test "on a phone, nothing overlaps with four rows, and lap times are left to the table" {
  set_time_limit(3m)
  tab = open_four_rows(each(340, 390), 800)
  parts = tab.bounding_boxes(
    css(".app :is(h1, h2, hgroup p, .sea, .whose, .hint, button:not(.findings *, .toast *), label)")
  )
  for i, part in parts {
    expect parts[..i].filter(other => other.overlaps(part)) == []
  }

  expect tab.count(css(".site")) == 7 and tab.count(css(".site .lap")) == 0
  expect tab.count(css(".findings td"), showing: "9.8 s") == 1
}

test "in a short window, the sea shrinks to keep the rhythm in sight" {
  tab = open_page()
  tab.resize(1366, 650)
  rhythm = tab.bounding_box(css(".rhythm"))
  expect rhythm.y + rhythm.height <= 650.0
}

test "the page plays on through the browser's own speaker when it has to cut sounds short" {
  set_time_limit(2m)
  tab = open_whirlpool()
  tab.click("Spill the ducks")
  for _ in 0..8 { wait(500ms) }
  expect duck_count(tab) == [7, 7, 0, 0] and tab.count(css(".ripple")) == 80
}

test "the count of ducks adds up after random use" {
  set_time_limit(3m)
  tab = open_page(frame_rate: 2)
  tab.click("Spill the ducks")
  tab.run_random_steps(40)
  count = duck_count(tab)
  expect count[0] == count[1] + count[2] + count[3]
}

test "every select has a label that can be seen" {
  tab = open_page()
  click_chime(tab, "C5")
  expect tab.count(css("select")) == 3 and tab.count(css("label > select")) == 3
  for name in ["Pitch", "Scale", "Voice"] {
    expect tab.has_text(css("label:has(> select[aria-label={name}])"), name)
  }
}
