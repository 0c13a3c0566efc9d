import test_tabs { css, role, wait }
import ./helpers { duck_count, open_page, open_whirlpool }

with test_tabs

test "the page opens on a sea that's ready to play" {
  tab = open_page()
  expect tab.texts(css(".chime text")) == ["C5", "G4", "E5", "C4", "A4"]
  expect tab.count(css(".current")) == 2 and tab.count(css(".island")) == 1
}

test "Help lists the keys, and closes again" {
  tab = open_page()
  tab.click("Help")
  expect tab.has_text(role(:dialog), "Tap a rhythm")
  tab.click("Close")
  expect tab.count(role(:dialog)) == 0
}

test "the page fits a phone and a tablet, even with a chime's settings open" {
  tab = open_page()
  tab.resize(each(340, 390, 800), 800)
  tab.click(css(".chime text", text: "C5"))
  wait(500ms)
  expect tab.is_visible("Remove") and not tab.overflows_horizontally(css("html"))
}

test "on a laptop, every panel shows without scrolling" {
  tab = open_page()
  tab.click(css(".chime text", text: "C5"))
  wait(500ms)
  expect tab.bounding_boxes(css(".panel")).all(box => box.y + box.height <= 800.0)
}

test "in a short window, the sea shrinks to keep the rhythm in sight" {
  tab = open_page()
  tab.resize(1366, 650)
  rhythm = tab.bounding_box(css(".rhythm"))
  expect rhythm.y + rhythm.height <= 650.0
}

test "the page plays on through the browser's own speaker when it has to cut sounds short" {
  tab = open_whirlpool()
  tab.click("Spill the ducks")
  for _ in 0..8 { wait(500ms) }
  expect duck_count(tab) == [7, 7, 0, 0] and tab.count(css(".ripple")) == 80
}

test "the count of ducks adds up after random use" {
  set_time_limit(3m)
  tab = open_page()
  tab.set_frame_rate(2)
  tab.click("Spill the ducks")
  tab.run_random_steps(40)
  count = duck_count(tab)
  expect count[0] == count[1] + count[2] + count[3]
}

test "every select has a label that can be seen" {
  tab = open_page()
  tab.click(css(".chime text", text: "C5"))
  expect tab.count(css("select")) == 3 and tab.count(css("label > select")) == 3
  for name in ["Pitch", "Scale", "Voice"] {
    expect tab.has_text(css("label:has(> select[aria-label={name}])"), name)
  }
}
