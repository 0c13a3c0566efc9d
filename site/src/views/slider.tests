import test_tabs { BrowserTab, css, open_blank_tab }
import ../helpers { chosen, open_ready_made, pattern }

with test_tabs

fn slider(label: Str) -> Text { css("input[aria-label={label}]") }

// Where a slider is, which its reading has to agree with.
fn setting(tab: BrowserTab, label: Str) -> Text {
  expect tab.texts(css("input[aria-label={label}] + .reading")) == [tab.value(label)]
  tab.value(label)
}

// The point that's this share of the way along a slider.
fn along(tab: BrowserTab, label: Str, share: F64) -> (F64, F64) {
  box = tab.bounding_box(slider(label))
  thumb = 16.0
  (thumb / 2.0 + (box.width - thumb) * share, box.height / 2.0)
}

fn point_along(tab: BrowserTab, label: Str, share: F64) {
  (x, y) = along(tab, label, share)
  tab.point_at(slider(label), x, y)
}

fn slide_finger(tab: BrowserTab, label: Str, from: F64, to: F64) {
  (x, y) = along(tab, label, from)
  tab.finger_down(slider(label), x, y)
  tab.finger_move(slider(label), along(tab, label, to).0, y)
}

fn open_phone() -> BrowserTab {
  tab = open_blank_tab()
  tab.add_touch_screen()
  tab.resize(390, 800)
  tab.visit("/")
  tab.set_frame_rate(10)
  tab
}

test "a slide whose touch is interrupted goes back at once, with no step to undo" {
  set_time_limit(2m)
  tab = open_phone()
  tab.click("Box 2")
  slide_finger(tab, "Tempo", 0.64, -0.1)
  expect setting(tab, "Tempo") == "60"
  tab.cancel_touch()
  expect setting(tab, "Tempo") == "150"
  tab.click("Undo")
  expect pattern(tab) == "x..x..x.x.xx..x." and tab.is_disabled("Undo")
  expect setting(tab, "Tempo") == "150"
}

test "a slide whose finger is lifted is saved, even after one that was interrupted" {
  set_time_limit(2m)
  tab = open_phone()
  tab.click("Box 2")
  if each(false, true) {
    slide_finger(tab, "Tempo", 0.64, -0.1)
    tab.cancel_touch()
  }

  slide_finger(tab, "Tempo", 0.64, -0.1)
  tab.finger_up()
  expect setting(tab, "Tempo") == "60"
  tab.reload()
  expect setting(tab, "Tempo") == "60"
}

test "a slide that ends where it began is saved, if the slider has come to mean another row" {
  set_time_limit(2m)
  tab = open_ready_made("Three Against Four")
  tab.click("Choose Green")
  point_along(tab, "Length", 0.0)
  tab.pointer_down()
  expect setting(tab, "Length") == "1"
  tab.press("delete")
  point_along(tab, "Length", 11.0 / 15.0)
  tab.pointer_up()
  expect chosen(tab) == "Yellow" and setting(tab, "Length") == "12"
  tab.reload()
  expect chosen(tab) == "Yellow" and setting(tab, "Length") == "12"
}
