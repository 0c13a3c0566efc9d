import random
import test_tabs { BrowserTab, css, open_blank_tab, role }
import ../helpers {
  chosen, hold_key, open_page, open_ready_made, pattern, place_container, saved_chart, usual,
}
import ../sea/land { largest_island, smallest_island }
import ../sea/sharing { fragment_for }

with test_tabs

fn slider(label: Str) -> Text { css("input[aria-label={label}]") }

// Where a slider is, which its reading has to agree with.
fn setting(tab: BrowserTab, label: Str) -> Text {
  expect tab.texts(css("input[aria-label={label}] + .reading")) == [tab.value(label)]
  tab.value(label)
}

// The point that's this share of the way along a slider.
fn along(tab: BrowserTab, label: Str, share: F64) -> (F64, F64) {
  box = tab.bounding_box(slider(label))
  thumb = 16.0
  (thumb / 2.0 + (box.width - thumb) * share, box.height / 2.0)
}

fn point_along(tab: BrowserTab, label: Str, share: F64) {
  (x, y) = along(tab, label, share)
  tab.point_at(slider(label), x, y)
}

fn slide_finger(tab: BrowserTab, label: Str, from: F64, to: F64) {
  (x, y) = along(tab, label, from)
  tab.finger_down(slider(label), x, y)
  tab.finger_move(slider(label), along(tab, label, to).0, y)
}

fn open_phone() -> BrowserTab {
  tab = open_blank_tab()
  tab.add_touch_screen()
  tab.resize(390, 800)
  tab.visit("/")
  tab.set_frame_rate(10)
  tab
}

test "a slide whose touch is interrupted goes back at once, with no step to undo" {
  set_time_limit(2m)
  tab = open_phone()
  tab.click("Box 2")
  slide_finger(tab, "Tempo", 0.64, -0.1)
  expect setting(tab, "Tempo") == "60"
  tab.cancel_touch()
  expect setting(tab, "Tempo") == "150"
  tab.click("Undo")
  expect pattern(tab) == usual and tab.is_disabled("Undo")
  expect setting(tab, "Tempo") == "150"
}

test "a slide whose finger is lifted is saved, even after one that was interrupted" {
  set_time_limit(2m)
  tab = open_phone()
  tab.click("Box 2")
  if each(false, true) {
    slide_finger(tab, "Tempo", 0.64, -0.1)
    tab.cancel_touch()
  }

  slide_finger(tab, "Tempo", 0.64, -0.1)
  tab.finger_up()
  expect setting(tab, "Tempo") == "60"
  tab.reload()
  expect setting(tab, "Tempo") == "60"
}

test "a slide that ends where it began is saved, if the slider has come to mean another row" {
  set_time_limit(2m)
  tab = open_ready_made("Three Against Four")
  tab.click("Choose Green")
  point_along(tab, "Length", 0.0)
  tab.pointer_down()
  expect setting(tab, "Length") == "1"
  tab.press("delete")
  point_along(tab, "Length", 11.0 / 15.0)
  tab.pointer_up()
  expect chosen(tab) == "Yellow" and setting(tab, "Length") == "12"
  tab.reload()
  expect chosen(tab) == "Yellow" and setting(tab, "Length") == "12"
}

// Each slider that can be showing, with the piece that's selected to slide it.
table Setting | label: Str | piece: Str       | least: Int      | most: Int {
  tempo       | "Tempo"    | "Pink container" | 60              | 200
  length      | "Length"   | "Pink container" | 1               | 16
  crack       | "Crack"    | "Pink container" | 2               | 30
  pace        | "Pace"     | "Swirl 1"        | 1               | 10
  size        | "Size"     | "Island 1"       | smallest_island | largest_island
}

fn expect_all_saved(tab: BrowserTab) {
  chart = saved_chart(tab)
  container = chart.containers.first_where(it => it.color.label == chosen(tab)) else panic("gone")
  for it in Setting.all {
    if tab.count(slider(it.label)) == 0 { continue }
    saved: Int = match it {
      :tempo => chart.tempo
      :length => container.row.length
      :crack => container.crack
      :pace => chart.currents[0].pace
      :size => chart.islands[0].radius
    }

    expect setting(tab, it.label) == "{saved}"
  }

  // This also covers a slider that has gone.
  tab.click("Share")
  expect tab.copied()?.ends_with(fragment_for(chart)) == true
}

type Ending = mouse_up | finger_up | interrupted | scrolled_away

test "whatever happens during a slide, and however it ends, the page then shows what's saved" {
  set_time_limit(5m)
  ending = each(Ending.all)
  keys = ["delete", "escape", "left", "tab", "2"]
  var dice = random.new(Int(ending))
  tab = open_page()
  place_container(tab, 200, 150)
  tab.click("Current")
  for round in 0..10 {
    held = Setting.all[round % Setting.all.size]

    // An Undo in mid-slide takes back this change to the same slider.
    tab.press_in(role(:button, held.piece), "enter")
    tab.press_in(
      slider(held.label),
      if setting(tab, held.label) == "{held.most}" { "left" } else { "right" },
    )
    amount = setting(tab, held.label).to_int() else panic("it isn't a number")
    start = F64(amount - held.least) / F64(held.most - held.least)
    (x, y) = along(tab, held.label, start)
    box = tab.bounding_box(slider(held.label))
    if ending == :mouse_up {
      tab.point_at(slider(held.label), x, y)
      tab.pointer_down()
    } else {
      tab.finger_down(slider(held.label), x, y)
    }

    for step in 0..2 {
      if tab.count(slider(held.label)) == 0 { break }
      share = if step == 1 and dice.below(2) == 0 { start } else { dice.float() }
      if ending == :mouse_up {
        point_along(tab, held.label, share)
      } else {
        tab.finger_move(slider(held.label), along(tab, held.label, share).0, y)
      }

      match dice.below(5) {
        0 => tab.press("ctrl+z")
        1 => tab.press(keys[dice.below(keys.size)])
        2 => {
          tab.finger_down(css("#sea"), 750.0, 330.0, finger: 2)
          tab.finger_up(finger: 2)
        }
        else => {}
      }
    }

    match ending {
      :mouse_up => tab.pointer_up()
      :finger_up => tab.finger_up()
      :interrupted => tab.cancel_touch()
      :scrolled_away => {
        tab.finger_move(css("html"), box.x, box.y - 200.0)
        tab.finger_up()
      }
    }

    expect_all_saved(tab)

    // This brings back what a Delete took.
    while tab.count(css(".container, .current, .island")) < 5 { tab.click("Undo") }
    tab.click("Current")
  }
}

test "a key that was held past a slider's end doesn't join two later changes into one step" {
  set_time_limit(2m)
  tab = open_page()
  tab.focus(slider("Tempo"))
  hold_key(tab, "right", repeats: 49 + 5)
  for label in ["Crack", "Tempo"] { tab.click(slider(label)) }
  for expected in [["130", "16"], ["200", "16"], ["200", "4"]] {
    expect [setting(tab, "Tempo"), setting(tab, "Crack")] == expected
    tab.click("Undo")
  }

  expect [setting(tab, "Tempo"), setting(tab, "Crack")] == ["150", "4"] and tab.is_disabled("Undo")
}
