import random
import test_tabs { BrowserTab, css, role, wait }
import ../helpers {
  SilentSpeaker, drag_through, duck_count, hold_key, is_drawn_at, open_page, open_ready_made,
  pattern, saved_chart, set_slider, usual,
}
import ../music/speaker { Speaker }
import ../sea/chart { Chart }

with test_tabs, Speaker = SilentSpeaker {}

test "taps land in the nearest boxes, and the take is one step to undo" {
  tab = open_page()
  tab.click("Tap")

  // A box lasts 200 ms, so these fall at 2.3, 2.8 and 15.2 boxes.
  for gap in [460ms, 100ms, 2480ms] {
    wait(gap)
    tab.press("t")
  }

  expect pattern(tab) == "x.xx...........x"
  tab.click("Undo")
  expect pattern(tab) == usual and tab.is_disabled("Undo")
}

test "a tap that runs just past the last box is ignored, but a later one starts a new take" {
  tab = open_page()
  for gap in [0s, 1s, 2200ms] {
    wait(gap)
    tab.press("t")
  }

  expect pattern(tab) == "x....x.........."
  wait(2s)
  tab.press("t")
  expect pattern(tab) == "x..............."
  tab.press("ctrl+z")
  expect pattern(tab) == "x....x.........."
}

test "taps fill a row only up to its length, and leave the boxes beyond it" {
  tab = open_page()
  set_slider(tab, "Length", 5)
  for gap in [0s, 800ms, 200ms] {
    wait(gap)
    tab.press("t")
  }

  expect pattern(tab) == "x...x.x.x.xx..x." and tab.count(css(".box.listening")) == 0
}

test "keys spill, pause and collect, and a key that's held acts once" {
  tab = open_page()
  tab.key_down("s")
  wait(350ms)
  tab.key_repeat("s")
  wait(100ms)
  tab.key_up("s")
  tab.press("p")
  wait(5s)
  tab.press("c")
  expect duck_count(tab) == [1, 0, 0, 1]
}

test "a piece that has the focus can be nudged and deleted" {
  tab = open_page()
  tab.press_in("Yellow container", "right")
  tab.press("shift+up")
  tab.press("delete")
  expect is_drawn_at(tab, ".container", 267.0, 207.0)
  tab.press_in(role(:button, "Chime 2, G4"), "enter")
  tab.press(each("delete", "backspace"))
  tab.press("delete")
  expect tab.texts(css(".chime text")) == ["C5", "E5", "C4", "A4"]
}

test "Escape cancels a drag" {
  tab = open_page()
  drag_through(tab, [each((245.0, 250.0), (750.0, 330.0)), (100.0, 100.0)])
  tab.press("escape")
  tab.pointer_up()
  expect is_drawn_at(tab, ".container", 262.0, 232.0) and tab.is_disabled("Undo")
}

test "deleting a piece in the middle of its drag doesn't drag the next one" {
  tab = open_page()
  drag_through(tab, [(392.0, 300.0), (420.0, 300.0)])
  tab.press("delete")
  tab.point_at(css("#sea"), 300.0, 400.0)
  tab.pointer_up()
  expect is_drawn_at(tab, ".current", 862.0, 178.0)
}

test "an arrow key that's held is one step to undo" {
  tab = open_page()
  tab.press_in("Yellow container", "down")
  hold_key(tab, "left")
  expect is_drawn_at(tab, ".container", 242.0, 237.0)
  tab.click("Undo")
  expect is_drawn_at(tab, ".container", 262.0, 237.0)
}

test "an arrow key that's held on a slider is one step to undo" {
  tab = open_page()
  tab.press_in("Tempo", "left")
  hold_key(tab, "left")
  expect tab.value("Tempo") == "145"
  tab.click("Undo")
  expect tab.value("Tempo") == "149"
}

type Deed = set_slider | hold_arrow | bring_held_arrow | tap

fn act(tab: BrowserTab, deed: Deed, edit dice: random.Rng) {
  arrow = ["left", "right"][dice.below(2)]
  target = ["Tempo", "Crack", "Yellow container", "Island 1"][dice.below(4)]
  match deed {
    // These are near the ends, where a key that's held soon stops making changes.
    :set_slider => {
      (name, ends) = [("Tempo", [61, 199]), ("Crack", [3, 29])][dice.below(2)]
      set_slider(tab, name, ends[dice.below(2)])
    }
    :hold_arrow => {
      tab.focus(target)
      hold_key(tab, arrow)
    }
    // The focus moves while the key is down, so the target only hears its repeats.
    :bring_held_arrow => {
      tab.focus("Tap")
      tab.key_down(arrow)
      tab.focus(target)
      for _ in 0..2 { tab.key_repeat(arrow) }
      tab.key_up(arrow)
    }
    :tap => {
      wait(300ms)
      tab.press("t")
    }
  }
}

test "each slide, held key or unbroken run of taps is one step to undo, whatever came before" {
  set_time_limit(5m)
  tab = open_page(frame_rate: 1)
  tab.click("Box 2")
  var dice = random.new(each(1, 2, 3)), earlier = List<Chart>()
  for _ in 0..8 {
    // Any take is over by now, and the next lasts for all of these deeds.
    wait(10s)
    var is_tapping = false
    for _ in 0..7 {
      (deed, before) = (Deed.all[dice.below(Deed.all.size)], saved_chart(tab))
      act(tab, deed, edit dice)
      if saved_chart(tab) == before { continue }
      if not (is_tapping and deed == :tap) { earlier.push(before) }
      is_tapping = deed == :tap
    }
  }

  for chart in earlier.reversed() {
    tab.click("Undo")
    expect saved_chart(tab) == chart
  }
}

test "an arrow key that's held is one step to undo, even as it brings a container to the front" {
  set_time_limit(2m)
  tab = open_ready_made("Three Against Four")

  // This moves the test to Chromium, where an element that's moved can lose the focus.
  _ = tab.bounding_box(css("#sea"))
  tab.focus("Pink container")
  hold_key(tab, "left")
  expect is_drawn_at(tab, ".container.wears-pink", 325.0, 200.0)
  tab.click("Undo")
  expect is_drawn_at(tab, ".container.wears-pink", 345.0, 200.0) and tab.is_disabled("Undo")
}
