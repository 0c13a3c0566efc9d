// What makes one step to undo.
import random
import test_tabs { BrowserTab, css, wait }
import ../helpers {
  SilentSpeaker, hold_key, is_drawn_at, open_page, open_ready_made, pattern, saved_chart,
  set_slider,
}
import ../music/speaker { Speaker }
import ../sea/chart { Chart }

with test_tabs, Speaker = SilentSpeaker {}

test "an arrow key that's held is one step to undo" {
  tab = open_page()
  tab.press_in("Yellow container", "down")
  hold_key(tab, "left")
  expect is_drawn_at(tab, ".container", 242.0, 237.0)
  tab.click("Undo")
  expect is_drawn_at(tab, ".container", 262.0, 237.0)
}

test "an arrow key that's held on a slider is one step to undo" {
  tab = open_page()
  tab.press_in("Tempo", "left")
  hold_key(tab, "left")
  expect tab.value("Tempo") == "145"
  tab.click("Undo")
  expect tab.value("Tempo") == "149"
}

test "an arrow key that's held is one step to undo, even as it brings a container to the front" {
  set_time_limit(2m)
  tab = open_ready_made("Three Against Four")

  // This moves the test to Chromium, where an element that's moved can lose the focus.
  _ = tab.bounding_box(css("#sea"))
  tab.focus("Pink container")
  hold_key(tab, "left")
  expect is_drawn_at(tab, ".container.wears-pink", 325.0, 200.0)
  tab.click("Undo")
  expect is_drawn_at(tab, ".container.wears-pink", 345.0, 200.0) and tab.is_disabled("Undo")
}

type Deed = set_slider | hold_arrow | bring_held_arrow | tap

fn act(tab: BrowserTab, deed: Deed, edit dice: random.Rng) {
  arrow = ["left", "right"][dice.below(2)]
  target = ["Tempo", "Crack", "Yellow container", "Island 1"][dice.below(4)]
  match deed {
    // These are near the ends, where a key that's held soon stops making changes.
    :set_slider => {
      (name, ends) = [("Tempo", [61, 199]), ("Crack", [3, 29])][dice.below(2)]
      set_slider(tab, name, ends[dice.below(2)])
    }
    :hold_arrow => {
      tab.focus(target)
      hold_key(tab, arrow)
    }
    // The focus moves while the key is down, so the target only hears its repeats.
    :bring_held_arrow => {
      tab.focus("Tap")
      tab.key_down(arrow)
      tab.focus(target)
      for _ in 0..2 { tab.key_repeat(arrow) }
      tab.key_up(arrow)
    }
    :tap => {
      wait(300ms)
      tab.press("t")
    }
  }
}

test "each slide, held key or unbroken run of taps is one step to undo, whatever came before" {
  set_time_limit(5m)
  tab = open_page(frame_rate: 1)
  tab.click("Box 2")
  var dice = random.new(each(1, 2, 3)), earlier = List<Chart>()
  for _ in 0..8 {
    // Any take is over by now, and the next lasts for all of these deeds.
    wait(10s)
    var is_tapping = false
    for _ in 0..7 {
      (deed, before) = (Deed.all[dice.below(Deed.all.size)], saved_chart(tab))
      act(tab, deed, edit dice)
      if saved_chart(tab) == before { continue }
      if not (is_tapping and deed == :tap) { earlier.push(before) }
      is_tapping = deed == :tap
    }
  }

  for chart in earlier.reversed() {
    tab.click("Undo")
    expect saved_chart(tab) == chart
  }
}

test "a sea has 200 steps to undo" {
  set_time_limit(5m)
  tab = open_page(frame_rate: 1)
  for _ in 0..205 { tab.click("Box 2") }
  for _ in 0..200 {
    expect tab.is_enabled("Undo")
    tab.click("Undo")
  }

  expect tab.is_disabled("Undo") and pattern(tab) == "xx.x..x.x.xx..x."
}
