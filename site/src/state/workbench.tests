import random
import test_tabs { BrowserTab }
import ../helpers { open_page, pattern }
import ../sea/presets { Preset }
import ../sea/sharing { fragment_for }

with test_tabs

// All the ways to go from one sea to another without changing any.
type Look = choose(Preset) | follow_link(Preset) | follow_damaged_link | undo | redo | reload

fn look_around(tab: BrowserTab, look: Look) {
  match look {
    :choose(preset) => {
      tab.click("Seas")
      tab.click(preset.label)
    }
    :follow_link(preset) => tab.visit("/#{fragment_for(preset.chart())}")
    :follow_damaged_link => tab.visit("/#sea=e3")
    :undo => tab.press("ctrl+z")
    :redo => tab.press("ctrl+shift+z")
    :reload => tab.reload()
  }
}

fn all_stored(tab: BrowserTab) -> List<Text> {
  tab.stored_keys(:local).filter_map(key => tab.stored(:local, key))
}

test "no amount of looking at other seas changes what's saved" {
  set_time_limit(3m)
  tab = open_page()
  tab.click("Box 16")
  tab.reload()
  own = all_stored(tab)
  expect own.any(text => text.contains("rhythm"))
  var dice = random.new(each(1, 2, 3))
  for _ in 0..30 {
    preset = Preset.all[dice.below(Preset.all.size)]
    looks: List<Look> = [
      :choose(preset),
      :follow_link(preset),
      :follow_damaged_link,
      :undo,
      :redo,
      :reload,
    ]
    look_around(tab, looks[dice.below(looks.size)])
    expect all_stored(tab) == own
  }
}
