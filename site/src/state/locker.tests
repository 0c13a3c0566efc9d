import random
import test_tabs { BrowserTab, css, wait }
import ../helpers {
  all_stored, choose_sea, delete_sea, listed_seas, open_for_long_waits, open_page, pattern, rows,
  usual,
}
import ../sea/presets { Preset }
import ../sea/sharing { fragment_for }

with test_tabs

test "a sea is still there after a reload, and so is an undo" {
  tab = open_page()
  for box in [2, 3] { tab.click("Box {box}") }
  tab.click("Undo")
  tab.reload()
  expect pattern(tab) == "xx.x..x.x.xx..x."
}

test "a saved sea that can't be read gives the usual one" {
  tab = open_page()
  tab.store(:local, "chart", `{"rhythm":[]}`)
  tab.reload()
  expect pattern(tab) == usual
}

// Castaway Stream with box 2 filled, as the page saved it when it kept only one sea.
const old_save =
  `{"currents":[{"anchor":{"x":185000,"y":300000},"shape":{"stream":[-26,-24,-21,-16,-9,-1,`
    + `5,13,19,23,25,25,23,18,12,5,-2,-9,-16,-21,-24,-25]},"pace":10,"is_reversed":false}],"gat`
    + `es":[{"line":{"start":{"x":330000,"y":305000},"end":{"x":330000,"y":85000}},"note":3,"vo`
    + `ice":"bell"},{"line":{"start":{"x":445000,"y":335000},"end":{"x":485000,"y":105000}},"no`
    + `te":5,"voice":"wood"},{"line":{"start":{"x":565000,"y":385000},"end":{"x":605000,"y":150`
    + `000}},"note":6,"voice":"bell"},{"line":{"start":{"x":700000,"y":405000},"end":{"x":70000`
    + `0,"y":180000}},"note":9,"voice":"glass"}],"islands":[{"center":{"x":872000,"y":235000},"`
    + `radius":48},{"center":{"x":130000,"y":505000},"radius":34}],"container":{"x":255000,"y":`
    + `250000},"crack":16,"rhythm":[true,true,false,true,false,false,true,false,true,false,true`
    + `,true,false,false,true,false],"tempo":150,"scale":"suspended"}`

test "the one sea that the page used to keep is showing, unchanged, and is the only one" {
  tab = open_page()
  tab.store(:local, "chart", old_save, is_heard: false)
  tab.store(:local, "chart.replaced", old_save, is_heard: false)
  tab.reload()
  expect listed_seas(tab) == ["My Sea (showing)"]
  var chart = Preset.castaway.chart()
  chart.containers[0].row.boxes[1] = true
  tab.click("Share")
  expect tab.copied()?.ends_with("#{fragment_for(chart)}") == true

  choose_sea(tab, "Sea Harp")
  tab.click("Box 2")
  expect listed_seas(tab) == ["My Sea", "My Sea Harp (showing)"]
  expect tab.stored(:local, "chart") == old_save
  delete_sea(tab, "My Sea")
  tab.reload()
  expect listed_seas(tab) == ["My Sea Harp (showing)"]
}

// One sea, as the page saved it and shared it when a sea had only one container.
const one_container_save =
  `{"name":"My Open Water","place":1,"currents":[{"anchor":{"x":599502,"y":399502},"shape":`
    + `{"swirl":[105,115,130,115,105,115,129,115,104,114,129,114,104,115,129,115]},"pace":5,"is`
    + `_reversed":false}],"gates":[{"line":{"start":{"x":500000,"y":300000},"end":{"x":600000,"`
    + `y":400000}},"note":5,"voice":"bell"}],"islands":[],"container":{"x":600000,"y":325000},"`
    + `crack":9,"rhythm":[true,true,false,true,false,false,true,false,true,false,true,true,fals`
    + `e,false,true,false],"tempo":120,"scale":"major"}`

const one_container_link =
  "/#sea=eyJjdXJyZW50cyI6W3siYW5jaG9yIjp7IngiOjU5OTUwMiwieSI6Mzk5NTAyfSwic2hhcGUiOnsic3dpcm"
    + "wiOlsxMDUsMTE1LDEzMCwxMTUsMTA1LDExNSwxMjksMTE1LDEwNCwxMTQsMTI5LDExNCwxMDQsMTE1LDEyOSwxMT"
    + "VdfSwicGFjZSI6NSwiaXNfcmV2ZXJzZWQiOmZhbHNlfV0sImdhdGVzIjpbeyJsaW5lIjp7InN0YXJ0Ijp7IngiOj"
    + "UwMDAwMCwieSI6MzAwMDAwfSwiZW5kIjp7IngiOjYwMDAwMCwieSI6NDAwMDAwfX0sIm5vdGUiOjUsInZvaWNlIj"
    + "oiYmVsbCJ9XSwiaXNsYW5kcyI6W10sImNvbnRhaW5lciI6eyJ4Ijo2MDAwMDAsInkiOjMyNTAwMH0sImNyYWNrIj"
    + "o5LCJyaHl0aG0iOlt0cnVlLHRydWUsZmFsc2UsdHJ1ZSxmYWxzZSxmYWxzZSx0cnVlLGZhbHNlLHRydWUsZmFsc2"
    + "UsdHJ1ZSx0cnVlLGZhbHNlLGZhbHNlLHRydWUsZmFsc2VdLCJ0ZW1wbyI6MTIwLCJzY2FsZSI6Im1ham9yIn0"

test "a sea that was saved or shared with only one container plays the same piece" {
  set_time_limit(2m)
  tab = open_for_long_waits()
  if each(false, true) {
    tab.store(:local, "chart/earlier", one_container_save, is_heard: false)
    tab.reload()
  } else {
    tab.visit(one_container_link)
  }

  expect pattern(tab) == "xx.x..x.x.xx..x." and tab.value("Crack") == "9"
  expect rows(tab) == ["Yellow: 0 afloat"]
  expect tab.value("Length") == "16" and tab.value("Pitch") == "middle"
  tab.click("Spill the ducks")
  wait(15s)
  expect tab.is_visible("The phrase first rang C5 for 3.5 s. On lap 3 it took 3.5 s.")
}

test "a sea that can't be read is left alone, and doesn't hide the others" {
  tab = open_page()
  tab.store(:local, "chart", `{"rhythm":[]}`)
  tab.click("Box 2")
  tab.reload()
  expect listed_seas(tab) == ["My North Pacific (showing)"]
  expect tab.stored(:local, "chart") == `{"rhythm":[]}`
}

test "a tab doesn't write over a sea that it hasn't heard of yet" {
  tab = open_page()
  tab.store(:local, "chart/elsewhere", old_save, is_heard: false)
  tab.click("Box 2")
  tab.reload()
  expect listed_seas(tab) == ["My Sea", "My North Pacific (showing)"]
}

test "a full browser drops no sea, and the page says so until it has caught up" {
  tab = open_page()
  tab.click("Box 2")
  tab.set_storage_full(true)
  choose_sea(tab, "Sea Harp")
  tab.click("Box 2")
  expect tab.has_text(css(".masthead .alert"), "This browser won't save")
  expect listed_seas(tab) == ["My North Pacific", "My Sea Harp (showing)"]
  tab.set_storage_full(false)
  other = open_page()
  other.click("Box 3")
  expect listed_seas(other) == ["My North Pacific (showing)"]
  expect pattern(tab) == "xx....x...x....."

  choose_sea(tab, "My North Pacific")
  tab.click("Box 5")
  expect tab.count(css(".masthead .alert")) == 0 and pattern(other) == "xxxxx.x.x.xx..x."
  expect listed_seas(other) == ["My North Pacific (showing)", "My Sea Harp"]
}

test "a save that failed doesn't later undo another tab's work on that sea" {
  tab = open_page()
  tab.click("Box 2")
  tab.set_storage_full(true)
  tab.click("Box 1")
  tab.set_storage_full(false)
  other = open_page()
  other.click("Box 3")
  choose_sea(tab, "Sea Harp")
  tab.click("Box 2")
  expect pattern(other) == "xxxx..x.x.xx..x."
}

// All the ways to go from one sea to another without changing any.
type Look = choose(Preset) | follow_link(Preset) | follow_damaged_link | undo | redo | reload

fn look_around(tab: BrowserTab, look: Look) {
  match look {
    :choose(preset) => choose_sea(tab, preset.label)
    :follow_link(preset) => tab.visit("/#{fragment_for(preset.chart())}")
    :follow_damaged_link => tab.visit("/#sea=e3")
    :undo => tab.press("ctrl+z")
    :redo => tab.press("ctrl+shift+z")
    :reload => tab.reload()
  }
}

test "no amount of looking at other seas changes what's saved" {
  set_time_limit(3m)
  tab = open_page()
  tab.click("Box 16")
  tab.reload()
  own = all_stored(tab)
  expect own.any(text => text.contains("boxes"))
  var dice = random.new(each(1, 2, 3))
  for _ in 0..30 {
    preset = Preset.all[dice.below(Preset.all.size)]
    looks: List<Look> = [
      :choose(preset),
      :follow_link(preset),
      :follow_damaged_link,
      :undo,
      :redo,
      :reload,
    ]
    look_around(tab, looks[dice.below(looks.size)])
    expect all_stored(tab) == own
  }
}
