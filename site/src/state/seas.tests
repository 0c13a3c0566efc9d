import test_tabs { BrowserTab, css, wait }
import ../helpers {
  SilentSpeaker, choose_sea, chosen, click_chime, delete_sea, duck_count, duck_total, listed_seas,
  open_page, pattern, rename_sea, rows, set_slider, usual,
}
import ../music/speaker { Speaker }
import ../sea/presets { Preset }
import ../sea/sharing { fragment_for }
import ./commands

with test_tabs, Speaker = SilentSpeaker {}

const changed_harp = "xx....x...x....."

fn open_two_seas() -> BrowserTab {
  tab = open_page()
  set_slider(tab, "Tempo", 100)
  choose_sea(tab, "Sea Harp")
  tab.click("Box 2")
  tab
}

test "changing a second sea keeps the first, and leaves the ready-made one as it was" {
  tab = open_two_seas()
  expect tab.is_visible("Added “My Sea Harp” to your seas.")
  tab.reload()
  expect pattern(tab) == changed_harp and tab.value("Tempo") == "150"
  expect listed_seas(tab) == ["My North Pacific", "My Sea Harp (showing)"]
  choose_sea(tab, "My North Pacific")
  expect pattern(tab) == usual and tab.value("Tempo") == "100"
  choose_sea(tab, "Sea Harp")
  expect pattern(tab) == "x.....x...x....."
  tab.click("Seas")
  expect tab.attribute(css("[role=menuitemradio][aria-checked=true]"), "aria-label") == "Sea Harp"
  tab.reload()
  expect listed_seas(tab) == ["My North Pacific (showing)", "My Sea Harp"]
}

test "listening to a ready-made sea doesn't replace your own" {
  tab = open_page()
  tab.click("Box 16")
  choose_sea(tab, "Sea Harp")
  tab.reload()
  expect pattern(tab) == "x..x..x.x.xx..xx"
}

test "looking and spilling add nothing, and a second change to Sea Harp gets a new name" {
  tab = open_two_seas()
  for preset in Preset.all {
    choose_sea(tab, preset.label)
    tab.click("Spill the ducks")
  }

  tab.visit("/#{fragment_for(Preset.twins.chart())}")
  tab.click("Spill the ducks")
  expect listed_seas(tab) == ["My North Pacific", "My Sea Harp"]
  choose_sea(tab, "Sea Harp")
  for box in [3, 4] { tab.click("Box {box}") }
  expect listed_seas(tab) == ["My North Pacific", "My Sea Harp", "My Sea Harp 2 (showing)"]
}

test "choosing each container of Three Against Four and spilling adds no sea" {
  tab = open_page()
  choose_sea(tab, "Three Against Four")
  for name in ["Pink", "Green", "Yellow"] {
    tab.click("Choose {name}")
    expect chosen(tab) == name
  }

  tab.click("Spill the ducks")
  wait(4s)
  expect rows(tab) == ["Yellow: 6 afloat", "Pink: 2 afloat", "Green: 4 afloat"]
  expect listed_seas(tab) == []
}

test "each sea has its own Undo and Redo, which wait while another is showing" {
  tab = open_two_seas()
  tab.click("Undo")
  expect pattern(tab) == "x.....x...x....." and tab.is_disabled("Undo")
  choose_sea(tab, "My North Pacific")
  expect tab.value("Tempo") == "100" and tab.is_disabled("Redo")
  tab.click("Undo")
  expect tab.value("Tempo") == "150" and pattern(tab) == usual
  choose_sea(tab, "My Sea Harp")
  tab.click("Redo")
  expect pattern(tab) == changed_harp and tab.value("Tempo") == "150"
}

test "another tab's work on a different sea leaves the selection and Undo alone" {
  tab = open_two_seas()
  click_chime(tab, "C5")
  other = open_page()
  choose_sea(other, "My North Pacific")
  other.click("Box 3")
  expect pattern(tab) == changed_harp and tab.is_visible("Remove") and tab.is_enabled("Undo")
  choose_sea(tab, "My North Pacific")
  expect pattern(tab) == "x.xx..x.x.xx..x." and tab.is_disabled("Undo")
}

test "a rhythm that's being tapped starts afresh in another sea" {
  tab = open_two_seas()
  tab.click("Tap")
  wait(400ms)
  choose_sea(tab, "My North Pacific")
  expect tab.count(css(".box.listening")) == 0 and pattern(tab) == usual
  tab.click("Tap")
  expect tab.count(css(".box.listening")) == 1 and pattern(tab) == "x..............."
}

test "a sea can be renamed without being opened, even to its own name in other capitals" {
  tab = open_two_seas()
  rename_sea(tab, "My North Pacific", "  Slow <b>tide</b> ")
  rename_sea(tab, "My Sea Harp", "my sea harp")
  tab.reload()
  expect listed_seas(tab) == ["Slow <b>tide</b>", "my sea harp (showing)"]
  choose_sea(tab, "Slow <b>tide</b>")
  expect pattern(tab) == usual and tab.value("Tempo") == "100"
}

test "a blank or taken name is refused, with the reason" {
  tab = open_two_seas()
  (blank, taken) = ("A name can't be blank.", "Another of your seas already has that name.")
  for (typed, reason) in [
    ("", blank),
    ("   ", blank),
    ("\u{3000}", blank),
    ("My Sea Harp", taken),
    (" my SEA harp", taken),
  ] {
    rename_sea(tab, "My North Pacific", typed)
    expect tab.texts(css("dialog [role=alert].danger")) == [reason]
    tab.click("Cancel")
  }

  expect listed_seas(tab) == ["My North Pacific", "My Sea Harp (showing)"]
}

test "typing a name doesn't set off the shortcuts" {
  tab = open_two_seas()
  click_chime(tab, "C5")
  choose_sea(tab, "Rename My Sea Harp")
  for key in ["t", "backspace", "ctrl+z"] { tab.press_in("Name", key) }
  tab.click("Cancel")
  expect pattern(tab) == changed_harp and tab.count(css(".chime")) == 11
}

test "a sea is only deleted once that's confirmed, and the others stay as they were" {
  tab = open_two_seas()
  choose_sea(tab, "Sea Harp")
  tab.click("Box 3")
  choose_sea(tab, "Delete My Sea Harp")
  expect tab.is_visible("Delete “My Sea Harp”?")
  tab.click("Cancel")
  expect listed_seas(tab).size == 3
  delete_sea(tab, "My Sea Harp")
  expect tab.is_enabled("Undo")
  tab.reload()
  expect listed_seas(tab) == ["My North Pacific", "My Sea Harp 2 (showing)"]
  expect pattern(tab) == "x.x...x...x....."
  choose_sea(tab, "My North Pacific")
  expect pattern(tab) == usual and tab.value("Tempo") == "100"
}

test "deleting the sea that's showing opens another, and then North Pacific" {
  tab = open_two_seas()
  tab.click("Spill the ducks")
  wait(500ms)
  delete_sea(tab, "My Sea Harp")
  expect listed_seas(tab) == ["My North Pacific (showing)"] and tab.value("Tempo") == "100"
  expect duck_count(tab) == [0, 0, 0, 0] and duck_total(tab) == 2
  delete_sea(tab, "My North Pacific")
  for _ in 0..2 {
    expect listed_seas(tab) == [] and tab.is_disabled("Undo")
    expect tab.count(css(".chime")) == 5 and tab.value("Tempo") == "150"
    tab.reload()
  }
}

test "a sea that's deleted in another tab goes from this one too, even while it's being renamed" {
  tab = open_two_seas()
  choose_sea(tab, "Rename My Sea Harp")
  delete_sea(open_page(), "My Sea Harp")
  expect tab.is_visible("The sea that was showing has been deleted in another tab.")
  expect listed_seas(tab) == ["My North Pacific (showing)"] and pattern(tab) == usual
}

test "pressing Delete on a sea in the menu doesn't remove a chime from the one that's showing" {
  tab = open_two_seas()
  click_chime(tab, "C5")
  tab.click("Seas")
  tab.press_in("My North Pacific", "delete")
  expect tab.count(css(".chime")) == 11
}

test "no shortcut changes the sea while the menu is open" {
  tab = open_two_seas()
  click_chime(tab, "C5")
  tab.click("Seas")
  if each(false, true) { tab.focus("My North Pacific") }
  for command in commands.all.reversed() {
    if command.keys == "escape" { continue }
    tab.press(command.keys.replace("mod", "ctrl"))
    expect tab.count(css(".box[aria-pressed=true]")) == 4 and tab.count(css(".chime")) == 11
  }
}
