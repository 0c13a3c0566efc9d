// The duck count and the total, with the cases of the ticket that asked for them.
import test_tabs { BrowserTab, css, open_tab, role, wait }
import ../helpers {
  SilentSpeaker, choose_sea, delete_sea, draw, duck_count, duck_total, open_page, open_ready_made,
  open_shared, rows, set_slider, share, with_pink,
}
import ../music/speaker { Speaker }
import ../sea/sharing { fragment_for }

with test_tabs, Speaker = SilentSpeaker {}

fn spill_for(tab: BrowserTab, time: Duration) {
  tab.click("Spill the ducks")
  wait(time)
}

test "each spill starts the count afresh, and the total runs on" {
  tab = open_page()
  expect duck_count(tab) == [0, 0, 0, 0] and duck_total(tab) is none
  spill_for(tab, 5s)
  expect duck_count(tab) == [7, 7, 0, 0]
  tab.click("Collect all")
  expect duck_count(tab) == [7, 0, 0, 7]
  spill_for(tab, 5s)
  expect duck_count(tab) == [7, 7, 0, 0]
  expect tab.texts(css(".total")) == ["14 ducks spilled since this page was opened"]
}

test "Repeat, Pause and Collect all don't start the count afresh, but the key for Spill does" {
  set_time_limit(2m)
  tab = open_page()
  tab.click("Repeat")
  spill_for(tab, 10s)
  expect duck_count(tab) == [22, 22, 0, 0]
  for name in ["Pause", "Resume"] {
    tab.click(name)
    expect duck_count(tab) == [22, 22, 0, 0]
  }

  tab.click("Collect all")
  expect duck_count(tab) == [22, 0, 0, 22]
  tab.click("Repeat")
  tab.press("s")
  wait(5s)
  expect duck_count(tab) == [7, 7, 0, 0] and duck_total(tab) == 29
}

test "ducks that the limit of 84 took are counted until the next spill" {
  set_time_limit(3m)
  tab = open_page()
  for box in [2, 3, 5, 6, 8, 10, 13, 14, 16] { tab.click("Box {box}") }
  set_slider(tab, "Tempo", 200)
  tab.click("Repeat")
  spill_for(tab, 15_075ms)
  expect duck_count(tab) == [101, 84, 0, 17]
  for name in ["Collect all", "Repeat"] { tab.click(name) }
  spill_for(tab, 5s)
  expect duck_count(tab) == [16, 16, 0, 0] and duck_total(tab) == 117
}

test "ducks that are in sight at a spill stay in the count, afloat or beached" {
  set_time_limit(2m)
  tab = open_ready_made("Castaway Stream")
  spill_for(tab, 20s)
  expect duck_count(tab) == [7, 4, 3, 0]
  spill_for(tab, 20s)
  expect duck_count(tab) == [14, 8, 6, 0] and rows(tab) == ["Yellow: 8 afloat"]
  expect tab.count(css(".duck")) == 14 and duck_total(tab) == 14
  tab.click("Collect all")
  expect duck_count(tab) == [14, 0, 0, 14]
}

test "beached ducks stay when their island is removed" {
  set_time_limit(2m)
  tab = open_ready_made("Castaway Stream")
  spill_for(tab, 12s)
  tab.press_in(role(:button, "Island 1"), "enter")
  tab.click("Remove")
  expect duck_count(tab) == [7, 4, 3, 0] and tab.count(css(".island")) == 1
  wait(10s)
  expect duck_count(tab) == [7, 4, 3, 0] and tab.count(css(".duck.beached")) == 3
}

test "a spill drops the ducks that were netted before it, and keeps those that are netted after" {
  set_time_limit(2m)
  tab = open_ready_made("Open Water")
  spill_for(tab, 5s)

  // In still water, the ducks stay where the container left them.
  draw(tab, [(500.0, 150.0), (700.0, 150.0)])
  spill_for(tab, 5s)
  tab.click("Net")
  draw(tab, [(700.0, 150.0)])
  expect duck_count(tab) == [14, 7, 0, 7]
  spill_for(tab, 5s)
  expect duck_count(tab) == [14, 14, 0, 0] and duck_total(tab) == 21
  draw(tab, [(500.0, 150.0)])
  expect duck_count(tab) == [14, 7, 0, 7]
}

test "one duck is in the singular, and a spill that's refused leaves the count alone" {
  tab = open_page()
  for box in [4, 7, 9, 11, 12, 15] { tab.click("Box {box}") }
  spill_for(tab, 5s)
  expect tab.texts(css(".total")) == ["1 duck spilled since this page was opened"]
  for name in ["Collect all", "Box 1", "Spill the ducks"] { tab.click(name) }
  expect tab.is_visible("The boxes are all empty. Click a few to put ducks in them.")
  expect duck_count(tab) == [1, 0, 0, 1] and duck_total(tab) == 1
}

test "opening a sea sets the count to 0, and only a reload does that to the total" {
  set_time_limit(3m)
  tab = open_ready_made("Castaway Stream")
  spill_for(tab, 60s)
  expect duck_count(tab) == [7, 4, 3, 0]
  choose_sea(tab, "Sea Harp")
  expect duck_count(tab) == [0, 0, 0, 0] and duck_total(tab) == 7
  spill_for(tab, 5s)
  expect duck_count(tab) == [3, 3, 0, 0] and duck_total(tab) == 10
  tab.reload()
  expect duck_count(tab) == [0, 0, 0, 0] and duck_total(tab) is none
}

test "removing a container and undoing it don't start the count afresh, but deleting the sea does" {
  set_time_limit(2m)
  tab = open_ready_made("Three Against Four")
  spill_for(tab, 5s)
  expect duck_count(tab) == [12, 12, 0, 0]
  for name in ["Choose Pink", "Remove"] { tab.click(name) }
  expect tab.texts(css(".sea-name")) == ["My Three Against Four"]
  expect duck_count(tab) == [12, 10, 0, 2]
  tab.click("Undo")
  expect duck_count(tab) == [12, 10, 0, 2]
  tab.click("Collect all")
  spill_for(tab, 5s)
  expect duck_count(tab) == [12, 12, 0, 0] and duck_total(tab) == 24
  delete_sea(tab, "My Three Against Four")
  expect duck_count(tab) == [0, 0, 0, 0] and duck_total(tab) == 24
}

type Way = by_link | same_sea_again | deleted_in_another_tab

test "however a sea is opened, even in mid-spill, the count goes to 0 and stays there" {
  set_time_limit(2m)
  tab = open_page()
  tab.click("Box 16")
  spill_for(tab, 1s)
  match each(Way.all) {
    :by_link => tab.visit("/#{fragment_for(with_pink())}")
    :same_sea_again => choose_sea(tab, "My North Pacific")
    :deleted_in_another_tab => delete_sea(open_page(), "My North Pacific")
  }

  wait(1s)
  expect duck_count(tab) == [0, 0, 0, 0] and duck_total(tab) == 2
}

test "going to the link that's already showing doesn't start the count afresh" {
  tab = open_page()
  link = share(tab)
  tab.visit(link)
  spill_for(tab, 5s)
  tab.visit(link)
  expect tab.texts(css(".sea-name")) == ["Shared Sea"] and duck_count(tab) == [7, 7, 0, 0]
}

test "a damaged link leaves a ready-made sea, and so sets the count to 0" {
  tab = open_ready_made("Sea Harp")
  spill_for(tab, 5s)
  tab.visit("/#sea=e3")
  expect tab.texts(css(".sea-name")) == ["North Pacific"]
  expect duck_count(tab) == [0, 0, 0, 0] and duck_total(tab) == 3
  expect tab.is_visible("That link is damaged, so its sea can't be opened.")
}

test "keeping a shared sea isn't opening one, nor is a change in another tab or to another sea" {
  set_time_limit(2m)
  tab = open_shared(with_pink())
  spill_for(tab, 1s)
  tab.click("Collect all")
  set_slider(tab, "Tempo", 100)
  wait(1s)
  expect tab.texts(css(".sea-name")) == ["My Shared Sea"] and duck_count(tab) == [4, 0, 0, 4]

  other = open_page()
  set_slider(other, "Tempo", 120)
  choose_sea(other, "Sea Harp")
  other.click("Box 2")
  delete_sea(tab, "My Sea Harp")
  expect tab.value("Tempo") == "120" and duck_count(tab) == [4, 0, 0, 4]
}

test "the total isn't saved, or shared by a link or with another tab" {
  tab = open_page()
  spill_for(tab, 1s)
  tab.click("Box 16")
  link = share(tab)
  expect duck_total(tab) == 2 and duck_total(open_page()) is none
  expect duck_total(open_tab(link, browser: "friend")) is none
  tab.reload()
  expect duck_total(tab) is none
}
