// The duck count and the total, with the cases of the ticket that asked for them.
import test_tabs { BrowserTab, css, open_tab, wait }
import ../helpers { SilentSpeaker, duck_count, duck_total, open_page }
import ../music/speaker { Speaker }

with test_tabs, Speaker = SilentSpeaker {}

fn spill_for(tab: BrowserTab, time: Duration) {
  tab.click("Spill the ducks")
  wait(time)
}

test "one duck is in the singular, and a spill that's refused leaves the count alone" {
  tab = open_page()
  for box in [4, 7, 9, 11, 12, 15] { tab.click("Box {box}") }
  spill_for(tab, 5s)
  expect tab.texts(css(".total")) == ["1 duck spilled since this page was opened"]
  for name in ["Collect all", "Box 1", "Spill the ducks"] { tab.click(name) }
  expect tab.is_visible("The boxes are all empty. Click a few to put ducks in them.")
  expect duck_count(tab) == [1, 0, 0, 1] and duck_total(tab) == 1
}

test "the total isn't saved, or shared by a link or with another tab" {
  tab = open_page()
  spill_for(tab, 1s)
  for name in ["Box 16", "Share"] { tab.click(name) }
  expect duck_total(tab) == 2 and duck_total(open_page()) is none
  fragment = tab.copied()?.cut('#').1 else panic("no link was copied")
  expect duck_total(open_tab("/#{fragment}", browser: "friend")) is none
  tab.reload()
  expect duck_total(tab) is none
}
