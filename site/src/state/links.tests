import test_tabs { BrowserTab, css, open_tab }
import ../helpers {
  box_of, choose_sea, listed_seas, open_page, pattern, place_container, set_slider, share, usual,
}
import ../sea/container { Color }

with test_tabs

// A link to the usual sea, with a duck added in box 2.
fn shared_address() -> Text {
  tab = open_tab("/", browser: "friend")
  tab.click("Box 2")
  share(tab)
}

test "looking at a shared sea doesn't replace your own" {
  tab = open_page()
  tab.click("Box 16")
  tab.visit(shared_address())
  expect pattern(tab) == "xx.x..x.x.xx..x."
  if each(false, true) { choose_sea(tab, "My North Pacific") } else { tab.visit("/") }
  expect pattern(tab) == "x..x..x.x.xx..xx"
}

test "changing a shared sea makes it your own, even after a reload" {
  tab = open_tab(shared_address())
  tab.click("Box 3")
  tab.reload()
  expect pattern(tab) == "xxxx..x.x.xx..x." and listed_seas(tab) == ["My Shared Sea (showing)"]
}

test "a link that's cut short is refused" {
  tab = open_tab(shared_address()[..60])
  expect tab.has_text(css(".toast"), "That link is damaged") and pattern(tab) == usual
}

test "after two shared seas in a row, there's nothing to undo and nothing has been added" {
  tab = open_tab(shared_address())

  // This is the link to an empty sea.
  tab.visit("/#sea=e30")
  expect tab.count(css(".chime")) == 0
  expect tab.is_disabled("Undo") and listed_seas(tab) == []
  tab.visit("/")
  expect tab.count(css(".chime")) == 5 and pattern(tab) == usual
}

const own = "x..x..x.x.xx..xx"

// The usual sea, with a duck added in box 16.
fn open_own_sea() -> BrowserTab {
  tab = open_page()
  tab.click("Box 16")
  tab
}

test "going back to a shared sea with Forward doesn't replace your own" {
  tab = open_own_sea()
  tab.visit(shared_address())
  tab.back()
  tab.forward()
  expect pattern(tab) == "xx.x..x.x.xx..x." and pattern(open_page()) == own
}

test "Back leaves a shared sea for your own, and so does a damaged link" {
  tab = open_own_sea()
  tab.visit(shared_address())
  if each(false, true) { tab.back() } else { tab.visit("/#sea=e3") }
  expect pattern(tab) == own
}

test "a shared sea stays open while your own is changed in another tab" {
  tab = open_tab(shared_address())
  _ = open_own_sea()
  expect pattern(tab) == "xx.x..x.x.xx..x."
  choose_sea(tab, "My North Pacific")
  expect pattern(tab) == own
}

test "a ready-made sea can follow a shared one, and undoing a change to it leaves it on the list" {
  tab = open_own_sea()
  tab.visit(shared_address())
  choose_sea(tab, "Sea Harp")
  tab.click("Box 2")
  expect pattern(open_page()) == "xx....x...x....."
  tab.click("Undo")
  expect pattern(tab) == "x.....x...x....."
  tab.reload()
  expect pattern(tab) == "x.....x...x....."
  expect listed_seas(tab) == ["My North Pacific", "My Sea Harp (showing)"]
  choose_sea(tab, "My North Pacific")
  expect pattern(tab) == own
}

// Each container's boxes, length, crack and pitch.
fn settings(tab: BrowserTab) -> List<Text> {
  Color.all.map(color => {
    tab.click("Choose {color.label}")
    values = ["Length", "Crack", "Pitch"].map(name => tab.value(name))
    "{pattern(tab, color: color)} {values.join(" ")}"
  })
}

test "four containers are the same after a reload and through Share, with their spare boxes" {
  set_time_limit(2m)
  tab = open_page()
  for x in [450, 500, 550] { place_container(tab, x, 300) }
  for i, color in Color.all {
    tab.click(box_of(color, 13 + i))
    tab.type("Crack", "{5 + i}")
    set_slider(tab, "Length", 1 + 4 * i)
    tab.type("Pitch", ["High", "Low", "Middle", "Low"][i])
  }

  expected: List<Text> = [
    "x..x..x.x.xxx.x. 1 5 high",
    "x..x..x.x.xx.xx. 5 6 low",
    "x..x..x.x.xx.... 9 7 middle",
    "x..x..x.x.xx..xx 13 8 low",
  ]

  tab.reload()
  expect settings(tab) == expected
  expect settings(open_tab(share(tab), browser: "friend")) == expected
}
