// What the page tests share.
import test_tabs { BrowserTab, css, open_tab }

// A low frame rate keeps long waits quick, and doesn't change what happens on the sea.
pub fn open_page() -> BrowserTab {
  tab = open_tab("/")
  tab.set_frame_rate(10)
  tab
}

// The ducks that are released, afloat, beached and collected.
pub fn duck_count(tab: BrowserTab) -> List<Int> {
  tab.texts(css(".ledger dd")).map(text => text.to_int() else panic("it isn't a number"))
}
