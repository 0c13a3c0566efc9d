import test_tabs { BrowserTab, css, role, wait }
import ../helpers { chosen, draw, is_drawn_at, open_page, pattern, place_container, place_of }
import ../sea/chart { Chart }
import ../sea/current { oval }
import ../sea/point { Point }
import ../sea/sharing { fragment_for }

with test_tabs

fn column(tab: BrowserTab, number: Int) -> List<Text> {
  tab.texts(css(".findings td:nth-child({number})"))
}

fn spreads(tab: BrowserTab) -> List<Int> {
  column(tab, 3).map(text => text.replace(" ms", "").to_int() else panic("it isn't a spread"))
}

test "the table and the sea show the lap times that the swirl's formula gives" {
  tab = open_page()
  wait(1s)

  // A lap takes 9.16 s divided by the lane's rate, which falls from 1.16 at A to 0.93 at G. It's
  // 1.11 at the container, where it changes by 0.9% across the crack, and a box lasts 200 ms.
  expect column(tab, 2) == ["7.9 s", "8.4 s", "8.7 s", "9.0 s", "9.2 s", "9.5 s", "9.9 s", "8.3 s"]
  expect tab.texts(css(".site .lap")) == column(tab, 2)[..7]
  expect column(tab, 1)[7].ends_with("here")
  expect 70 <= spreads(tab)[7] <= 78 and column(tab, 4)[7] == "2.7 laps"
}

test "the site with the smallest spread is recommended, and Move there takes the container to it" {
  tab = open_page()
  wait(1s)
  expect spreads(tab).min() == spreads(tab)[4]
  expect tab.is_visible("Your phrase should hold together longest from E.")
  expect tab.texts(css(".site.best .letter, .letter.best")) == ["E", "E"]
  (x, y) = place_of(tab, ".site.best")
  expect (tab.attribute(css(".trial-lane.best"), "d") else "").starts_with("M{x} {y}L")
  tab.click("Move there")
  wait(1s)
  expect is_drawn_at(tab, ".container", x, y)
  expect tab.is_visible("The container is at E, where your phrase should hold together longest.")
  expect column(tab, 1).size == 7 and column(tab, 1)[4].ends_with("here")
}

test "any site's letter moves the container there" {
  tab = open_page()
  wait(1s)
  tab.click("Move the container to B")
  wait(1s)
  expect column(tab, 1)[1].ends_with("here") and tab.is_visible("Move there")
}

test "old advice is withdrawn at once, and a crack five times as wide has five times the spread" {
  tab = open_page()
  wait(1s)
  narrow = spreads(tab)[7]
  tab.type("Crack", "20")
  expect tab.is_visible("Tracing trial ducks…") and not tab.is_visible("Move there")
  expect tab.count(css(".site")) == 0
  wait(1s)
  expect (spreads(tab)[7] - 5 * narrow).abs() < 15 and column(tab, 4)[7] == "0.5 laps"
}

test "without the gyre, every site is becalmed and none is recommended" {
  tab = open_page()
  tab.click(role(:button, "Swirl 1"))
  tab.click("Remove")
  wait(1s)
  expect column(tab, 2) == List.filled(8, "becalmed") and tab.count(css(".best")) == 0
  expect tab.has_text(css(".advice"), "No site brings all its ducks round.")
}

test "the sites can be hidden from the sea" {
  tab = open_page()
  wait(1s)
  expect tab.count(css(".trial-lane")) == 8
  tab.click("Show on sea")
  expect tab.count(css(".trial-lane, .site")) == 0 and column(tab, 1).size == 8
}

test "an island in the best lane beaches its trial ducks, and the advice moves to the next best" {
  tab = open_page()
  tab.click("Island")

  // Due east of the eye, lanes D, E and F are at 618, 647 and 676.
  draw(tab, [(655.0, 300.0), (665.0, 300.0)])
  wait(1s)
  expect column(tab, 2)[3..5] == ["9.0 s", "beached"]
  expect tab.is_visible("Your phrase should hold together longest from D.")
}

test "the gyre's eye is silent, until a chime is strung across its lane" {
  tab = open_page()
  draw(tab, [(255.0, 242.0), (385.0, 300.0)])
  wait(1s)
  expect is_drawn_at(tab, ".container", 392.0, 290.0)
  expect [2, 3, 4].map(number => column(tab, number)[7]) == ["silent", "–", "–"]
  expect tab.texts(css(".letter.best")) == ["E"] and column(tab, 3)[4] == "35 ms"
  tab.click("Chime")
  draw(tab, [(392.0, 365.0), (392.0, 304.0)])
  wait(1s)
  expect column(tab, 1)[7].ends_with("here") and 11 <= spreads(tab)[7] <= 15
  tab.click("Remove")
  wait(1s)
  expect column(tab, 2)[7] == "silent"
}

test "a sea with no chime gets advice, and one whose chime is out of reach says why it gets none" {
  swirl = Chart { currents: [oval(Point(500.0, 300.0), 160.0, 160.0)] }
  tab = open_page()
  tab.visit("/#{fragment_for(swirl)}")
  wait(1s)
  expect not column(tab, 2).has("silent") and tab.count(css(".letter.best")) == 1
  tab.click("Chime")
  draw(tab, [(900.0, 200.0), (900.0, 400.0)])
  wait(1s)
  expect column(tab, 2)[7] == "silent" and tab.count(css(".best")) == 0
  expect tab.has_text(css(".advice"), "they ring nothing")
}

test "the trials use the chosen container's place and crack, and Move there moves it alone" {
  set_time_limit(2m)
  tab = open_page()
  place_container(tab, 200, 150)
  wait(1s)
  expect chosen(tab) == "Pink" and pattern(tab, color: :pink) == pattern(tab)
  expect column(tab, 1)[7].ends_with("here") and column(tab, 2)[7] == "9.5 s"
  expect tab.texts(css(".letter.best")) == ["E"] and spreads(tab)[4] == 35
  (x, y) = place_of(tab, ".site.best")
  tab.click("Move there")
  expect is_drawn_at(tab, ".container.wears-pink", x, y)
  expect place_of(tab, ".container.wears-yellow") == (262.0, 232.0)
  tab.type("Crack", "12")
  wait(1s)
  expect spreads(tab)[4] == 107

  tab.click("Choose Yellow")
  wait(1s)
  expect chosen(tab) == "Yellow" and tab.value("Crack") == "4" and spreads(tab)[4] == 35
  expect column(tab, 1)[7].ends_with("here") and column(tab, 2)[7] == "8.3 s"
  expect spreads(tab)[7] == 74

  // One container may go right on top of another.
  tab.click("Move there")
  expect place_of(tab, ".container.wears-yellow") == place_of(tab, ".container.wears-pink")
}
