import test_tabs { BrowserTab, css, wait }
import ../helpers {
  SilentSpeaker, chosen, cues_heard, duck_count, open_page, open_ready_made, place_container,
}
import ../music/speaker { Speaker }
import ../music/synth { Sound }

with test_tabs, Speaker = SilentSpeaker {}

fn dot_x(tab: BrowserTab, duck: Int, lap: Int) -> F64 {
  dot = css(".thread:nth-of-type({duck}) circle:nth-of-type({lap})")
  tab.attribute(dot, "cx")?.to_float() else panic("the dot has no place")
}

test "the chart shows the rhythm that was heard, as it stretches" {
  tab = open_page()
  for box in [4, 9, 11, 12, 15] { tab.click("Box {box}") }
  tab.type("Crack", "20")
  tab.click("Spill the ducks")
  wait(21s)

  // The second duck leaves 1.2 s later and half the crack further out, so it loses 0.19 s a lap.
  expect tab.is_visible("The phrase first rang C5 for 1.2 s. On lap 3 it took 1.6 s.")
  expect tab.count(css(".thread circle")) == 6
  rings = cues_heard().filter(cue => cue.sound == Sound.chime(:bell, :major, 5, :middle))
  for lap in 1..=3 {
    gap = F64(rings[2 * lap - 1].ms - rings[2 * lap - 2].ms)
    expect dot_x(tab, 1, lap) == 30.0
    expect dot_x(tab, 2, lap).is_near(30.0 + 266.0 * gap / 3500.0, 0.01)
  }
}

test "the chart says when its chime has gone, and a new spill starts it afresh" {
  tab = open_page()
  tab.click("Repeat")
  tab.click("Spill the ducks")
  wait(6s)
  expect tab.count(css(".thread circle")) == 7
  tab.click(css(".chime text", text: "C5"))
  tab.click("Remove")
  expect tab.has_text(css(".laps"), "has moved or gone")
  tab.click("Spill the ducks")
  expect tab.count(css(".thread circle")) == 0
  wait(3s)
  expect tab.is_visible("Each dot is a duck ringing G4.")
}

test "the sentence tells of the castaways, and goes on timing the others" {
  set_time_limit(3m)
  tab = open_ready_made("Castaway Stream")
  tab.click("Spill the ducks")
  wait(60s)
  expect duck_count(tab) == [7, 4, 3, 0]
  expect tab.is_visible(
    "The phrase first rang G4 for 2.9 s. So far, 3 of its ducks have been beached. On lap 6 the other 4 took 10.1 s."
  )
}

test "every container's phrase is logged, and the chosen one's is shown" {
  set_time_limit(3m)
  tab = open_ready_made("Sea Harp")
  place_container(tab, 720, 300)
  tab.click("Spill the ducks")
  wait(35s)
  expect chosen(tab) == "Pink" and tab.has_text(css(".laps"), "The phrase first rang C4")
  tab.click("Choose Yellow")
  expect chosen(tab) == "Yellow" and tab.count(css(".thread")) == 3
  expect tab.is_visible("The phrase first rang E♭4 for 2.0 s. On lap 5 it took 2.2 s.")
}
