import test_tabs { BrowserTab, css, role, wait }
import ../helpers {
  SilentSpeaker, choose_sea, chosen, click_chime, cues_heard, drag_through, draw, duck_count,
  open_for_long_waits, open_page, open_ready_made, place_container, set_slider,
}
import ../music/speaker { Speaker }
import ../music/synth { Sound }

with test_tabs, Speaker = SilentSpeaker {}

fn dot_x(tab: BrowserTab, duck: Int, lap: Int) -> F64 {
  dot = css(".thread:nth-of-type({duck}) circle:nth-of-type({lap})")
  tab.attribute(dot, "cx")?.to_float() else panic("the dot has no place")
}

test "the chart shows the rhythm that was heard, as it stretches" {
  tab = open_page()
  for box in [4, 9, 11, 12, 15] { tab.click("Box {box}") }
  tab.type("Crack", "20")
  tab.click("Spill the ducks")
  wait(21s)

  // The second duck leaves 1.2 s later and half the crack further out, so it loses 0.19 s a lap.
  expect tab.is_visible("The phrase first rang C5 for 1.2 s. On lap 3 it took 1.6 s.")
  expect tab.count(css(".thread circle")) == 6
  rings = cues_heard().filter(cue => cue.sound == Sound.chime(:bell, :major, 5, :middle))
  for lap in 1..=3 {
    gap = F64(rings[2 * lap - 1].ms - rings[2 * lap - 2].ms)
    expect dot_x(tab, 1, lap) == 30.0
    expect dot_x(tab, 2, lap).is_near(30.0 + 266.0 * gap / 3500.0, 0.01)
  }
}

test "removing the log's chime says that the sea has changed, and a new spill starts afresh" {
  tab = open_page()
  tab.click("Repeat")
  tab.click("Spill the ducks")
  wait(6s)
  expect tab.count(css(".thread circle")) == 7
  click_chime(tab, "C5")
  tab.click("Remove")
  expect tab.has_text(css(".laps"), "The sea has changed since this spill.")
  tab.click("Spill the ducks")
  expect tab.count(css(".thread circle")) == 0
  wait(3s)
  expect tab.is_visible("Each dot is a duck ringing G4.")
}

test "the sentence tells of the castaways, and goes on timing the others" {
  set_time_limit(3m)
  tab = open_ready_made("Castaway Stream")
  tab.click("Spill the ducks")
  wait(60s)
  expect duck_count(tab) == [7, 4, 3, 0]
  expect tab.is_visible(
    "The phrase first rang G4 for 2.9 s. So far, 3 of its ducks have been beached. On lap 6 the other 4 took 10.1 s."
  )
}

test "every container's phrase is logged, and the chosen one's is shown" {
  set_time_limit(3m)
  tab = open_ready_made("Sea Harp")
  place_container(tab, 720, 300)
  tab.click("Spill the ducks")
  wait(35s)
  expect chosen(tab) == "Pink" and tab.has_text(css(".laps"), "The phrase first rang C4")
  tab.click("Choose Yellow")
  expect chosen(tab) == "Yellow" and tab.count(css(".thread")) == 3
  expect tab.is_visible("The phrase first rang E♭4 for 2.0 s. On lap 5 it took 2.2 s.")
}

const changed = "The sea has changed since this spill. Spill again to start afresh."

fn sentence(tab: BrowserTab) -> Text { tab.texts(css(".laps .hint"))[0] }

// The number of dots, and the sentence.
fn log_of(tab: BrowserTab) -> (Int, Text) { (tab.count(css(".thread circle")), sentence(tab)) }

fn remove_chime(tab: BrowserTab, note: Str) {
  click_chime(tab, note)
  tab.click("Remove")
}

test "the log is outdated when its chime is removed, even if that's undone, until the next spill" {
  set_time_limit(3m)
  tab = open_for_long_waits()
  tab.click("Spill the ducks")
  wait(8s)
  remove_chime(tab, "C5")
  wait(3s)
  tab.click("Undo")
  wait(49s)
  expect log_of(tab) == (7, changed)
  tab.click("Collect all")
  expect log_of(tab) == (7, "{changed} So far, 7 of the phrase's ducks have been collected.")
  tab.click("Spill the ducks")
  wait(25s)
  expect log_of(tab) == (21, "The phrase first rang C5 for 2.8 s. On lap 3 it took 2.9 s.")
}

test "the log goes on when another chime is removed" {
  set_time_limit(3m)
  tab = open_for_long_waits()
  tab.click("Spill the ducks")
  wait(8s)
  remove_chime(tab, "G4")
  wait(52s)
  expect log_of(tab) == (51, "The phrase first rang C5 for 2.8 s. On lap 7 it took 3.1 s.")
}

type Meddling =
  | reverse
  | reverse_and_undo
  | drag_and_undo
  | drag_and_escape
  | quicken
  | reverse_small_swirl
  | drag_chime_and_escape

test "the log is outdated when a current is changed or its chime is dragged, even if that's taken back" {
  set_time_limit(5m)
  meddling = each(Meddling.all)
  tab = open_for_long_waits()
  tab.click("Spill the ducks")
  wait(5s)
  tab.click(role(:button, if meddling == :reverse_small_swirl { "Swirl 2" } else { "Swirl 1" }))
  match meddling {
    :reverse | :reverse_and_undo | :reverse_small_swirl => tab.click("Reverse")
    :drag_and_undo => draw(tab, [(392.0, 300.0), (392.0, 340.0)])
    :drag_and_escape => drag_through(tab, [(392.0, 300.0), (392.0, 340.0)])
    :quicken => set_slider(tab, "Pace", 7)
    :drag_chime_and_escape => drag_through(tab, [(392.0, 56.0), (420.0, 56.0)])
  }

  wait(2s)
  if meddling is :reverse_and_undo | :drag_and_undo { tab.click("Undo") }
  if meddling is :drag_and_escape | :drag_chime_and_escape {
    tab.press("escape")
    tab.pointer_up()
  }

  wait(53s)
  expect log_of(tab) == (7, changed) and duck_count(tab) == [7, 7, 0, 0]
}

test "a log that has no chime yet is outdated when one is strung" {
  set_time_limit(3m)
  tab = open_for_long_waits()
  for note in ["C5", "G4", "E5", "C4", "A4"] { remove_chime(tab, note) }
  tab.click("Spill the ducks")
  wait(2500ms)
  tab.click("Chime")
  draw(tab, [(392.0, 220.0), (392.0, 60.0)])
  wait(57500ms)
  expect log_of(tab) == (0, changed)
  tab.click("Collect all")
  tab.click("Spill the ducks")
  wait(5s)
  expect log_of(tab) == (7, "The phrase first rang C5 for 2.8 s.")
}

test "moving a chime outdates just the log that it times" {
  set_time_limit(3m)
  tab = open_ready_made("Three Against Four")
  tab.click("Spill the ducks")
  wait(5s)
  tab.press_in(role(:button, "Chime 6, D5"), "right")
  wait(35s)
  expect log_of(tab) == (24, "The phrase first rang E5 for 2.6 s. On lap 4 it took 2.6 s.")
  tab.click("Choose Pink")
  expect log_of(tab) == (10, "The phrase first rang C4 for 0.8 s. On lap 5 it took 1.0 s.")
  tab.click("Choose Green")
  expect log_of(tab) == (4, changed)
}

test "tuning, other chimes, islands, containers, rows and the net don't outdate the log" {
  set_time_limit(3m)
  tab = open_for_long_waits()
  tab.click("Spill the ducks")
  wait(5s)
  tab.press_in(role(:button, "Chime 1, C5"), "enter")
  tab.click(role(:button, "D5"))
  tab.type("Voice", "Wood")
  for piece in ["Chime 2, G4", "Island 1", "Yellow container"] {
    tab.press_in(role(:button, piece), "right")
  }

  tab.click("Box 2")
  place_container(tab, 750, 330)
  for tool in ["Chime", "Net"] {
    tab.click(tool)
    draw(tab, [(750.0, 400.0), (750.0, 500.0)])
  }

  tab.click("Choose Yellow")
  wait(20s)
  expect log_of(tab) == (21, "The phrase first rang D5 for 2.8 s. On lap 3 it took 2.9 s.")
}

test "a change in a pause is told of at once, but doesn't count if it's undone in that pause" {
  set_time_limit(2m)
  tab = open_for_long_waits()
  tab.click("Spill the ducks")
  wait(5s)
  tab.click("Pause")
  tab.press_in(role(:button, "Swirl 1"), "right")
  expect log_of(tab) == (7, changed)
  tab.click("Undo")
  tab.click("Resume")
  wait(20s)
  expect log_of(tab) == (21, "The phrase first rang C5 for 2.8 s. On lap 3 it took 2.9 s.")
}

test "a change at rest is told of at once, but doesn't count if it's undone before the sea moves" {
  set_time_limit(2m)
  tab = open_for_long_waits()
  tab.click("Spill the ducks")
  wait(5s)
  tab.click("Collect all")
  wait(3s)
  tab.press_in(role(:button, "Swirl 1"), "right")
  expect log_of(tab) == (7, "{changed} So far, 7 of the phrase's ducks have been collected.")
  tab.click("Undo")
  expect log_of(tab)
    == (7, "The phrase first rang C5 for 2.8 s. So far, 7 of its ducks have been collected.")
}

test "a chime that's tuned in a pause has its new name in the sentence at once" {
  tab = open_for_long_waits()
  tab.click("Spill the ducks")
  wait(5s)
  tab.click("Pause")
  click_chime(tab, "C5")
  tab.click(role(:button, "D5"))
  expect log_of(tab) == (7, "The phrase first rang D5 for 2.8 s.")
}

test "a change in another tab outdates the log, but not one that no spill has begun" {
  set_time_limit(2m)
  unspilled = (0, "Spill the ducks past a chime to see their rhythm here, with a row for each lap.")
  tab = open_for_long_waits()
  tab.press_in(role(:button, "Swirl 2"), "right")
  expect log_of(tab) == unspilled
  tab.click("Spill the ducks")
  wait(5s)
  place_container(tab, 750, 330)
  open_page().press_in(role(:button, "Swirl 2"), "right")
  wait(1s)
  expect chosen(tab) == "Pink" and log_of(tab) == unspilled
  tab.click("Choose Yellow")
  expect log_of(tab) == (7, changed)
  choose_sea(tab, "Sea Harp")
  expect log_of(tab) == unspilled
}

test "the phrase isn't timed while it's still being spilled" {
  set_time_limit(2m)
  tab = open_page()
  for box in [4, 7, 9, 11, 12] { tab.click("Box {box}") }
  set_slider(tab, "Tempo", 60)
  tab.click("Spill the ducks")
  wait(2s)
  always(() => sentence(tab) == "Each dot is a duck ringing C5.", () => wait(6s))
  wait(1s)
  expect sentence(tab) == "The phrase first rang C5 for 7.0 s."
}

test "losses are told of while the phrase is being spilled, and the sentence doesn't flip" {
  set_time_limit(2m)
  tab = open_page()
  choose_sea(tab, "Castaway Stream")
  tab.click("Spill the ducks")
  always(
    () => not sentence(tab).contains("first rang"),
    () => {
      wait(1s)
      expect sentence(tab) == "Each dot is a duck ringing G4."
      wait(1600ms)
      expect sentence(tab)
        == "Each dot is a duck ringing G4. So far, 1 of the phrase's ducks has been beached."
      wait(400ms)
    },
  )

  wait(2s)
  expect sentence(tab)
    == "The phrase first rang G4 for 2.9 s. So far, 3 of its ducks have been beached."
}

test "a log holds 24 laps, and says so" {
  set_time_limit(5m)
  full =
    (168, "The phrase first rang C5 for 2.8 s. On lap 24 it took 3.9 s, and there the log ends.")
  tab = open_for_long_waits()
  tab.click("Spill the ducks")
  wait(220s)
  expect log_of(tab) == full
  wait(30s)
  expect log_of(tab) == full
}
