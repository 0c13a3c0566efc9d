import test_tabs { css, role, wait }
import ../helpers {
  SilentSpeaker, chimes_heard, click_chime, cues_heard, open_page, place_container,
}
import ../music/mixer { Mixer }

with test_tabs, Speaker = SilentSpeaker {}

test "each duck squeaks on the beat of its box" {
  tab = open_page()
  expect Speaker.wake.calls.is_empty()
  tab.click("Spill the ducks")
  expect Speaker.wake.calls.size == 1
  wait(4s)
  squeaks = cues_heard().filter(cue => cue.sound == :squeak)
  expect squeaks.map(cue => cue.ms) == [0, 600, 1200, 1600, 2000, 2200, 2800]
}

test "a lone duck plays each chime once a lap, from its own side, at any frame rate" {
  tab = open_page(frame_rate: each(4, 30))
  for box in [4, 7, 9, 11, 12, 15] { tab.click("Box {box}") }
  tab.click("Spill the ducks")
  wait(17s)
  lap: List<Text> = ["C5 bell", "G4 wood", "E5 glass", "C4 gong", "A4 bell"]
  expect chimes_heard() == lap + lap
  expect cues_heard()[2].pan > 0.0 and cues_heard()[5].pan < 0.0
}

test "the volume slider sets the speaker's volume" {
  open_page().type("Volume", "25")
  expect Speaker.set_volume.calls.last()?.args.volume == 0.25
}

test "the tempo sets how far apart the squeaks are" {
  tab = open_page()
  tab.type("Tempo", "60")
  tab.click("Spill the ducks")
  wait(3500ms)
  expect cues_heard().filter(cue => cue.sound == :squeak).map(cue => cue.ms) == [0, 1500, 3000]
}

test "at any frame rate, the speaker is asked for each sound before it's due" {
  tab = open_page(frame_rate: each(4, 6, 9, 13, 24, 60))
  tab.click("Spill the ducks")
  wait(3500ms)
  expect cues_heard().size > 7

  // The frames are even, so the speaker's clock keeps step with the time that each is given.
  var mixer = Mixer()
  for call in Speaker.play.calls {
    clock = 50.0 + F64(call.args.since_ms) / 1000.0
    expect mixer.play(call.args.cues, call.args.since_ms, clock).all(start => start.time >= clock)
  }
}

// The pitches at which North Pacific's C5 bell has rung, in hertz.
fn c5_bell_pitches() -> List<Int> {
  cues_heard().filter_map(cue => {
    :chime(:bell, scale, 5, pitch) = cue.sound else return none
    some(scale.hertz(5, pitch: pitch).round().to_int_clamped())
  })
}

test "a change of pitch reaches a duck that's afloat, but not the buoy or its tuning" {
  tab = open_page()
  tab.press("t")
  tab.type("Pitch", "Low")
  tab.click("Spill the ducks")
  wait(2s)
  tab.type("Pitch", "High")
  wait(9s)
  click_chime(tab, "C5")
  tab.click(role(:button, "C5"))
  expect c5_bell_pitches() == [262, 1047, 523]
}

test "at one bell, each container's ducks ring at their own pitch" {
  set_time_limit(2m)
  tab = open_page()
  place_container(tab, 200, 150)
  tab.type("Pitch", "Low")
  tab.click("Spill the ducks")
  wait(6s)
  expect c5_bell_pitches().sorted() == List.filled(7, 262) + List.filled(7, 523)
  tab.type("Pitch", "High")
  wait(9s)
  expect c5_bell_pitches()[14..].sorted() == List.filled(7, 523) + List.filled(7, 1047)
  expect tab.texts(css(".chime text"))[0] == "C5"
}
