// What the page tests share.
import test_tabs { BrowserTab, css, open_tab }
import ./music/speaker { Cue, Speaker }

// A low frame rate keeps long waits quick, and doesn't change what happens on the sea.
pub fn open_page() -> BrowserTab {
  tab = open_tab("/")
  tab.set_frame_rate(10)
  tab
}

// The ducks that are released, afloat, beached and collected.
pub fn duck_count(tab: BrowserTab) -> List<Int> {
  tab.texts(css(".ledger dd")).map(text => text.to_int() else panic("it isn't a number"))
}

pub data SilentSpeaker {}

pub SilentSpeaker is Speaker {
  fn wake(self) {}
  fn set_volume(self, _volume: F64) {}
  fn play(self, _cues: [Cue], _now_ms: Int) {}
}

pub fn cues_heard() -> List<Cue> { Speaker.play.calls.flat_map(call => call.args.cues) }

// Each is like "C5 bell".
pub fn chimes_heard() -> List<Text> {
  cues_heard().filter_map(cue => {
    :chime(voice, scale, note) = cue.sound else return none
    some("{scale.note_name(note)} {voice.name}")
  })
}
