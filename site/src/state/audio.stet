// Which sound goes with each thing that happens, and how loud it is.
import ../music/mixer { Cue }
import ../music/speaker { Speaker }
import ../music/synth { Sound }
import ../sea/point { sea_width }
import ../sea/voyage { Cause, Happening }
import ./workbench

// A sound at the sea's edge is still heard a little in the other ear.
const widest_pan = 0.8

pub var volume_percent = 80

pub fn wake() {
  Speaker.wake()
  Speaker.set_volume(F64(@volume_percent) / 100.0)
}

pub fn set_volume(percent: Int) {
  @volume_percent = percent
  wake()
}

pub fn play(happenings: [Happening], since_ms: Int) {
  // Each happening is sent to the speaker once, and a ring has its own gate's voice and note.
  claim Speaker.play.calls.size == if happenings.is_empty() { 0 } else { 1 }
  claim before Speaker.play(sent, _) {
    sent.size == happenings.size and every i, it in happenings { is_cue_for(sent[i], it) }
  }

  if happenings.is_empty() { return }
  cues = happenings.map(it => Cue {
    sound: sound_of(it.cause),
    ms: it.ms,
    pan: widest_pan * (2.0 * it.at.place().x / sea_width - 1.0),
  })

  Speaker.play(cues, since_ms)
}

fn sound_of(cause: Cause) -> Sound {
  match cause {
    :spilled => :squeak
    :rang(gate) => :chime(gate.voice, workbench.chart.scale, gate.note)
    :beached => :thud
  }
}

spec fn is_cue_for(cue: Cue, happening: Happening) -> Bool {
  cue.ms == happening.ms and match happening.cause {
    :spilled => cue.sound == :squeak
    :rang(gate) => cue.sound is :chime(voice, _, note) and voice == gate.voice and note == gate.note
    :beached => cue.sound == :thud
  }
}
