// Which sound goes with each thing that happens, and how loud it is.
import ../music/mixer { Cue }
import ../music/speaker { Speaker }
import ../music/synth { Sound }
import ../music/tuning { Pitch, Scale }
import ../sea/chart { Chart }
import ../sea/point { Point, sea_width }
import ../sea/voyage { Cause, Happening }

// A sound at the sea's edge is still heard a little in the other ear.
const widest_pan = 0.8

pub var volume_percent = 80

pub fn wake() {
  Speaker.wake()
  Speaker.set_volume(F64(@volume_percent) / 100.0)
}

pub fn set_volume(percent: Int) {
  @volume_percent = percent
  wake()
}

pub fn play(happenings: [Happening], since_ms: Int, chart: Chart) {
  // Each happening is sent to the speaker once. A ring has its own gate's voice and note, at the
  // pitch that its duck's container has now.
  claim Speaker.play.calls.size == if happenings.is_empty() { 0 } else { 1 }
  claim before Speaker.play(sent, _) {
    sent.size == happenings.size and every i, it in happenings { is_cue_for(sent[i], it, chart) }
  }

  if happenings.is_empty() { return }
  cues = happenings.map(it => {
    container = chart.container(it.color) else panic("a container's ducks go with it")
    Cue { sound: sound_of(it.cause, chart.scale, container.pitch), ms: it.ms, pan: pan_at(it.at) }
  })

  Speaker.play(cues, since_ms)
}

// No duck has made this sound, so a chime is heard at its own note.
pub fn audition(cause: Cause, at: Point, ms: Int, scale: Scale) {
  Speaker.play([Cue { sound: sound_of(cause, scale, :middle), ms, pan: pan_at(at) }], ms)
}

fn pan_at(point: Point) -> F64 { widest_pan * (2.0 * point.place().x / sea_width - 1.0) }

fn sound_of(cause: Cause, scale: Scale, pitch: Pitch) -> Sound {
  match cause {
    :spilled => :squeak
    :rang(gate) => :chime(gate.voice, scale, gate.note, pitch)
    :beached => :thud
  }
}

spec fn is_cue_for(cue: Cue, happening: Happening, chart: Chart) -> Bool {
  container = chart.container(happening.color) else return false
  cue.ms == happening.ms
    and cue.sound == match happening.cause {
      :spilled => Sound.squeak
      :rang(gate) => Sound.chime(gate.voice, chart.scale, gate.note, container.pitch)
      :beached => Sound.thud
    }
}
