import ../sea/presets { Preset }
import ../sea/voyage { Voyage }
import ../sea/waters { Waters }

// It lasts three seconds.
const gong = Sound.chime(:gong, :major, 0, :middle)

fn gongs_at(times: [Int]) -> List<Cue> { times.map(ms => Cue { sound: gong, ms }) }

fn start_times(starts: [Start]) -> List<Text> { starts.map(start => start.time.to_fixed(3)) }

test "a frame's cues keep their spacing, and two that are alike both start" {
  var mixer = Mixer()
  expect start_times(mixer.play(gongs_at([985, 1000, 1000]), 985, 49.985))
    == ["50.055", "50.070", "50.070"]

  // This frame is 30 ms late, and the next comes after a pause.
  expect start_times(mixer.play(gongs_at([1200]), 1200, 50.23)) == ["50.270"]
  expect start_times(mixer.play(gongs_at([1400]), 1400, 90.0)) == ["90.070"]
}

test "a frame starts its first 48 cues, and the rest aren't kept for the next" {
  var mixer = Mixer()
  cues = gongs_at(List.filled_by(each(48, 49, 500), i => i))
  expect mixer.play(cues, 0, 1.0).map(start => start.cue) == cues[..48]
  expect mixer.play(gongs_at([510]), 510, 1.01).size == 1
}

test "a speaker that's still starting takes the first frame, but one that has stopped takes none" {
  var mixer = Mixer()
  expect start_times(mixer.play(gongs_at([0]), 0, 0.0, is_running: false)) == ["0.070"]
  expect mixer.play(gongs_at([300]), 300, 0.0, is_running: false).is_empty()
  expect start_times(mixer.play(gongs_at([900]), 900, 0.0)) == ["0.070"]
}

// What a listener would hear of a start. `end` comes early if the sound is cut short.
data Heard { time: F64, end: F64, channel: Size, is_cut: Bool = false }

// A plain model of the speaker, which takes each sound's length from its samples. It expects a cut
// just when 96 are sounding, and that the one to go is the oldest.
fn listen(starts: [Start]) -> List<Heard> {
  var lengths = Map<Sound, F64>(), sounding = List<Heard>(), over = List<Heard>()
  for start in starts {
    over.append(sounding.filter(it => it.end <= start.time))
    sounding.retain(it => it.end > start.time)
    expect start.cuts_short == (sounding.size == 96)
    if start.cuts_short {
      expect start.channel == sounding[0].channel
      over.push(Heard { ..sounding.remove(0), end: start.time, is_cut: true })
    }

    expect sounding.all(it => it.channel != start.channel)
    sound = start.cue.sound
    if not lengths.has(sound) { lengths[sound] = F64(sound.samples(1000.0).size) / 1000.0 }
    sounding.push(Heard {
      time: start.time,
      end: start.time + lengths[sound],
      channel: start.channel,
    })
  }

  over + sounding
}

test "a gong isn't cut short for the sake of squeaks that are over" {
  var mixer = Mixer()
  var starts = mixer.play(gongs_at([0]), 0, 0.0)
  for ms in 10..2000 by 10 {
    starts.append(mixer.play([Cue { sound: :squeak, ms }], ms, F64(ms) / 1000.0))
  }

  expect listen(starts).all(it => not it.is_cut)
}

test "the 97th gong at once cuts the first short, and the 98th the second" {
  var mixer = Mixer(), starts = List<Start>()
  for ms in 0..980 by 10 {
    starts.append(mixer.play(gongs_at([ms]), ms, F64(ms) / 1000.0))
  }

  cut = listen(starts).filter(it => it.is_cut)
  expect cut.map(it => "{it.time.to_fixed(2)} to {it.end.to_fixed(2)}")
    == ["0.07 to 1.03", "0.08 to 1.04"]
}

data Frame { gap_ms: u8, sound: Sound, count: u8 }

test "any run of frames cuts a sound short only when 96 are sounding" (frames: List<Frame>) {
  var mixer = Mixer(), ms = 0
  var starts = mixer.play(gongs_at([0; 48]), 0, 0.0)
  for frame in frames {
    ms += frame.gap_ms
    cues = List.filled(frame.count, Cue { sound: frame.sound, ms })
    starts.append(mixer.play(cues, ms, F64(ms) / 1000.0))
  }

  expect listen(starts).size == 48 + frames.sum(frame => min(Int(frame.count), 48))
}

// Plays the chimes of a sea with Repeat on until it's full of ducks, and expects every one to
// start. The frames are the longest that the page makes, and so the fullest.
fn listen_to(preset: Preset) -> List<Heard> {
  chart = preset.chart()
  waters = Waters(chart.currents, chart.islands)
  var voyage = Voyage { repeats: true }, mixer = Mixer(), starts = List<Start>()
  voyage.spill(chart)
  for ms in 0..=100_000 by 250 {
    cues = voyage.advance(ms, chart, waters).map(it => Cue {
      ms: it.ms,
      sound: match it.cause {
        :spilled => :squeak
        :rang(gate) => :chime(
          gate.voice,
          chart.scale,
          gate.note,
          chart.container(it.color)?.pitch else panic("it has no container"),
        )
        :beached => :thud
      },
    })

    started = mixer.play(cues, ms - 250, 1.0 + F64(ms) / 1000.0)
    expect started.map(start => start.cue) == cues
    starts.append(started)
  }

  expect voyage.ducks.total_collected > 0
  listen(starts)
}

test "a ready-made sea on Repeat loses no ring, and gives each over half a second" {
  set_time_limit(2m)
  preset: Preset = each(:north_pacific, :harp, :twins, :castaway, :cross_rhythm)
  heard = listen_to(preset)
  expect heard.size > 2000 and heard.all(it => not it.is_cut or it.end - it.time > 0.5)

  // The Twins never have more than 62 sounds at once, and Sea Harp would have nearly 400.
  if preset == :twins { expect heard.all(it => not it.is_cut) }
  if preset == :harp { expect heard.any(it => it.is_cut) }
}
