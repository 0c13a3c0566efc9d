// It lasts three seconds.
const gong = Sound.chime(:gong, :major, 0)

fn gongs_at(times: [Int]) -> List<Cue> { times.map(ms => Cue { sound: gong, ms }) }

fn start_times(starts: [Start]) -> List<Text> { starts.map(start => start.time.to_fixed(3)) }

test "a frame's cues keep their spacing, and two that are alike both start" {
  var mixer = Mixer()
  expect start_times(mixer.play(gongs_at([985, 1000, 1000]), 1000, 50.0))
    == ["50.055", "50.070", "50.070"]

  // This frame is 30 ms late, and the next comes after a pause.
  expect start_times(mixer.play(gongs_at([1200]), 1200, 50.23)) == ["50.270"]
  expect start_times(mixer.play(gongs_at([1400]), 1400, 90.0)) == ["90.070"]
}

test "a frame starts its first 48 cues, and the rest aren't kept for the next" {
  var mixer = Mixer()
  cues = gongs_at(List.filled_by(each(48, 49, 500), i => i))
  expect mixer.play(cues, 500, 1.0).map(start => start.cue) == cues[..48]
  expect mixer.play(gongs_at([510]), 510, 1.01).size == 1
}

test "a speaker that's still starting takes the first frame, but one that has stopped takes none" {
  var mixer = Mixer()
  expect start_times(mixer.play(gongs_at([0]), 250, 0.0, is_running: false)) == ["0.000"]
  expect mixer.play(gongs_at([300]), 300, 0.0, is_running: false).is_empty()
  expect start_times(mixer.play(gongs_at([900]), 900, 0.0)) == ["0.070"]
}
