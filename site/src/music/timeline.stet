// Matches the voyage's clock to the speaker's. Sounds are played a little after they happen, so
// that they keep their exact spacing although frames come unevenly.
const usual_delay = 0.07
const shortest_delay = 0.02

// This leaves room for the page's longest frame.
const longest_delay = 0.35

// A long frame leaves a long delay behind it, which is made up in steps too small to hear.
const catch_up = 0.002
const relaxed_delay = 0.1

// Both clocks are in seconds here.
pub data Timeline { offset: F64 = 0.0 }

// The clocks only need matching again if they've come apart, as they do in a pause.
pub fn Timeline.align(edit self, voyage_now: F64, speaker_now: F64) {
  delay = @speaker_time(voyage_now) - speaker_now
  if delay < shortest_delay or delay > longest_delay {
    @offset = speaker_now + usual_delay - voyage_now
  } else if delay > relaxed_delay {
    @offset -= catch_up
  }
}

pub fn Timeline.speaker_time(self, voyage_time: F64) -> F64 { voyage_time + @offset }

test "an uneven frame doesn't shift the beat, but a pause does" {
  var timeline = Timeline {}
  timeline.align(1.0, 50.0)
  timeline.align(2.0, 51.03)
  expect timeline.speaker_time(2.0).is_near(51.07, 1e-9)
  timeline.align(3.0, 80.0)
  expect timeline.speaker_time(3.0).is_near(80.07, 1e-9)
}

test "the delay that a long frame leaves is made up by 2 ms at a time" {
  var timeline = Timeline { offset: 0.301 }
  timeline.align(0.0, 0.0)
  expect timeline.offset.is_near(0.299, 1e-9)
  for _ in 0..200 { timeline.align(0.0, 0.0) }
  expect timeline.offset.is_near(0.099, 1e-9)
}
