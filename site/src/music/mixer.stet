// Decides which sounds start and when, and which are cut short. The speaker just carries that out.
import ./synth { Sound }
import ./timeline { Timeline }

// Each channel holds one sound. If they're all in use, the oldest is cut short to make way.
const channel_count = 96

// Stacked swirls can ring thousands of times a second, which would bring the page to a halt.
const max_started_at_once = 48

// `ms` is on the voyage's clock, and `pan` runs from -1 on the left to 1 on the right.
pub data Cue { sound: Sound, ms: Int, pan: F64 = 0.0 }

// `time` is in seconds, on the speaker's clock. `cuts_short` ends the channel's last sound then.
pub data Start { cue: Cue, time: F64, channel: Size, cuts_short: Bool }

pub type Mixer { timeline: Timeline = Timeline {}, started: Size = 0 }

pub fn Mixer.new() -> Mixer { Mixer {} }

// `clock` is the speaker's, which stands still unless it `is_running`.
pub fn Mixer.play(
  edit self,
  cues: [Cue],
  now_ms: Int,
  clock: F64,
  is_running: Bool = true,
) -> List<Start> {
  // Each cue is started once, in order, up to the limit.
  claim if is_running or old @started == 0 {
    identical(result.map(start => start.cue), cues[..min(cues.size, 48)])
  } else {
    result.is_empty()
  }

  // Cues would pile up in a speaker that's stopped. But the first may come while it's starting.
  if not is_running and @started > 0 { return [] }
  @timeline.align(F64(now_ms) / 1000.0, clock)
  var starts = List<Start>()
  for cue in cues[..min(cues.size, max_started_at_once)] { starts.push(@start(cue)) }
  starts
}

fn Mixer.start(edit self, cue: Cue) -> Start {
  time = max(@timeline.speaker_time(F64(cue.ms) / 1000.0), 0.0)
  start = Start {
    cue,
    time,
    channel: @started % channel_count,
    cuts_short: @started >= channel_count,
  }

  @started += 1
  start
}
