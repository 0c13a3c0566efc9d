// Decides which sounds start and when, and which are cut short. The speaker just carries that out.
import ./synth { Sound }
import ./timeline { Timeline }

// Each channel holds one sound. If they're all in use, the oldest is cut short to make way.
const channel_count = 96

// Stacked swirls can ring thousands of times a second, which would bring the page to a halt.
const max_started_at_once = 48

// `ms` is on the voyage's clock, and `pan` runs from -1 on the left to 1 on the right.
pub data Cue { sound: Sound, ms: Int, pan: F64 = 0.0 }

// `time` is in seconds, on the speaker's clock. `cuts_short` ends the channel's last sound then.
pub data Start { cue: Cue, time: F64, channel: Size, cuts_short: Bool }

// `end` is when its latest sound will have died away.
data Channel { number: Size, end: F64 = 0.0 }

// The channels are in the order that they were last used, so the first has the oldest sound.
pub type Mixer {
  channels: List<Channel>,
  timeline: Timeline = Timeline {},
  has_played: Bool = false,
}
  claim @channels.size == 96
  claim every later in 0..@channels.size {
    every earlier in 0..later { @channels[earlier].number != @channels[later].number }
  }

pub fn Mixer.new() -> Mixer {
  Mixer { channels: List.filled_by(channel_count, number => Channel { number }) }
}

// `clock` is the speaker's, which stands still unless it `is_running`.
pub fn Mixer.play(
  edit self,
  cues: [Cue],
  since_ms: Int,
  clock: F64,
  is_running: Bool = true,
) -> List<Start> {
  // Each cue is started once, in order, up to the limit.
  claim if is_running or not old @has_played {
    identical(result.map(start => start.cue), cues[..min(cues.size, 48)])
  } else {
    result.is_empty()
  }

  // The claims of `start` cover all that's cut short.
  claim identical(result.map(it => some(it)), Mixer.start.calls.map(call => call.result))

  // Cues would pile up in a speaker that's stopped. But the first may come while it's starting.
  if not is_running and @has_played { return [] }
  @timeline.align(F64(since_ms) / 1000.0, clock)
  var starts = List<Start>()
  for cue in cues[..min(cues.size, max_started_at_once)] { starts.push(@start(cue)) }
  starts
}

fn Mixer.start(edit self, cue: Cue) -> Start {
  // A sound is cut short just when all the channels are still sounding, and then it's the oldest.
  claim result.cuts_short == not any channel in old @channels { channel.end <= result.time }
  claim if result.cuts_short {
    result.channel == (old @channels)[0].number
  } else {
    any channel in old @channels {
      channel.number == result.channel and channel.end <= result.time
    }
  }

  // The new sound has its channel for its whole length, and the others are left as they were.
  spec was = old @channels
  spec taken = Channel { number: result.channel, end: result.time + cue.sound.seconds() }
  claim any i, channel in was {
    channel.number == result.channel and identical(@channels, was[..i] + was[i + 1..] + [taken])
  }

  time = @timeline.speaker_time(F64(cue.ms) / 1000.0)
  silent = @channels.find_where(channel => channel.end <= time)
  number = @channels.remove(silent else 0).number
  @channels.push(Channel { number, end: time + cue.sound.seconds() })
  @has_played = true
  Start { cue, time, channel: number, cuts_short: silent is none }
}
