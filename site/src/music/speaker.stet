// Plays sounds through the browser. It's a port, so that a test can listen in.
import browser
import ./mixer { Cue, Mixer, Start }
import ./synth { Sound, echo_samples }

// A sound that stopped all at once would click.
const fade_seconds = 0.02

pub port Speaker {
  // A browser only allows sound once this has been called from a click or a key press.
  wake()

  // From 0 to 1.
  set_volume(volume: F64)

  // `since_ms` is when the cues' frame began, so none of them is earlier.
  play(cues: [Cue], since_ms: Int)
}

var wiring: Wiring? = none

pub data BrowserSpeaker {}

pub BrowserSpeaker is Speaker {
  fn wake(self) {
    if speaker.wiring is none and window.supports("AudioContext") { speaker.wiring = Wiring() }
    if speaker.wiring is some(awake) { resume(awake.context) }
  }

  fn set_volume(self, volume: F64) {
    awake = speaker.wiring else return

    // Loudness seems to grow evenly when the gain grows by squares.
    awake.output.gain.set_target_at_time(volume * volume, awake.context.current_time, 0.01)
  }

  fn play(self, cues: [Cue], since_ms: Int) {
    claim play_if_awake.calls.size == 1
    claim before play_if_awake(passed) { identical(passed, cues) }

    play_if_awake(cues, since_ms)
  }
}

fn play_if_awake(cues: [Cue], since_ms: Int) {
  claim Wiring.play.calls.size == Int(old @wiring is not none)
  claim before Wiring.play(_, passed) { identical(passed, cues) }

  if edit @wiring is some(awake) { awake.play(cues, since_ms) }
}

action resume(context: AudioContext) {
  overlap if running

  // If the browser refuses, the next press asks again.
  await context.resume() catch _ {}
}

data Playing { source: AudioBufferSourceNode, fader: GainNode }

type Wiring {
  context: AudioContext,
  input: GainNode,
  output: GainNode,
  mixer: Mixer = Mixer(),
  buffers: Map<Sound, AudioBuffer> = Map(),
  // The latest sound on each channel.
  sources: Map<Size, Playing> = Map(),
}

// Sounds go both straight and through an echo to a compressor, which keeps a cascade from clipping.
fn Wiring.new() -> Wiring {
  context = AudioContext()
  (input, output) = (GainNode(context, gain: 0.3), GainNode(context, gain: 0.0))
  echo = ConvolverNode(context, buffer: echo_buffer(context))
  compressor = DynamicsCompressorNode(context, threshold: -14, knee: 10, ratio: 12)

  // Four containers can strike one chime in the same instant, which is too sudden for the
  // compressor. A limiter also makes all that it passes 1.1 dB louder, and `trim` takes that back.
  limiter = DynamicsCompressorNode(context, threshold: -2, knee: 0, ratio: 20, attack: 0)
  trim = GainNode(context, gain: 0.877)
  input.connect(compressor)
  input.connect(echo)
  echo.connect(compressor)
  compressor.connect(limiter)
  limiter.connect(trim)
  trim.connect(output)
  output.connect(context.destination)
  Wiring { context, input, output }
}

fn Wiring.play(edit self, cues: [Cue], since_ms: Int) {
  // The mixer is asked once, and each of its starts is carried out once, in order.
  claim before Mixer.play(_, asked) { identical(asked, cues) }
  claim Mixer.play.calls.size == 1
  claim last Mixer.play returned chosen and Wiring.carry_out.calls.size == chosen.size
  claim before Wiring.carry_out(_, next) {
    last Mixer.play returned chosen
      and identical(chosen.get(Wiring.carry_out.calls.size), some(next))
  }

  is_running = @context.state == :running
  starts = @mixer.play(cues, since_ms, @context.current_time, is_running: is_running)
  for start in starts { @carry_out(start) }
}

fn Wiring.carry_out(edit self, start: Start) {
  claim begin.calls.size == 1 and cut_short.calls.size == Int(start.cuts_short)
  claim before begin(_, time) { identical(time, start.time) }
  claim before cut_short(_, time) { identical(time, start.time) }

  // The sound that's cut short is the last one that began on the same channel.
  claim before cut_short(cut, _) { identical((old @sources).get(start.channel), some(cut)) }
  claim any begin(begun, _) returned _ { identical(@sources.get(start.channel), some(begun)) }

  source = AudioBufferSourceNode(@context, buffer: @buffer_for(start.cue.sound))
  panner = StereoPannerNode(@context, pan: start.cue.pan)
  playing = Playing { source, fader: GainNode(@context) }
  source.connect(playing.fader)
  playing.fader.connect(panner)
  panner.connect(@input)
  begin(playing, start.time)
  if start.cuts_short { cut_short(@sources[start.channel], start.time) }
  @sources[start.channel] = playing
}

// A claim can't name the browser's own calls, so it names these.
fn begin(playing: Playing, time: F64) { playing.source.start(time) }

fn cut_short(playing: Playing, time: F64) {
  playing.fader.gain.set_value_at_time(1.0, time)
  playing.fader.gain.linear_ramp_to_value_at_time(0.0, time + fade_seconds)
  playing.source.stop(time + fade_seconds)
}

fn Wiring.buffer_for(edit self, sound: Sound) -> AudioBuffer {
  if @buffers.get(sound) is some(known) { return known }
  buffer = buffer_of(@context, [sound.samples(@context.sample_rate)])
  @buffers[sound] = buffer
  buffer
}

// Each ear gets different noise, which makes the echo sound wide.
fn echo_buffer(context: AudioContext) -> AudioBuffer {
  buffer_of(context, [echo_samples(context.sample_rate, 1), echo_samples(context.sample_rate, 2)])
}

fn buffer_of(context: AudioContext, channels: [List<F32>]) -> AudioBuffer {
  buffer = context.create_buffer(channels.size, channels[0].size, context.sample_rate)
  for i, samples in channels { buffer.copy_to_channel(samples, i) }
  buffer
}
