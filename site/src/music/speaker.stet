// Plays sounds through the browser. It's a port, so that a test can listen in.
import browser
import ./synth { Sound, echo_samples }
import ./timeline { Timeline }

// Beyond this many sounds at once, the oldest is cut short to make way.
const max_sounding = 96

// Stacked swirls can ring thousands of times a second, which would bring the page to a halt.
const max_started_at_once = 48

// `ms` is on the voyage's clock, and `pan` runs from -1 on the left to 1 on the right.
pub data Cue { sound: Sound, ms: Int, pan: F64 = 0.0 }

pub port Speaker {
  // A browser only allows sound once this has been called from a click or a key press.
  wake()

  // From 0 to 1.
  set_volume(volume: F64)
  play(cues: [Cue], now_ms: Int)
}

var mixer: Mixer? = none

pub data BrowserSpeaker {}

pub BrowserSpeaker is Speaker {
  fn wake(self) {
    if speaker.mixer is none and window.supports("AudioContext") { speaker.mixer = Mixer() }
    if speaker.mixer is some(awake) { resume(awake.context) }
  }

  fn set_volume(self, volume: F64) {
    awake = speaker.mixer else return

    // Loudness seems to grow evenly when the gain grows by squares.
    awake.output.gain.set_target_at_time(volume * volume, awake.context.current_time, 0.01)
  }

  fn play(self, cues: [Cue], now_ms: Int) {
    if edit speaker.mixer is some(awake) { awake.play(cues, now_ms) }
  }
}

action resume(context: AudioContext) {
  overlap if running

  // If the browser refuses, the next press asks again.
  await context.resume() catch _ {}
}

type Mixer {
  context: AudioContext,
  input: GainNode,
  output: GainNode,
  timeline: Timeline = Timeline {},
  buffers: Map<Sound, AudioBuffer> = Map(),
  sounding: Deque<AudioBufferSourceNode> = Deque(),
}

// Sounds go both straight and through an echo to a compressor, which keeps a cascade from clipping.
fn Mixer.new() -> Mixer {
  context = AudioContext()
  (input, output) = (GainNode(context, gain: 0.3), GainNode(context, gain: 0.0))
  echo = ConvolverNode(context, buffer: echo_buffer(context))
  compressor = DynamicsCompressorNode(context, threshold: -14, knee: 10, ratio: 12)
  input.connect(compressor)
  input.connect(echo)
  echo.connect(compressor)
  compressor.connect(output)
  output.connect(context.destination)
  Mixer { context, input, output }
}

fn Mixer.play(edit self, cues: [Cue], now_ms: Int) {
  // Cues would pile up in a context that's stopped. But the first may come while it's starting.
  if @context.state != :running and not @sounding.is_empty() { return }
  @timeline.align(F64(now_ms) / 1000.0, @context.current_time)
  for cue in cues[..min(cues.size, max_started_at_once)] { @start(cue) }
}

fn Mixer.start(edit self, cue: Cue) {
  source = AudioBufferSourceNode(@context, buffer: @buffer_for(cue.sound))
  panner = StereoPannerNode(@context, pan: cue.pan)
  source.connect(panner)
  panner.connect(@input)
  time = max(@timeline.speaker_time(F64(cue.ms) / 1000.0), 0.0)
  source.start(time)
  @sounding.push_back(source)
  if @sounding.size > max_sounding and @sounding.pop_front() is some(oldest) { oldest.stop(time) }
}

fn Mixer.buffer_for(edit self, sound: Sound) -> AudioBuffer {
  if @buffers.get(sound) is some(known) { return known }
  buffer = buffer_of(@context, [sound.samples(@context.sample_rate)])
  @buffers[sound] = buffer
  buffer
}

// Each ear gets different noise, which makes the echo sound wide.
fn echo_buffer(context: AudioContext) -> AudioBuffer {
  buffer_of(context, [echo_samples(context.sample_rate, 1), echo_samples(context.sample_rate, 2)])
}

fn buffer_of(context: AudioContext, channels: [List<F32>]) -> AudioBuffer {
  buffer = context.create_buffer(channels.size, channels[0].size, context.sample_rate)
  for i, samples in channels { buffer.copy_to_channel(samples, i) }
  buffer
}
