// Makes every sound that the page plays, sample by sample.
import math { pi, tau }
import random
import ./tuning { Note, Pitch, Scale, Voice }

// A sound that starts any faster than this clicks.
const attack_seconds = 0.003
const echo_seconds = 2.6
const squeak_seconds = 0.085
const thud_seconds = 0.22

// A sound is over once it has fallen to this share of its first level.
const silence = 0.001

pub type Sound = chime(Voice, Scale, Note, Pitch) | squeak | thud

// One of the pure tones in a struck sound. `ratio` is its pitch, as a multiple of the note's.
data Partial { ratio: F64, level: F64, seconds: F64 }

fn Partial.new(ratio: F64, level: F64, seconds: F64) -> Partial {
  Partial { ratio, level, seconds }
}

// Two partials that are almost in tune beat against each other, which makes a chime shimmer.
fn partials_of(voice: Voice) -> List<Partial> {
  match voice {
    :bell => [
      Partial(1.0, 0.42, 2.4), Partial(1.003, 0.14, 2.2), Partial(2.0, 0.2, 1.4),
      Partial(3.01, 0.1, 0.8), Partial(4.2, 0.07, 0.35), Partial(5.43, 0.05, 0.15),
    ]
    :glass => [
      Partial(1.0, 0.24, 2.0), Partial(2.0, 0.2, 2.8), Partial(2.007, 0.12, 2.8),
      Partial(4.0, 0.07, 1.2), Partial(8.93, 0.03, 0.2),
    ]
    :wood => [Partial(1.0, 0.68, 0.7), Partial(3.98, 0.24, 0.16), Partial(9.6, 0.07, 0.04)]
    :gong => [
      Partial(0.5, 0.3, 3.0), Partial(1.0, 0.32, 2.8), Partial(1.008, 0.12, 2.6),
      Partial(2.0, 0.12, 1.4), Partial(2.92, 0.07, 0.7), Partial(4.16, 0.04, 0.3),
    ]
  }
}

fn longest_of(partials: [Partial]) -> F64 { partials.map(it => it.seconds).max() else 0.0 }

// How long it lasts, unless it's cut short.
pub fn Sound.seconds(self) -> F64 {
  match self {
    :chime(voice, ..) => longest_of(partials_of(voice))
    :squeak => squeak_seconds
    :thud => thud_seconds
  }
}

// `rate` is the number of samples in a second.
pub fn Sound.samples(self, rate: F64) -> List<F32> {
  wave = match self {
    :chime(voice, scale, note, pitch) =>
      strike(partials_of(voice), scale.hertz(note, pitch: pitch), rate)
    :squeak => squeak(rate)
    :thud => strike([Partial(1.0, 0.5, thud_seconds), Partial(2.3, 0.2, 0.08)], 131.0, rate)
  }

  wave.map(sample => F32(sample))
}

fn sample_count(seconds: F64, rate: F64) -> Size { (seconds * rate).to_int_clamped(0, 10_000_000) }

fn strike(partials: [Partial], hertz: F64, rate: F64) -> List<F64> {
  var wave = List.filled(sample_count(longest_of(partials), rate), 0.0)
  for partial in partials {
    // A tone above half the rate would come out at the wrong pitch.
    if partial.ratio * hertz < rate / 2.0 { add_partial(edit wave, partial, hertz, rate) }
  }

  for i in 0..sample_count(attack_seconds, rate) { wave[i] *= F64(i) / (attack_seconds * rate) }
  wave
}

// A fading sine wave is a point that spirals inward, which is much cheaper than calling `sin`.
fn add_partial(edit wave: List<F64>, partial: Partial, hertz: F64, rate: F64) {
  angle = tau * partial.ratio * hertz / rate
  fade = silence.pow(1.0 / (partial.seconds * rate))
  (cos, sin) = (fade * angle.cos(), fade * angle.sin())
  var x = partial.level, y = 0.0
  for i in 0..sample_count(partial.seconds, rate) {
    wave[i] += y
    (x, y) = (x * cos - y * sin, x * sin + y * cos)
  }
}

// A reedy chirp that bends up to a G, which is in every scale.
fn squeak(rate: F64) -> List<F64> {
  count = sample_count(squeak_seconds, rate)
  var wave = List<F64>(), phase = 0.0
  for i in 0..count {
    swell = (pi * (F64(i) / F64(count)).sqrt()).sin()
    phase += tau * (654.0 + 130.0 * swell) / rate
    wave.push(swell * (0.2 * phase.sin() + 0.1 * (2.0 * phase).sin() + 0.05 * (3.0 * phase).sin()))
  }

  wave
}

// The echo of a single click over open water: soft noise that dies away.
pub fn echo_samples(rate: F64, seed: u64) -> List<F32> {
  count = sample_count(echo_seconds, rate)
  var noise = random.new(seed), wave = List<F32>(), softened = 0.0
  for i in 0..count {
    softened += 0.35 * (2.0 * noise.float() - 1.0 - softened)
    wave.push(F32(softened * silence.pow(F64(i) / F64(count))))
  }

  wave
}
