const rate = 16_000.0

// How strongly one pitch sounds in the first quarter of a second.
fn strength_at(wave: [F32], hertz: F64) -> F64 {
  var x = 0.0, y = 0.0
  for i, sample in wave[..4000] {
    angle = tau * hertz * F64(i) / rate
    x += F64(sample) * angle.cos()
    y += F64(sample) * angle.sin()
  }

  x.hypot(y)
}

test "an A4 sounds at 440 hertz in every voice, and not a semitone to either side" {
  voice: Voice = each(:bell, :glass, :wood, :gong)
  wave = Sound.chime(voice, :major, 4, :middle).samples(rate)
  expect strength_at(wave, 440.0) > 10.0 * strength_at(wave, each(415.3, 466.2))
}

test "a low or high chime sounds an octave away, in the same voice" {
  voice: Voice = each(:bell, :glass, :wood, :gong)
  (a4, a5) = (Sound.chime(voice, :major, 4, :middle), Sound.chime(voice, :major, 9, :middle))
  expect Sound.chime(voice, :major, 9, :low).samples(rate) == a4.samples(rate)
  expect Sound.chime(voice, :major, 4, :high).samples(rate) == a5.samples(rate)
}

test "every sound can be heard, never clips, and starts and ends without a click" (sound: Sound) {
  wave = sound.samples(rate)
  expect wave.all(sample => sample.abs() <= 1.0) and wave.any(sample => sample > 0.2)
  expect wave[0] == 0.0 and wave[wave.size - 1].abs() < 0.002
}

test "a sound lasts as long as it says" (sound: Sound) {
  expect F64(sound.samples(rate).size).is_near(sound.seconds() * rate, 1.0)
}

test "the echo dies away" {
  wave = echo_samples(rate, 1)
  expect wave[..1000].any(it => it > 0.3) and wave[wave.size - 1000..].all(it => it.abs() < 0.002)
}
