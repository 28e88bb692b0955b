// How much of a wave is at this frequency, as a Fourier transform would say.
fn strength_at(wave: [F64], hertz: F64) -> F64 {
  var real = 0.0, imaginary = 0.0
  for i, sample in wave {
    angle = tau * hertz * F64(i) / F64(sample_rate)
    real += sample * angle.cos()
    imaginary += sample * angle.sin()
  }

  real.hypot(imaginary)
}

test "a call sounds at its own note, and not at one nearby" {
  (size, is_puffed) = (each(20, 35, 36, 51, 52, 71, 72, 90), each(false, true))
  note = voice.natural_note(size) - (if is_puffed { 1 } else { 0 })
  wave = samples(:call(voice.voice_of(size), note, is_puffed))
  own = strength_at(wave, voice.hertz(note))
  for semitones in [-12, -5, -2, -1, 1, 2, 5] {
    expect own > strength_at(wave, voice.hertz(note) * (F64(semitones) / 12.0).exp2())
  }
}

test "a call lasts for just its beats" {
  expect Voice.all.map(kind => samples(:call(kind, 9, false)).size) == [15_360, 11_520, 7680, 3840]
}

test "no sound clips, or clicks at its ends" (sound: Sound) {
  wave = samples(sound)
  expect wave.all(sample => sample.abs() < 1.0) and wave.any(sample => sample.abs() > 0.3)
  expect wave[0].abs() < 0.01 and wave[wave.size - 1].abs() < 0.01
}
