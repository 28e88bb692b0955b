// Works out every sample of every sound. Nothing is recorded.
import math { pi, tau }
import ../rules/voice { Note, Voice, beat_ms }

pub const sample_rate = 24_000

// A tadpole blows a bubble as he eats, at the pitch of the frog that he'd make.
pub type Sound = call(voice: Voice, note: Note, is_puffed: Bool) | bubble(note: Note)

// A frog's cords buzz, his throat favors the overtones near `formant` hertz, and a valve chops the
// buzz into `pulses` a second, as deeply as `rasp` says. Each syllable slides up to its pitch from
// `scoop` below it.
data Throat { formant: F64, overtones: F64, pulses: F64, rasp: F64, scoop: F64 }

table throat_of(kind: Voice) -> Throat {
  :boom   => Throat { formant: 520.0, overtones: 1.0, pulses: 27.0, rasp: 0.35, scoop: 0.1 }
  :croak  => Throat { formant: 950.0, overtones: 0.9, pulses: 19.0, rasp: 0.95, scoop: 0.06 }
  :ribbit => Throat { formant: 1500.0, overtones: 0.7, pulses: 62.0, rasp: 0.8, scoop: 0.14 }
  :peep   => Throat { formant: 2300.0, overtones: 0.2, pulses: 90.0, rasp: 0.1, scoop: 0.2 }
}

// Where each syllable starts and ends, as fractions of the call. A boomer says "jug-o-rum".
table syllables_of(kind: Voice) -> List<(F64, F64)> {
  :boom   => [(0.0, 0.22), (0.25, 0.42), (0.44, 1.0)]
  :croak  => [(0.0, 0.95)]
  :ribbit => [(0.0, 0.4), (0.5, 0.85)]
  :peep   => [(0.0, 0.85)]
}

pub fn samples(sound: Sound) -> List<F64> {
  match sound {
    :call(kind, note, is_puffed) =>
      with_peak(call(kind, note, is_puffed), if kind == :peep { 0.4 } else { 0.9 })
    :bubble(note) => with_peak(bubble(note), 0.5)
  }
}

fn call(kind: Voice, note: Note, is_puffed: Bool) -> List<F64> {
  var throat = throat_of(kind)
  if is_puffed { throat.overtones *= 2.0 }

  var wave = List.filled(kind.beats * beat_ms * sample_rate / 1000, 0.0)
  length = F64(wave.size)
  for (from, to) in syllables_of(kind) {
    (first, last) = ((from * length).to_int_clamped(), (to * length).to_int_clamped())
    write_syllable(edit wave[first..last], voice.hertz(note), throat)
  }

  wave
}

fn write_syllable(edit wave: [F64], hertz: F64, throat: Throat) {
  cycle = one_cycle(hertz, throat)
  var phase = 0.0
  for i in 0..wave.size {
    (seconds, progress) = (F64(i) / F64(sample_rate), F64(i) / F64(wave.size))
    phase += hertz * (1.0 - throat.scoop * (-12.0 * progress).exp()) / F64(sample_rate)
    buzz = cycle[(phase * F64(cycle.size)).to_int_clamped() % cycle.size]
    valve = 1.0 - throat.rasp * (1.0 - pulse((seconds * throat.pulses).floor_mod(1.0)))
    wave[i] = buzz * valve * (pi * progress.pow(0.7)).sin().pow(0.7)
  }
}

// One cycle of the buzz, so that its harmonics needn't be added up again for every sample.
fn one_cycle(hertz: F64, throat: Throat) -> List<F64> {
  var cycle = List.filled(1024, 0.0)
  for harmonic in 1..=(4500.0 / hertz).to_int_clamped(1, 18) {
    octaves_off = (F64(harmonic) * hertz / throat.formant).log2()
    overtone = (-2.5 * octaves_off * octaves_off).exp() + 0.6 / F64(harmonic)
    strength = if harmonic == 1 { 1.0 } else { throat.overtones * overtone }

    // Staggering the harmonics keeps their peaks apart, which makes a fuller sound.
    stagger = 0.4 * F64(harmonic * harmonic)
    for i in 0..cycle.size {
      cycle[i] += strength * (tau * F64(harmonic * i) / F64(cycle.size) + stagger).sin()
    }
  }

  cycle
}

// Rises quickly from 0 to 1 and falls slowly back, as `progress` goes from 0 to 1.
fn pulse(progress: F64) -> F64 { (pi * progress.sqrt()).sin().powi(4) }

fn bubble(note: Note) -> List<F64> {
  List.filled_by(sample_rate / 3, i => {
    seconds = F64(i) / F64(sample_rate)
    angle = tau * voice.hertz(note) * (seconds + 0.008 * (-60.0 * seconds).exp())
    (angle.sin() + 0.4 * (2.0 * angle).sin()) * min(1.0, seconds * 250.0) * (-18.0 * seconds).exp()
  })
}

fn with_peak(wave: [F64], peak: F64) -> List<F64> {
  loudest = wave.map(sample => sample.abs()).max() else panic("a sound has no samples")
  wave.map(sample => sample * peak / loudest)
}
