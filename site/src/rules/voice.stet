// How a frog's body sets his voice.

// A frog's length from snout to vent.
pub type Millimeters = Int where 20 <= it <= 90

// A step of the scale, counted upward. The scale is pentatonic, so that any chorus is in tune.
pub type Note = Int where 0 <= it <= highest_note

pub const highest_note = 18

// A note on the keyboard, which has just those that a frog can sing without puffing up.
pub type Key = Int where 1 <= it <= highest_note

// The chorus keeps time in beats, and every voice's rhythm fits into a bar of them.
pub const beat_ms = 160
pub const beats_per_bar = 16

// A call lasts for `beats`, and comes round again every `period` beats.
pub table Voice | beats: Int | period: Int | singer: Str {
  boom          | 4          | 16          | "boomer"
  croak         | 3          | 16          | "croaker"
  ribbit        | 2          | 8           | "ribbiter"
  peep          | 1          | 4           | "peeper"
}

pub table voice_of(size: Millimeters) -> Voice {
  20..=35 => :peep
  36..=51 => :ribbit
  52..=71 => :croak
  else    => :boom
}

// Note 0 is left for the largest frogs to reach by puffing up.
pub fn natural_note(size: Millimeters) -> Note {
  claim result >= 1

  highest_note - (size - 20) / 4
}

const scale_semitones = [0, 2, 5, 7, 9]
const scale_letters: List<Text> = ["G", "A", "C", "D", "E"]

// The note's number in MIDI, where middle C is 60.
fn semitone(note: Note) -> Int { 43 + 12 * (note / 5) + scale_semitones[note % 5] }

pub fn hertz(note: Note) -> F64 { 440.0 * (F64(semitone(note) - 69) / 12.0).exp2() }

pub fn note_name(note: Note) -> Text { "{scale_letters[note % 5]}{semitone(note) / 12 - 1}" }

// Notes this close blur together, which makes rivals of those who sing them.
pub fn are_similar(a: Note, b: Note) -> Bool { -2 <= a - b <= 2 }

pub proof fn bigger_is_deeper(smaller: Millimeters, bigger: Millimeters) {
  claim if smaller <= bigger {
    semitone(natural_note(bigger)) <= semitone(natural_note(smaller))
  }

  claim if smaller + 4 <= bigger {
    semitone(natural_note(bigger)) < semitone(natural_note(smaller))
  }
}

expect note_name(natural_note(20)) == "D6" and note_name(natural_note(90)) == "A2"
expect note_name(natural_note(48)) == "A4" and hertz(natural_note(48)) == 440.0
expect note_name(7) == "C4" and hertz(7).is_near(261.63, 0.01)
expect are_similar(5, 7) and are_similar(7, 5) and not are_similar(5, 8) and not are_similar(8, 5)
expect Voice.all.all(voice => beats_per_bar % voice.period == 0 and voice.beats < voice.period)

test "each note is higher than the one before" {
  note = each(0..highest_note)
  expect hertz(note) < hertz(note + 1)
}
