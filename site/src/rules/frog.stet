// A grown male, as his summer left him.
import ./voice { Millimeters, Note, Voice }

pub const summer_days = 90
pub const full_energy = 1000

pub type Day = Int where 0 <= it <= summer_days
pub type Energy = Int where 0 <= it <= full_energy
pub type Hue = Int where 0 <= it < 360

// What a father passes on. A bold male would rather puff himself up than give way to a rival.
pub data Traits { hue: Hue = 110, is_bold: Bool = false }

// `id` is that of the tadpole that he was, and `emerged_on` is the day that he left the water.
pub data Frog { id: Int, name: Text, traits: Traits, size: Millimeters, emerged_on: Day }

// His pitch isn't stored anywhere, so it can't disagree with his size.
pub fn Frog.note(self) -> Note { voice.natural_note(@size) }

pub fn Frog.voice(self) -> Voice { voice.voice_of(@size) }

// The energy that he brings to the chorus. An early frog has had longer to fatten on land.
pub fn Frog.stamina(self) -> Energy { min(full_energy, 1180 - 6 * @emerged_on) }

test "an early frog has more stamina than a late one" {
  early = Frog { id: 0, name: "Pip", traits: Traits {}, size: 24, emerged_on: 28 }
  expect early.stamina() == 1000
  expect Frog { ..early, emerged_on: 90 }.stamina() == 640
}
