// Frogs and nights for the other tests to use.
import random { Rng }
import ./daughters { first_six }
import ./frog { Frog, Traits }
import ./night { Night }
import ./point { Point }
import ./scenery { PadNumber, Scenery }
import ./voice { Millimeters }

pub fn frogs_of(sizes: [Millimeters], is_bold: Bool = false) -> List<Frog> {
  List.filled_by(sizes.size, id => Frog {
    id,
    name: "Frog {id}",
    traits: Traits { is_bold },
    size: sizes[id],
    emerged_on: 30,
  })
}

// These stones are too far from the outlet for a small male on one to be heard there.
pub const stones_upstream = Scenery {
  stones: [Point { x: 120, y: 260 }, Point { x: 170, y: 400 }, Point { x: 220, y: 300 }],
}

pub fn whole_night(sizes: [Millimeters], seed: u8, scenery: Scenery = Scenery {}) -> Night {
  var night = Night(frogs_of(sizes), first_six), rng = random.new(seed)
  night.begin()
  while night.hour == :dark { _ = night.step(scenery, edit rng) }
  night
}

// Males of these sizes, who have been summoned to these pads and have landed. It's still dusk.
pub fn seated_on(seats: [(Millimeters, PadNumber)], edit rng: Rng) -> Night {
  var night = Night(frogs_of(seats.map(seat => seat.0)), first_six)
  for number, (_, pad) in seats { night.summon(number, pad) }
  pass(edit night, 30, edit rng)
  night
}

pub fn pass(edit night: Night, beats: Int, edit rng: Rng) {
  for _ in 0..beats { _ = night.step(Scenery {}, edit rng) }
}
