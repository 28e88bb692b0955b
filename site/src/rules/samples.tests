// Frogs and nights for the other tests to use.
import random
import ./daughters { first_six }
import ./frog { Frog, Traits }
import ./night { Night }
import ./point { Point }
import ./scenery { Scenery }
import ./voice { Millimeters }

pub fn frogs_of(sizes: [Millimeters], is_bold: Bool = false) -> List<Frog> {
  List.filled_by(sizes.size, id => Frog {
    id,
    name: "Frog {id}",
    traits: Traits { is_bold },
    size: sizes[id],
    emerged_on: 30,
  })
}

// These stones are too far from the outlet for a small male on one to be heard there.
pub const stones_upstream = Scenery {
  stones: [Point { x: 120, y: 260 }, Point { x: 170, y: 400 }, Point { x: 220, y: 300 }],
}

pub fn whole_night(sizes: [Millimeters], seed: u8, scenery: Scenery = Scenery {}) -> Night {
  var night = Night(frogs_of(sizes), first_six), rng = random.new(seed)
  night.begin()
  while night.hour == :dark { _ = night.step(scenery, edit rng) }
  night
}
