// Where each year's males come from.
import ./frog { Frog, Traits }

// The wild males of the first spring. Each has a rival, so the first night shows them taking turns.
pub const founders: List<Frog> = [
  Frog { id: 0, name: "Pip", traits: Traits { hue: 84 }, size: 24, emerged_on: 30 },
  Frog { id: 1, name: "Wick", traits: Traits { hue: 150 }, size: 30, emerged_on: 33 },
  Frog { id: 2, name: "Sedge", traits: Traits { hue: 110 }, size: 41, emerged_on: 42 },
  Frog { id: 3, name: "Otis", traits: Traits { hue: 66, is_bold: true }, size: 44, emerged_on: 45 },
  Frog { id: 4, name: "Moss", traits: Traits { hue: 128 }, size: 49, emerged_on: 48 },
  Frog { id: 5, name: "Bruno", traits: Traits { hue: 168 }, size: 68, emerged_on: 62 },
  Frog { id: 6, name: "Gus", traits: Traits { hue: 96 }, size: 75, emerged_on: 70 },
]
