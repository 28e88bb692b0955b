// Where each year's males come from.
import random { Rng }
import ./frog { Frog, Traits }
import ./tadpole { Egg }

pub const clutch_size = 12

// The wild males of the first spring. Each has a rival, so the first night shows them taking turns.
pub const founders: List<Frog> = [
  Frog { id: 0, name: "Pip", traits: Traits { hue: 84 }, size: 24, emerged_on: 30 },
  Frog { id: 1, name: "Wick", traits: Traits { hue: 150 }, size: 30, emerged_on: 33 },
  Frog { id: 2, name: "Sedge", traits: Traits { hue: 110 }, size: 41, emerged_on: 42 },
  Frog { id: 3, name: "Otis", traits: Traits { hue: 66, is_bold: true }, size: 44, emerged_on: 45 },
  Frog { id: 4, name: "Moss", traits: Traits { hue: 128 }, size: 49, emerged_on: 48 },
  Frog { id: 5, name: "Bruno", traits: Traits { hue: 168 }, size: 68, emerged_on: 62 },
  Frog { id: 6, name: "Gus", traits: Traits { hue: 96 }, size: 75, emerged_on: 70 },
]

const names = """
  Alder Barley Basil Bertie Bramble Burl Clem Cress Dab Duke Eddy Elmo Fen Fig Finn Flint Hob Hugo
  Ives Jasper Kip Lento Louis Marl Milo Mungo Ned Nib Olly Pebble Percy Quill Rollo Rufus Rush Silt
  Sorrel Tad Teal Toby Tuck Umber Vetch Wade Wally Yarrow Ziggy
  """

// The sons of a night's pairings. `fathers` has a male once for each female who chose him.
pub fn spawn(fathers: [Frog], edit rng: Rng) -> List<Egg> {
  unused = names.words().list().filter(name => fathers.all(father => father.name != name))
  var eggs = List<Egg>()
  for i, name in rng.sample(unused, clutch_size) {
    if fathers.is_empty() {
      eggs.push(Egg { name, traits: inherit(founders[i % founders.size].traits, edit rng) })
    } else {
      father = fathers[i % fathers.size]
      eggs.push(Egg { name, traits: inherit(father.traits, edit rng), father: father.name })
    }
  }

  eggs
}

// A son is nearly his father's color, and usually has his temper.
fn inherit(traits: Traits, edit rng: Rng) -> Traits {
  Traits {
    hue: (traits.hue + rng.between(-22, 22)).floor_mod(360),
    is_bold: rng.chance(if traits.is_bold { 0.6 } else { 0.2 }),
  }
}

test "each pairing has an equal share of the eggs, which take after their fathers" (seed: u8) {
  var rng = random.new(seed)
  (pip, bruno) = (founders[0], founders[5])
  eggs = spawn([bruno, pip, bruno], edit rng)
  expect eggs.count(egg => egg.father == "Bruno" and 146 <= egg.traits.hue <= 190) == 8
  expect eggs.count(egg => egg.father == "Pip" and 62 <= egg.traits.hue <= 106) == 4
  expect Set.of(eggs.map(egg => egg.name)).size == 12
}

test "after a night with no pairings, a wild clutch drifts in" {
  var rng = random.new(1)
  expect spawn([], edit rng).count(egg => egg.father is none) == 12
}
