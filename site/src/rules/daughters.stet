// Where each year's females come from.
import random { Rng }
import ./frog { Frog }
import ./voice { Key, highest_note }

pub const female_count = 6

pub data Parents { mother: Text, father: Text }

// What's known of a female before she arrives. A stranger's parents aren't.
pub data Profile { name: Text, favorite: Key, parents: Parents? = none }

// A spring's females, in order of arrival. Their names are tested as a save is read.
pub type Six = [Profile; female_count] where have_own_names(it)

fn have_own_names(six: [Profile]) -> Bool {
  six.all(one => six.count(other => other.name == one.name) == 1)
}

pub const first_six: Six = [
  Profile { name: "Ivy", favorite: 6 },
  Profile { name: "Wren", favorite: 13 },
  Profile { name: "Hazel", favorite: 2 },
  Profile { name: "Fern", favorite: 11 },
  Profile { name: "Iris", favorite: 5 },
  Profile { name: "Poppy", favorite: 16 },
]

// They're short, to fit under the keyboard, and no male has any of them.
const names = """
  Aster Avis Bryony Clover Dahlia Daisy Dot Elsie Flora Gilly Holly Ida Juno Lark Laurel Lily Lotus
  Mabel Maple Myrtle Nell Olive Opal Pansy Pearl Posy Rosa Rue Sage Tansy Una Violet Willow Zinnia
  """

pub fn Profile.daughters_favorite(self, father: Frog) -> Key {
  spec from_mother = (result - @favorite).abs()
  spec from_father = (result - father.note()).abs()

  // It's between the two, and if it can't be just halfway, it's nearer to him.
  claim from_mother + from_father == (@favorite - father.note()).abs()
  claim from_mother == from_father or from_mother == from_father + 1

  father.note() + (@favorite - father.note()) / 2
}

// Whoever takes her place next spring: her daughter by her mate, or else a stranger.
fn Profile.successor(self, mate: Frog?, name: Str, edit rng: Rng) -> Profile {
  father = mate else {
    // The lower of two draws makes most like a deep voice, and a few a high one.
    return Profile { name, favorite: 1 + min(rng.below(highest_note), rng.below(highest_note)) }
  }

  parents = Parents { mother: @name, father: father.name }
  Profile { name, favorite: @daughters_favorite(father), parents }
}

// `mates` has the male that each of `mothers` chose, if she did.
pub fn next_six(mothers: Six, mates: [Frog?], edit rng: Rng) -> Six {
  unused = names.words().list().filter(name => mothers.all(mother => mother.name != name))
  given = rng.sample(unused, female_count)
  var next: [Profile; female_count] = mothers
  for place in 0..female_count {
    next[place] = mothers[place].successor(mates[place], given[place], edit rng)
  }

  next
}
