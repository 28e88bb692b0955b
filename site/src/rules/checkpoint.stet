// All that's carried from one season into the next, which is also all that's saved.
import json { Json }
import ./daughters { Six }
import ./frog { Frog }
import ./lineage { clutch_size }
import ./notebook { Notebook }
import ./scenery { Scenery }
import ./tadpole { Egg }

// These limits are tested as a save is read, so not even an edited one can double a frog.
type Eggs = List<Egg> where it.size <= clutch_size
type Frogs = List<Frog> where are_from_one_clutch(it)
type Year = Int where it >= 1

fn are_from_one_clutch(frogs: [Frog]) -> Bool {
  frogs.all(one => 0 <= one.id < clutch_size and frogs.count(other => other.id == one.id) == 1)
}

pub type Opening = spring(Frogs) | summer(Eggs)

// `females` are those of this spring, or in summer those of the next.
pub data Checkpoint {
  year: Year = 1,
  opening: Opening = :spring(lineage.founders),
  layout: Scenery = Scenery {},
  book: Notebook = Notebook {},
  females: Six = daughters.first_six,
}

pub Checkpoint is Json

// If any stone is out of place, this has all three where a new pond does.
pub fn Checkpoint.mended(self) -> Checkpoint {
  // Putting the stones back loses nothing else.
  claim identical(self, Checkpoint {
    ..result,
    layout: Scenery { ..result.layout, stones: @layout.stones },
  })

  claim result.layout.stones == @layout.stones or result.layout.stones == Scenery {}.stones

  var whole = copy self
  if not @layout.are_stones_in_place() { whole.layout.stones = Scenery {}.stones }
  whole
}

test "a save reads back, unless two of its frogs came from one tadpole" {
  saved = json.encode(Checkpoint {})
  expect json.try_decode<Checkpoint>(saved) == Checkpoint {}
  expect json.try_decode<Checkpoint>(saved.replace(`"id":1`, `"id":0`)) is none
}

test "nor does it if two females have one name, or a favorite isn't on the keyboard" {
  (was, edited) = each(("Wren", "Ivy"), (`"favorite":2`, `"favorite":0`))
  expect json.try_decode<Checkpoint>(json.encode(Checkpoint {}).replace(was, edited)) is none
}
