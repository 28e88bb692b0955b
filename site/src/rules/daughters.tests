import ./female { Female }
import ./lineage { founders }
import ./night { Night, replace_females }
import ./scenery { Scenery }

test "strangers' favorites come from the whole keyboard, and most are deep" {
  var rng = random.new(1)
  strangers = List
    .filled_by(500, _ => next_six(first_six, List.filled(6, none), edit rng))
    .flat_map(six => six[..])
  expect strangers.all(one => one.parents is none)
  expect Set.of(strangers.map(one => one.favorite)).size == 18

  // Three quarters of 3,000 should be in the keyboard's lower half.
  expect 2150 < strangers.count(one => one.favorite <= 9) < 2350
}

test "year after year, nobody has the name of another of her six, of last spring's or of a male" (
  seed: u8,
) {
  var rng = random.new(seed), six = first_six
  for _ in 0..20 {
    next = next_six(six, List.filled_by(6, place => founders.get(2 * place)), edit rng)
    males = founders.map(male => male.name) + lineage.spawn([], edit rng).map(egg => egg.name)
    taken = males + six.map(one => one.name) + next.map(one => one.name)
    expect Set.of(taken).size == 7 + 12 + 6 + 6
    six = next
  }
}

test "five who chose leave daughters in their places, and one who's still approaching doesn't" {
  (wick, otis, bruno, gus) = (1, 3, 5, 6)
  var frogs = lineage.founders, rng = random.new(1)
  frogs[bruno].traits.is_bold = true
  var night = Night(frogs, first_six)
  night.begin()
  while night.hour == :dark and night.chorus.males[bruno].mood != :puffed {
    _ = night.step(Scenery {}, edit rng)
  }

  expect night.chorus.males[bruno].note() == 5

  var females = List<Female>()
  for number, male in [wick, bruno, gus, otis, gus] {
    females.push(Female { number, profile: first_six[number], interest: :chose(male) })
  }

  females.push(Female { number: 5, profile: first_six[5], interest: :approaching(wick, 15) })
  replace_females(edit night, females)
  next = night.next_females(edit rng)
  expect next[..5].map(one => voice.note_name(one.favorite)) == ["A4", "E4", "E3", "C5", "G3"]
  expect next[1].parents == Parents { mother: "Wren", father: "Bruno" } and next[5].parents is none
  expect lineage.spawn(night.fathers(), edit rng).size == 12
}
