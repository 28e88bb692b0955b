import ./lineage { founders }

test "strangers' favorites come from the whole keyboard, and most are deep" {
  var rng = random.new(1)
  strangers = List
    .filled_by(500, _ => next_six(first_six, List.filled(6, none), edit rng))
    .flat_map(six => six[..])
  expect strangers.all(one => one.parents is none)
  expect Set.of(strangers.map(one => one.favorite)).size == 18

  // Three quarters of 3,000 should be in the keyboard's lower half.
  expect 2150 < strangers.count(one => one.favorite <= 9) < 2350
}

test "year after year, nobody has the name of another of her six, of last spring's or of a male" (
  seed: u8,
) {
  var rng = random.new(seed), six = first_six
  for _ in 0..20 {
    next = next_six(six, List.filled_by(6, place => founders.get(2 * place)), edit rng)
    males = founders.map(male => male.name) + lineage.spawn([], edit rng).map(egg => egg.name)
    taken = males + six.map(one => one.name) + next.map(one => one.name)
    expect Set.of(taken).size == 7 + 12 + 6 + 6
    six = next
  }
}
