// Summoning a male to a lily pad, through whole nights.
import random
import ./daughters { first_six }
import ./frog { Frog }
import ./night { Night, night_beats }
import ./samples { frogs_of, pass, seated_on }
import ./scenery { PadNumber, Scenery, pads }
import ./voice { Millimeters }

test "Gus crosses from pad 1 to pad 12 in 19 hops, in silence and for nothing, and sings G3 there" {
  var rng = random.new(1), night = seated_on([(75, 0)], edit rng)
  night.begin()
  pass(edit night, each(1..=16), edit rng)
  was = copy night.chorus.males[0]
  night.summon(0, 11)
  for _ in 0..19 {
    expect night.chorus.males[0].place != pads[11] and night.chorus.obstacle(0, 11) == :on_his_way
    expect night.step(Scenery {}, edit rng).is_empty()
  }

  landed = copy night.chorus.males[0]
  expect landed.place == pads[11] and landed.energy == was.energy and landed.frog == was.frog
  expect night.chorus.obstacle(0, 11) == :already_there

  pass(edit night, 16, edit rng)
  next = night.chorus.calls[1]
  expect next.from == pads[11] and voice.note_name(next.note) == "G3"
}

test "males who are called before they've chosen keep their pads from those who choose first" (
  seed: u8,
) {
  var night = Night(frogs_of(List.filled(12, 50)), first_six), rng = random.new(seed)
  night.summon(10, 11)
  night.summon(11, 12)
  pass(edit night, 50, edit rng)
  expect night.chorus.males[10..].map(male => male.place) == [pads[11], pads[12]]
  expect Set.of(night.chorus.males.map(male => male.place)).size == 12
}

test "a pad is refused while another male has it or is called to it, and two can still swap" {
  var rng = random.new(1), night = seated_on([(75, 0), (30, 11)], edit rng)
  before = copy night
  night.summon(0, 11)
  expect night == before and night.chorus.obstacle(0, 11) == :taken(1)

  night.summon(1, 6)
  expect night.chorus.obstacle(0, 6) == :taken(1)
  night.summon(0, 11)
  night.summon(1, 0)
  pass(edit night, 19, edit rng)
  expect night.chorus.males.map(male => male.place) == [pads[11], pads[0]]
}

test "a resting male comes, and his rest ends on the same beat as if he'd been left alone" {
  late = Frog { ..frogs_of([75])[0], emerged_on: 90 }
  var rng = random.new(1), left_alone = Night([late], first_six)
  left_alone.summon(0, 0)
  pass(edit left_alone, 30, edit rng)
  left_alone.begin()

  // He rests from beat 320 to 395, which is after the first of these trips and during the second.
  pass(edit left_alone, each(321, 386), edit rng)
  var called = copy left_alone
  called.summon(0, 11)
  expect called.chorus.males[0].mood == :resting
  while left_alone.chorus.males[0].mood == :resting {
    expect called.chorus.males[0].mood == :resting
    pass(edit left_alone, 1, edit rng)
    pass(edit called, 1, edit rng)
  }

  expect called.chorus.males[0].mood == :calling and called.chorus.now == 396
  pass(edit called, 19, edit rng)
  expect called.chorus.males[0].place == pads[11]
}

test "a puffed male comes, and is still puffed" {
  var rng = random.new(1), night = Night(frogs_of([75, 75], is_bold: true), first_six)
  night.begin()
  while night.hour == :dark and night.chorus.males[0].mood != :puffed {
    pass(edit night, 1, edit rng)
  }

  night.summon(0, 0)
  pass(edit night, 40, edit rng)
  song = night.chorus.males[0].last_call
  expect song?.from == pads[0] and song?.is_puffed == true
}

test "Moss lands on pad 1, though Otis was singing over him as he was called" {
  for seed in 0..200 {
    var rng = random.new(seed), night = seated_on([(49, 8), (44, 11)], edit rng)
    night.begin()
    pass(edit night, 1, edit rng)
    night.summon(0, 0)
    pass(edit night, 15, edit rng)
    expect night.chorus.males[0].clashes == 1 and night.chorus.males[0].place == pads[0]
  }
}

test "a male who has landed may move on if rivals crowd him" {
  var rng = random.new(1)
  var night = seated_on(List.filled_by(12, pad => (Millimeters(48), PadNumber(pad))), edit rng)
  night.begin()
  pass(edit night, 100, edit rng)
  expect night.chorus.males.any(male => male.perch != :pad(male.number))
}

test "a female who's approaching loses him as he crosses in silence, until she hears him again" {
  var rng = random.new(1), night = seated_on([(90, 11)], edit rng)
  night.begin()
  pass(edit night, 50, edit rng)
  expect night.females[0].interest == :approaching(0, 0)
  night.summon(0, 6)
  pass(edit night, 4, edit rng)
  night.summon(0, 9)
  pass(edit night, 4, edit rng)
  night.summon(0, 8)
  pass(edit night, 8, edit rng)
  expect night.females[0].interest == :listening
  pass(edit night, 16, edit rng)
  expect night.females[0].interest == :approaching(0, 0)
}

test "a trip that dawn overtakes is finished, but none is begun at dawn" {
  var rng = random.new(1), night = seated_on([(75, 0)], edit rng)
  night.begin()
  pass(edit night, night_beats - 1, edit rng)
  night.summon(0, 11)
  pass(edit night, 1, edit rng)
  expect night.hour == :dawn
  night.summon(0, 3)
  pass(edit night, 30, edit rng)
  expect night.chorus.males[0].place == pads[11]
}

test "however a crowd is called about, each goes straight to his latest pad, silent and unspent" (
  is_bold: Bool,
  seed: u8,
) {
  set_time_limit(120s)
  var rng = random.new(seed)
  sizes: List<Millimeters> = List.filled_by(rng.between(1, 12), _ => rng.between(40, 56))
  var night = Night(frogs_of(sizes, is_bold: is_bold), first_six)
  var trips = Map<Int, PadNumber>()
  for beat in 0..200 {
    if beat == 8 { night.begin() }
    while rng.chance(0.3) {
      (number, pad) = (rng.below(sizes.size), rng.below(pads.size))
      if night.chorus.obstacle(number, pad) is none { trips[number] = pad }
      night.summon(number, pad)
    }

    before = copy night.chorus.males
    begun = night.step(Scenery {}, edit rng)
    after = night.chorus.males
    for number, pad in trips {
      (was, male) = (before[number], after[number])
      expect male.place.distance(pads[pad]) <= max(0, was.place.distance(pads[pad]) - 32)
      expect male.place.distance(was.place) <= 34
      expect begun.all(made => made.caller != number) and male.frog == was.frog
      expect male.energy == was.energy + (if was.mood == :resting { 6 } else { 0 })
    }

    trips.retain((number, pad) => after[number].place != pads[pad])
    taken = after.filter_map(male => male.perch)
    expect Set.of(taken).size == taken.size
  }
}
