import ./daughters { Parents, first_six }
import ./lineage
import ./notebook
import ./point { Point }
import ./samples { frogs_of, stones_upstream, whole_night }
import ./scenery { pads }
import ./voice { Millimeters }

test "nobody sings before the night is begun, or after dawn" {
  var dusk = Night(frogs_of([24]), first_six), dawn = whole_night([24], 1), rng = random.new(1)
  dawn.begin()
  for _ in 0..100 {
    expect dusk.step(Scenery {}, edit rng).is_empty() and dawn.step(Scenery {}, edit rng).is_empty()
  }

  expect dawn.chorus.males[0].calls_made > 100
}

test "a lone boomer draws every female" {
  night = whole_night([90], 1)
  expect night.fathers() == List.filled(6, night.chorus.males[0].frog)
}

test "a voice that doesn't carry downstream draws none" {
  night = whole_night([20], 1, scenery: stones_upstream)
  expect night.chorus.males[0].perch is some(:stone(_))
  expect night.females.size == 6 and night.fathers().is_empty() and night.winner() is none
}

test "the winner has the most mates, and size only breaks a tie" {
  var night = Night(frogs_of([30, 60, 45, 90]), first_six)
  for male in [0, 0, 1, 1, 2, 2, 3] {
    night.females.push(Female {
      number: night.females.size,
      profile: first_six[0],
      interest: :chose(male),
    })
  }

  expect night.winner()?.number == 1
}

test "an empty pond goes straight to dawn" { expect whole_night([], 1).chorus.now == 0 }

type Brood = List<Millimeters> where it.size <= 12

test "in any chorus, no male sings over himself or shares a perch" (
  sizes: Brood,
  is_bold: Bool,
  seed: u8,
) {
  var night = Night(frogs_of(sizes, is_bold: is_bold), first_six), rng = random.new(seed)
  var quiet_from = List.filled(sizes.size, 0)
  night.begin()
  while night.hour == :dark {
    for made in night.step(Scenery {}, edit rng) {
      expect made.start >= quiet_from[made.caller]
      quiet_from[made.caller] = made.end()
    }

    taken = night.chorus.males.filter_map(male => male.perch)
    expect Set.of(taken).size == taken.size
  }
}

test "males who are screened by reeds hear no rival, and draw no female" {
  // The males will take two of the stones, and these clumps are just in front of all three.
  (upper, lower) = (Point { x: 780, y: 250 }, Point { x: 550, y: 512 })
  screened = Scenery { reeds: [upper, upper, lower, lower, Point { x: 335, y: 180 }] }
  (open, hidden) = (whole_night([90, 90], 1), whole_night([90, 90], 1, scenery: screened))
  expect open.chorus.males.any(male => male.clashes > 0) and not open.fathers().is_empty()
  expect hidden.chorus.males.all(male => male.clashes == 0) and hidden.fathers().is_empty()
}

// A lone boomer on the third stone, who calls on beats 0, 16, 32, 48 and so on. The first female
// arrives on beat 47.
fn boomer_until(beat: Int, scenery: Scenery, edit rng: Rng) -> Night {
  var night = Night(frogs_of([90]), first_six)
  for _ in 0..50 { _ = night.step(scenery, edit rng) }
  night.begin()
  for _ in 0..beat { _ = night.step(scenery, edit rng) }
  night
}

test "a female doesn't hear the calls that were made before she came" {
  var rng = random.new(1), night = boomer_until(48, Scenery {}, edit rng)
  expect night.females[0].interest == :listening
  _ = night.step(Scenery {}, edit rng)
  expect night.females[0].interest == :approaching(0, 0)
}

test "when the reeds are moved away, she has to wait for his next call" {
  screened = Scenery { reeds: [Point { x: 880, y: 470 }; 5] }
  var rng = random.new(1), night = boomer_until(56, screened, edit rng)
  for _ in 56..64 {
    _ = night.step(Scenery {}, edit rng)
    expect night.females[0].interest == :listening
  }

  _ = night.step(Scenery {}, edit rng)
  expect night.females[0].interest == :approaching(0, 0)
}

test "reeds on a female keep her from hearing a call" {
  var rng = random.new(1), night = boomer_until(48, Scenery {}, edit rng), scenery = Scenery {}
  for number in 0..2 { scenery.reeds[number] = night.females[0].swimmer.place }
  _ = night.step(scenery, edit rng)
  expect night.females[0].heard.is_empty() and night.females[0].interest == :listening
}

test "with a male on each favorite, over three quarters of the females take theirs" {
  set_time_limit(120s)
  nights = List.filled_by(20, seed => whole_night([68, 40, 84, 48, 72, 28], u8(seed)))
  matches = nights.sum(
    night => night.females.count(
      female => female.interest is :chose(male)
        and night.chorus.males[male].frog.note() == female.profile.favorite
    )
  )
  expect matches > 90
}

test "females who pair with a male at the water's edge stay in the water" {
  shore = [Point { x: 505, y: 530 }, Point { x: 700, y: 495 }, Point { x: 860, y: 370 }]
  night = whole_night([90], u8(each(0..4)), scenery: Scenery { stones: shore })
  expect night.fathers().size == 6
  expect night.females.all(female => pond.is_in_pond(female.swimmer.place))
}

test "five who chose leave daughters in their places, and one who's still approaching doesn't" {
  (wick, otis, bruno, gus) = (1, 3, 5, 6)
  var frogs = lineage.founders, rng = random.new(1)
  frogs[bruno].traits.is_bold = true
  var night = Night(frogs, first_six)
  night.begin()
  while night.hour == :dark and night.chorus.males[bruno].mood != :puffed {
    _ = night.step(Scenery {}, edit rng)
  }

  expect night.chorus.males[bruno].note() == 5

  night.females.clear()
  for number, male in [wick, bruno, gus, otis, gus] {
    night.females.push(Female { number, profile: first_six[number], interest: :chose(male) })
  }

  night.females.push(Female { number: 5, profile: first_six[5], interest: :approaching(wick, 15) })
  next = night.next_females(edit rng)
  expect next[..5].map(one => voice.note_name(one.favorite)) == ["A4", "E4", "E3", "C5", "G3"]
  expect next[1].parents == Parents { mother: "Wren", father: "Bruno" } and next[5].parents is none
  expect lineage.spawn(night.fathers(), edit rng).size == 12
}

test "once she has chosen, reeds on her mate leave her ranking as it was" {
  var night = Night(lineage.founders, first_six), rng = random.new(1)
  night.begin()
  while night.hour == :dark and night.mate_of(0) is none { _ = night.step(Scenery {}, edit rng) }

  ranking = copy night.females[0].ranking
  mate = copy night.chorus.males[ranking[0].male]
  for _ in 0..32 { _ = night.step(Scenery { reeds: [mate.place; 5] }, edit rng) }
  expect night.females[0].heard.all(made => made.caller != mate.number)
  expect night.females[0].ranking == ranking and ranking.size == 3
}

test "six who each choose a male born to their favorite are made for each other, puffed or not" {
  // Each has a rival, and all are bold. Iris chooses the 72 mm male, the 68 mm one or nobody.
  var night = Night(frogs_of([68, 40, 84, 48, 72, 28, 24, 80], is_bold: true), first_six)
  var rng = random.new(1)
  night.begin()
  for _ in 0..40 { _ = night.step(Scenery {}, edit rng) }
  expect night.chorus.males[..6].any(male => male.mood == :puffed)

  iris: female.Interest = each(:chose(4), :chose(0), :approaching(4, 15), :listening)
  for number, profile in first_six {
    night.females.push(Female {
      number,
      profile,
      interest: if number == 4 { iris } else { :chose(number) },
    })
  }

  var book = notebook.Notebook {}
  book.record(1, night)
  expect book.feats.has(:matched) == (iris == :chose(4))
}

// Males of these sizes, who have been called to these pads and have landed. It's still dusk.
fn seated_on(seats: [(Millimeters, PadNumber)], edit rng: Rng) -> Night {
  var night = Night(frogs_of(seats.map(seat => seat.0)), first_six)
  for number, (_, pad) in seats { night.summon(number, pad) }
  night.pass(30, edit rng)
  night
}

fn Night.pass(edit self, beats: Int, edit rng: Rng) {
  for _ in 0..beats { _ = @step(Scenery {}, edit rng) }
}

test "Gus crosses from pad 1 to pad 12 in 19 hops, in silence and for nothing, and sings G3 there" {
  var rng = random.new(1), night = seated_on([(75, 0)], edit rng)
  night.begin()
  night.pass(each(1..=16), edit rng)
  was = copy night.chorus.males[0]
  night.summon(0, 11)
  for _ in 0..19 {
    expect night.chorus.males[0].place != pads[11] and night.chorus.obstacle(0, 11) == :on_his_way
    expect night.step(Scenery {}, edit rng).is_empty()
  }

  landed = copy night.chorus.males[0]
  expect landed.place == pads[11] and landed.energy == was.energy and landed.frog == was.frog
  expect night.chorus.obstacle(0, 11) == :already_there

  night.pass(16, edit rng)
  next = night.chorus.calls[1]
  expect next.from == pads[11] and voice.note_name(next.note) == "G3"
}

test "males who are called before they've chosen keep their pads from those who choose first" (
  seed: u8,
) {
  var night = Night(frogs_of(List.filled(12, 50)), first_six), rng = random.new(seed)
  night.summon(10, 11)
  night.summon(11, 12)
  night.pass(50, edit rng)
  expect night.chorus.males[10..].map(male => male.place) == [pads[11], pads[12]]
  expect Set.of(night.chorus.males.map(male => male.place)).size == 12
}

test "a pad is refused while another male has it or is called to it, and two can still swap" {
  var rng = random.new(1), night = seated_on([(75, 0), (30, 11)], edit rng)
  before = copy night
  night.summon(0, 11)
  expect night == before and night.chorus.obstacle(0, 11) == :taken(1)

  night.summon(1, 6)
  expect night.chorus.obstacle(0, 6) == :taken(1)
  night.summon(0, 11)
  night.summon(1, 0)
  night.pass(19, edit rng)
  expect night.chorus.males.map(male => male.place) == [pads[11], pads[0]]
}

test "a resting male comes, and his rest ends on the same beat as if he'd been left alone" {
  late = Frog { ..frogs_of([75])[0], emerged_on: 90 }
  var rng = random.new(1), left_alone = Night([late], first_six)
  left_alone.summon(0, 0)
  left_alone.pass(30, edit rng)
  left_alone.begin()

  // He rests from beat 320 to 395, which is after the first of these trips and during the second.
  left_alone.pass(each(321, 386), edit rng)
  var called = copy left_alone
  called.summon(0, 11)
  expect called.chorus.males[0].mood == :resting
  while left_alone.chorus.males[0].mood == :resting {
    expect called.chorus.males[0].mood == :resting
    left_alone.pass(1, edit rng)
    called.pass(1, edit rng)
  }

  expect called.chorus.males[0].mood == :calling and called.chorus.now == 396
  called.pass(19, edit rng)
  expect called.chorus.males[0].place == pads[11]
}

test "a puffed male comes, and is still puffed" {
  var rng = random.new(1), night = Night(frogs_of([75, 75], is_bold: true), first_six)
  night.begin()
  while night.hour == :dark and night.chorus.males[0].mood != :puffed { night.pass(1, edit rng) }
  night.summon(0, 0)
  night.pass(40, edit rng)
  song = night.chorus.males[0].last_call
  expect song?.from == pads[0] and song?.is_puffed == true
}

test "Moss lands on pad 1, though Otis was singing over him as he was called" {
  for seed in 0..200 {
    var rng = random.new(seed), night = seated_on([(49, 8), (44, 11)], edit rng)
    night.begin()
    night.pass(1, edit rng)
    night.summon(0, 0)
    night.pass(15, edit rng)
    expect night.chorus.males[0].clashes == 1 and night.chorus.males[0].place == pads[0]
  }
}

test "a male who has landed may move on if rivals crowd him" {
  var rng = random.new(1)
  var night = seated_on(List.filled_by(12, pad => (Millimeters(48), PadNumber(pad))), edit rng)
  night.begin()
  night.pass(100, edit rng)
  expect night.chorus.males.any(male => male.perch != :pad(male.number))
}

test "a female who's approaching loses him as he crosses in silence, until she hears him again" {
  var rng = random.new(1), night = seated_on([(90, 11)], edit rng)
  night.begin()
  night.pass(50, edit rng)
  expect night.females[0].interest == :approaching(0, 0)
  night.summon(0, 6)
  night.pass(4, edit rng)
  night.summon(0, 9)
  night.pass(4, edit rng)
  night.summon(0, 8)
  night.pass(8, edit rng)
  expect night.females[0].interest == :listening
  night.pass(16, edit rng)
  expect night.females[0].interest == :approaching(0, 0)
}

test "a trip that dawn overtakes is finished, but none is begun at dawn" {
  var rng = random.new(1), night = seated_on([(75, 0)], edit rng)
  night.begin()
  night.pass(night_beats - 1, edit rng)
  night.summon(0, 11)
  night.pass(1, edit rng)
  expect night.hour == :dawn
  night.summon(0, 3)
  night.pass(30, edit rng)
  expect night.chorus.males[0].place == pads[11]
}

test "however a crowd is called about, each goes straight to his latest pad, silent and unspent" (
  is_bold: Bool,
  seed: u8,
) {
  set_time_limit(120s)
  var rng = random.new(seed)
  sizes: List<Millimeters> = List.filled_by(rng.between(1, 12), _ => rng.between(40, 56))
  var night = Night(frogs_of(sizes, is_bold: is_bold), first_six)
  var trips = Map<Int, PadNumber>()
  for beat in 0..200 {
    if beat == 8 { night.begin() }
    while rng.chance(0.3) {
      (number, pad) = (rng.below(sizes.size), rng.below(pads.size))
      if night.chorus.obstacle(number, pad) is none { trips[number] = pad }
      night.summon(number, pad)
    }

    before = copy night.chorus.males
    begun = night.step(Scenery {}, edit rng)
    after = night.chorus.males
    for number, pad in trips {
      (was, male) = (before[number], after[number])
      expect male.place.distance(pads[pad]) <= max(0, was.place.distance(pads[pad]) - 32)
      expect male.place.distance(was.place) <= 34
      expect begun.all(made => made.caller != number) and male.frog == was.frog
      expect male.energy == was.energy + (if was.mood == :resting { 6 } else { 0 })
    }

    trips.retain((number, pad) => after[number].place != pads[pad])
    taken = after.filter_map(male => male.perch)
    expect Set.of(taken).size == taken.size
  }
}

test "Ivy counts a call as sung over for its whole bar, though she forgets the other call first" {
  var night = Night(frogs_of([76, 76, 76, 76, 76]), first_six), rng = random.new(1)
  night.begin()
  night.pass(73, edit rng)

  // She's still in the stream's mouth, where a clump would screen the first call from her.
  night.females[0].swimmer.place = Point { x: 860, y: 400 }
  night.pass(4, edit rng)
  latest = night.females[0].heard.map(made => (made.caller, made.start))
  expect latest.has((2, 73)) and latest.has((0, 76))

  for beat in 76..=91 {
    expect night.chorus.now == beat + 1 and night.chorus.males[0].last_call?.start == 76
    rated = night.females[0].ranking.first_where(one => one.male == 0)
    expect rated?.is_sung_over != false
    expect night.females[0].sung_over.any(made => made.caller == 0 and made.start == 76)
    if beat == 89 {
      expect rated is not none and night.females[0].ranking[0].male != 0
    }

    night.pass(1, edit rng)
  }

  expect night.chorus.males[0].last_call?.start == 92
}

// Each male in Ivy's ranking, and whether he's sung over, after a beat with the reeds all here.
fn Night.ivys_verdicts(edit self, reeds: Point, edit rng: Rng) -> List<(Int, Bool)> {
  _ = @step(Scenery { reeds: [reeds; 5] }, edit rng)
  @females[0].ranking.map(rated => (rated.male, rated.is_sung_over))
}

test "reeds that cut off one of two clashing calls don't clear the other, but his next is clear" {
  // With reeds between them, they keep calling together, on beats 48 to 51 and then from 64.
  var rng = random.new(1), night = seated_on([(90, 12), (90, 8)], edit rng)
  between = Point { x: 712, y: 385 }
  night.begin()
  for _ in 0..48 { _ = night.step(Scenery { reeds: [between; 5] }, edit rng) }
  for _ in 48..53 {
    expect night.ivys_verdicts(between, edit rng) == [(0, true), (1, true)]
  }

  for _ in 53..64 {
    expect night.ivys_verdicts(pads[12], edit rng) == [(1, true)]
  }

  expect night.ivys_verdicts(pads[12], edit rng) == [(1, false)]
}
