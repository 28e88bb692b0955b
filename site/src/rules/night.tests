import ./daughters { Parents, first_six }
import ./lineage
import ./notebook
import ./point { Point }
import ./samples { frogs_of, whole_night }
import ./voice { Millimeters, Note }
import ./pond

test "nobody sings before the night is begun, or after dawn" {
  var dusk = Night(frogs_of([24]), first_six), dawn = whole_night([24], 1), rng = random.new(1)
  dawn.begin()
  for _ in 0..100 {
    expect dusk.step(Scenery {}, edit rng).is_empty() and dawn.step(Scenery {}, edit rng).is_empty()
  }

  expect dawn.chorus.males[0].calls_made > 100
}

test "a lone boomer draws every female" {
  night = whole_night([90], 1)
  expect night.fathers() == List.filled(6, night.chorus.males[0].frog)
}

test "a voice that doesn't carry downstream draws none" {
  upstream = [Point { x: 120, y: 260 }, Point { x: 170, y: 400 }, Point { x: 220, y: 300 }]
  night = whole_night([20], 1, scenery: Scenery { stones: upstream })
  expect night.chorus.males[0].perch is some(:stone(_))
  expect night.females.size == 6 and night.fathers().is_empty() and night.winner() is none
}

test "the winner has the most mates, and size only breaks a tie" {
  var night = Night(frogs_of([30, 60, 45, 90]), first_six)
  for male in [0, 0, 1, 1, 2, 2, 3] {
    night.females.push(Female {
      number: night.females.size,
      profile: first_six[0],
      interest: :chose(male),
    })
  }

  expect night.winner()?.number == 1
}

test "an empty pond goes straight to dawn" { expect whole_night([], 1).chorus.now == 0 }

type Brood = List<Millimeters> where it.size <= 12

test "in any chorus, no male sings over himself or shares a perch" (
  sizes: Brood,
  is_bold: Bool,
  seed: u8,
) {
  var night = Night(frogs_of(sizes, is_bold: is_bold), first_six), rng = random.new(seed)
  var quiet_from = List.filled(sizes.size, 0)
  night.begin()
  while night.hour == :dark {
    for made in night.step(Scenery {}, edit rng) {
      expect made.start >= quiet_from[made.caller]
      quiet_from[made.caller] = made.end()
    }

    taken = night.chorus.males.filter_map(male => male.perch)
    expect Set.of(taken).size == taken.size
  }
}

test "males who are screened by reeds hear no rival, and draw no female" {
  // The males will take two of the stones, and these clumps are just in front of all three.
  (upper, lower) = (Point { x: 780, y: 250 }, Point { x: 550, y: 512 })
  screened = Scenery { reeds: [upper, upper, lower, lower, Point { x: 335, y: 180 }] }
  (open, hidden) = (whole_night([90, 90], 1), whole_night([90, 90], 1, scenery: screened))
  expect open.chorus.males.any(male => male.clashes > 0) and not open.fathers().is_empty()
  expect hidden.chorus.males.all(male => male.clashes == 0) and hidden.fathers().is_empty()
}

// A lone boomer on the third stone, who calls on beats 0, 16, 32, 48 and so on. The first female
// arrives on beat 47.
fn boomer_until(beat: Int, scenery: Scenery, edit rng: Rng) -> Night {
  var night = Night(frogs_of([90]), first_six)
  for _ in 0..50 { _ = night.step(scenery, edit rng) }
  night.begin()
  for _ in 0..beat { _ = night.step(scenery, edit rng) }
  night
}

test "a female doesn't hear the calls that were made before she came" {
  var rng = random.new(1), night = boomer_until(48, Scenery {}, edit rng)
  expect night.females[0].interest == :listening
  _ = night.step(Scenery {}, edit rng)
  expect night.females[0].interest == :approaching(0, 0)
}

test "when the reeds are moved away, she has to wait for his next call" {
  screened = Scenery { reeds: [Point { x: 880, y: 470 }; 5] }
  var rng = random.new(1), night = boomer_until(56, screened, edit rng)
  for _ in 56..64 {
    _ = night.step(Scenery {}, edit rng)
    expect night.females[0].interest == :listening
  }

  _ = night.step(Scenery {}, edit rng)
  expect night.females[0].interest == :approaching(0, 0)
}

test "reeds on a female keep her from hearing a call" {
  var rng = random.new(1), night = boomer_until(48, Scenery {}, edit rng), scenery = Scenery {}
  for number in 0..2 { scenery.reeds[number] = night.females[0].swimmer.place }
  _ = night.step(scenery, edit rng)
  expect night.females[0].heard.is_empty() and night.females[0].interest == :listening
}

test "with a male on each favorite, over three quarters of the females take theirs" {
  set_time_limit(120s)
  nights = List.filled_by(20, seed => whole_night([68, 40, 84, 48, 72, 28], u8(seed)))
  matches = nights.sum(
    night => night.females.count(
      female => female.interest is :chose(male)
        and night.chorus.males[male].frog.note() == female.profile.favorite
    )
  )
  expect matches > 90
}

test "females who pair with a male at the water's edge stay in the water" {
  shore = [Point { x: 505, y: 530 }, Point { x: 700, y: 495 }, Point { x: 860, y: 370 }]
  night = whole_night([90], u8(each(0..4)), scenery: Scenery { stones: shore })
  expect night.fathers().size == 6
  expect night.females.all(female => pond.is_water(female.swimmer.place))
}

test "five who chose leave daughters in their places, and one who's still approaching doesn't" {
  (wick, otis, bruno, gus) = (1, 3, 5, 6)
  var frogs = lineage.founders, rng = random.new(1)
  frogs[bruno].traits.is_bold = true
  var night = Night(frogs, first_six)
  night.begin()
  while night.hour == :dark and night.chorus.males[bruno].mood != :puffed {
    _ = night.step(Scenery {}, edit rng)
  }

  expect night.chorus.males[bruno].note() == 5

  night.females.clear()
  for number, male in [wick, bruno, gus, otis, gus] {
    night.females.push(Female { number, profile: first_six[number], interest: :chose(male) })
  }

  night.females.push(Female { number: 5, profile: first_six[5], interest: :approaching(wick, 15) })
  next = night.next_females(edit rng)
  expect next[..5].map(one => voice.note_name(one.favorite)) == ["A4", "E4", "E3", "C5", "G3"]
  expect next[1].parents == Parents { mother: "Wren", father: "Bruno" } and next[5].parents is none
  expect lineage.spawn(night.fathers(), edit rng).size == 12
}

test "once she has chosen, reeds on her mate leave her ranking as it was" {
  var night = Night(lineage.founders, first_six), rng = random.new(1)
  night.begin()
  while night.hour == :dark and night.mate_of(0) is none { _ = night.step(Scenery {}, edit rng) }

  ranking = copy night.females[0].ranking
  mate = copy night.chorus.males[ranking[0].male]
  for _ in 0..32 { _ = night.step(Scenery { reeds: [mate.place; 5] }, edit rng) }
  expect night.females[0].heard.all(made => made.caller != mate.number)
  expect night.females[0].ranking == ranking and ranking.size == 3
}

test "six who each choose a male born to their favorite are made for each other, puffed or not" {
  // Each has a rival, and all are bold. Iris chooses the 72 mm male, the 68 mm one or nobody.
  var night = Night(frogs_of([68, 40, 84, 48, 72, 28, 24, 80], is_bold: true), first_six)
  var rng = random.new(1)
  night.begin()
  for _ in 0..40 { _ = night.step(Scenery {}, edit rng) }
  expect night.chorus.males[..6].any(male => male.mood == :puffed)

  iris: female.Interest = each(:chose(4), :chose(0), :approaching(4, 15), :listening)
  for number, profile in first_six {
    night.females.push(Female {
      number,
      profile,
      interest: if number == 4 { iris } else { :chose(number) },
    })
  }

  var book = notebook.Notebook {}
  book.record(1, night)
  expect book.feats.has(:matched) == (iris == :chose(4))
}
