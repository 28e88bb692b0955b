import ./daughters { first_six }
import ./point { Point }
import ./samples { frogs_of, stones_upstream, whole_night }
import ./scenery
import ./voice { Millimeters }

// Only this module can write a night's females, so other files' tests arrange them through here.
pub fn replace_females(edit night: Night, take females: List<Female>) { night.females = females }

test "nobody sings before the night is begun, or after dawn" {
  var dusk = Night(frogs_of([24]), first_six), dawn = whole_night([24], 1), rng = random.new(1)
  dawn.begin()
  for _ in 0..100 {
    expect dusk.step(Scenery {}, edit rng).is_empty() and dawn.step(Scenery {}, edit rng).is_empty()
  }

  expect dawn.chorus.males[0].calls_made > 100
}

test "a lone boomer draws every female" {
  night = whole_night([90], 1)
  expect night.fathers() == List.filled(6, night.chorus.males[0].frog)
}

test "a voice that doesn't carry downstream draws none" {
  night = whole_night([20], 1, scenery: stones_upstream)
  expect night.chorus.males[0].perch is some(:stone(_))
  expect night.females.size == 6 and night.fathers().is_empty() and night.winner() is none
}

test "the winner has the most mates, and size only breaks a tie" {
  var night = Night(frogs_of([30, 60, 45, 90]), first_six)
  for male in [0, 0, 1, 1, 2, 2, 3] {
    night.females.push(Female {
      number: night.females.size,
      profile: first_six[0],
      interest: :chose(male),
    })
  }

  expect night.winner()?.number == 1
}

test "an empty pond goes straight to dawn" { expect whole_night([], 1).chorus.now == 0 }

type Brood = List<Millimeters> where it.size <= 12

test "in any chorus, no male sings over himself or shares a perch" (
  sizes: Brood,
  is_bold: Bool,
  seed: u8,
) {
  var night = Night(frogs_of(sizes, is_bold: is_bold), first_six), rng = random.new(seed)
  var quiet_from = List.filled(sizes.size, 0)
  night.begin()
  while night.hour == :dark {
    for made in night.step(Scenery {}, edit rng) {
      expect made.start >= quiet_from[made.caller]
      quiet_from[made.caller] = made.end()
    }

    taken = night.chorus.males.filter_map(male => male.perch)
    expect Set.of(taken).size == taken.size
  }
}

test "males who are screened by reeds hear no rival, and draw no female" {
  // The males will take two of the stones, and these clumps are just in front of all three.
  (upper, lower) = (Point { x: 780, y: 250 }, Point { x: 550, y: 512 })
  screened = Scenery { reeds: [upper, upper, lower, lower, Point { x: 335, y: 180 }] }
  (open, hidden) = (whole_night([90, 90], 1), whole_night([90, 90], 1, scenery: screened))
  expect open.chorus.males.any(male => male.clashes > 0) and not open.fathers().is_empty()
  expect hidden.chorus.males.all(male => male.clashes == 0) and hidden.fathers().is_empty()
}
