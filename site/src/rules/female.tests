import random
import ./chorus { Chorus }
import ./daughters { first_six }
import ./lineage
import ./night { Night }
import ./samples { frogs_of, whole_night }
import ./scenery { Scenery }
import ./voice { Note }

fn ribbit(
  caller: Int,
  note: Note,
  loudness: Int = 200,
  is_clear: Bool = true,
  is_puffed: Bool = false,
) -> Heard {
  made = Call { caller, from: pond.deepest, start: 0, voice: :ribbit, note, reach: 500, is_puffed }

  Heard { call: made, loudness, is_clear }
}

fn Female.pick(self, heard: [Heard]) -> Int { @rank(heard)[0].male }

test "she prefers her own pitch, a louder call, a puffed one, and a clear one that's near her pitch" {
  female = Female { number: 0, profile: Profile { name: "Iris", favorite: 5 } }
  expect female.pick([ribbit(0, 11), ribbit(1, 6), ribbit(2, 1)]) == 1
  expect female.pick([ribbit(0, 5), ribbit(1, 5, loudness: 300), ribbit(2, 5)]) == 1
  expect female.pick([ribbit(0, 5, loudness: 300), ribbit(1, 5, is_puffed: true)]) == 1
  expect female.pick([ribbit(0, 5, is_clear: false, is_puffed: true), ribbit(1, 6)]) == 1
  expect female.pick([ribbit(0, 5, is_clear: false, is_puffed: true), ribbit(1, 8)]) == 0
}

test "her taste falls by 3 for each key from her favorite, on either side, and stops at 2" {
  fern = Female { number: 0, profile: daughters.first_six[3] }
  tastes = List.filled_by(11, i => fern.appeal_of(ribbit(0, 6 + i)) / (4 * 450 * 8))
  expect tastes == [2, 2, 3, 6, 9, 12, 9, 6, 3, 2, 2]
}

const ivy = Female { number: 0, profile: daughters.first_six[0] }
const wild_males = Chorus(lineage.founders).males

// One call by a wild male.
fn call_by(name: Str, loudness: Int, is_clear: Bool = true, is_puffed: Bool = false) -> Heard {
  male = wild_males.first_where(one => one.frog.name == name) else panic("he isn't wild")
  made = Male { ..male, mood: if is_puffed { :puffed } else { :calling } }.call_at(0)
  Heard { call: made, loudness, is_clear }
}

// Ivy's ranking after a beat on which she hears these, once it's seen that she makes for the first.
fn ivys_mind(heard: [Heard]) -> List<Text> {
  var female = ivy
  female.step(heard, wild_males)
  expect female.interest == :approaching(female.ranking[0].male, 0)
  female.ranking.map(
    rated => "{wild_males[rated.male].frog.name} {rated.percent}%"
      + (if rated.is_sung_over { " sung over" } else { "" })
      + (if rated.is_puffed { " puffed" } else { "" })
  )
}

test "Ivy likes Bruno better than a louder Gus, unless Gus is puffed or Bruno is sung over" {
  (bruno, gus) = (call_by("Bruno", 150), call_by("Gus", 250))
  expect ivys_mind([bruno, gus]) == ["Bruno 52%", "Gus 48%"]
  expect ivys_mind([bruno, call_by("Gus", 350, is_puffed: true)]) == ["Gus 60% puffed", "Bruno 40%"]
  expect ivys_mind([call_by("Bruno", 150, is_clear: false), gus])
    == ["Gus 79%", "Bruno 21% sung over"]
}

test "a fourth male isn't listed, but he counts in the shares" {
  heard = List.filled(4, call_by("Pip", 50, is_clear: false))
    + List.filled(2, call_by("Moss", 100))
    + [call_by("Gus", 250), call_by("Bruno", 150)]
  expect ivys_mind(heard) == ["Bruno 47%", "Gus 44%", "Moss 7%"]
}

test "a tie goes to the male she heard first, and one call that's sung over or puffed marks him" {
  (pip, wick) = (call_by("Pip", 100), call_by("Wick", 100))
  expect ivys_mind([wick, pip, pip, wick]) == ["Wick 50%", "Pip 50%"]
  expect ivys_mind([
    pip,
    call_by("Pip", 9, is_clear: false),
    call_by("Pip", 9, is_puffed: true),
    pip,
  ]) == ["Pip 100% sung over puffed"]
}

test "her ranking empties when she no longer hears anyone" {
  var female = ivy
  female.step([call_by("Gus", 250)], wild_males)
  female.step([], wild_males)
  expect female.ranking.is_empty() and female.interest == :listening
}

// A slow model of her hearing, which never forgets a call or that it was sung over.
data Diary { reached: List<Call> = [], spoiled: Set<(Int, Int)> = Set() }

fn Diary.note(edit self, now: Int, begun: [Call], place: Point, reeds: [Point]) -> List<Heard> {
  @reached += begun.filter(made => made.is_audible(place, reeds))
  current = @reached.filter(made => now - made.start < 16 and made.is_audible(place, reeds))
  for made in current {
    if current.any(other => made.clashes_with(other)) { @spoiled.add((made.caller, made.start)) }
  }

  current.map(made => Heard {
    call: made,
    loudness: made.loudness(place, reeds),
    is_clear: not @spoiled.has((made.caller, made.start)),
  })
}

test "as time passes and reeds come and go, she ranks each call by whether it was ever sung over" (
  is_bold: Bool,
  seed: u8,
) {
  set_time_limit(120s)
  var rng = random.new(seed), scenery = Scenery {}, diaries = List.filled(6, Diary {})
  frogs = frogs_of(List.filled_by(rng.between(2, 8), _ => rng.between(44, 76)), is_bold: is_bold)
  var evening = Night(frogs, daughters.first_six)
  evening.begin()
  for now in 0..160 {
    if rng.chance(0.3) {
      scenery.move_reeds(rng.below(5), Point { x: rng.between(500, 900), y: rng.between(150, 500) })
    }

    before = copy evening.females
    begun = evening.step(scenery, edit rng)
    for number, female in evening.females {
      was = before.get(number) else Female { number, profile: female.profile }
      heard = diaries[number].note(now, begun, was.swimmer.place, scenery.reeds)
      if was.interest is not :chose(_) { expect female.ranking == female.rank(heard) }
    }
  }
}

test "with a male on each favorite, over three quarters of the females take theirs" {
  set_time_limit(120s)
  nights = List.filled_by(20, seed => whole_night([68, 40, 84, 48, 72, 28], u8(seed)))
  matches = nights.sum(
    night => night.females.count(
      female => female.interest is :chose(male)
        and night.chorus.males[male].frog.note() == female.profile.favorite
    )
  )
  expect matches > 90
}

test "once she has chosen, reeds on her mate leave her ranking as it was" {
  var night = Night(lineage.founders, first_six), rng = random.new(1)
  night.begin()
  while night.hour == :dark and night.mate_of(0) is none { _ = night.step(Scenery {}, edit rng) }

  ranking = copy night.females[0].ranking
  mate = copy night.chorus.males[ranking[0].male]
  for _ in 0..32 { _ = night.step(Scenery { reeds: [mate.place; 5] }, edit rng) }
  expect night.females[0].heard.all(made => made.caller != mate.number)
  expect night.females[0].ranking == ranking and ranking.size == 3
}
