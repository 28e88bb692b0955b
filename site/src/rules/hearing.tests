import random { Rng }
import ./daughters { first_six }
import ./female { Female }
import ./night { Night, replace_females }
import ./ranking { rank }
import ./samples { frogs_of, pass, seated_on }
import ./scenery { Scenery, pads }

// A lone boomer on the third stone, who calls on beats 0, 16, 32, 48 and so on. The first female
// arrives on beat 47.
fn boomer_until(beat: Int, scenery: Scenery, edit rng: Rng) -> Night {
  var night = Night(frogs_of([90]), first_six)
  for _ in 0..50 { _ = night.step(scenery, edit rng) }
  night.begin()
  for _ in 0..beat { _ = night.step(scenery, edit rng) }
  night
}

test "a female doesn't hear the calls that were made before she came" {
  var rng = random.new(1), night = boomer_until(48, Scenery {}, edit rng)
  expect night.females[0].interest == :listening
  _ = night.step(Scenery {}, edit rng)
  expect night.females[0].interest == :approaching(0, 0)
}

test "when the reeds are moved away, she has to wait for his next call" {
  screened = Scenery { reeds: [Point { x: 880, y: 470 }; 5] }
  var rng = random.new(1), night = boomer_until(56, screened, edit rng)
  for _ in 56..64 {
    _ = night.step(Scenery {}, edit rng)
    expect night.females[0].interest == :listening
  }

  _ = night.step(Scenery {}, edit rng)
  expect night.females[0].interest == :approaching(0, 0)
}

test "reeds on a female keep her from hearing a call" {
  var rng = random.new(1), night = boomer_until(48, Scenery {}, edit rng), scenery = Scenery {}
  for number in 0..2 { scenery.reeds[number] = night.females[0].swimmer.place }
  _ = night.step(scenery, edit rng)
  expect night.females[0].memory.calls.is_empty() and night.females[0].interest == :listening
}

test "Ivy counts a call as sung over for its whole bar, though she forgets the other call first" {
  var night = Night(frogs_of([76, 76, 76, 76, 76]), first_six), rng = random.new(1)
  night.begin()
  pass(edit night, 73, edit rng)

  // She's still in the stream's mouth, where a clump would screen the first call from her.
  var females = copy night.females
  females[0].swimmer.place = Point { x: 860, y: 400 }
  replace_females(edit night, females)
  pass(edit night, 4, edit rng)
  latest = night.females[0].memory.calls.map(made => (made.caller, made.start))
  expect latest.has((2, 73)) and latest.has((0, 76))

  for beat in 76..=91 {
    expect night.chorus.now == beat + 1 and night.chorus.males[0].last_call?.start == 76
    rated = night.females[0].ranking.first_where(one => one.male == 0)
    expect rated?.is_sung_over != false
    expect night.females[0].memory.sung_over.any(made => made.caller == 0 and made.start == 76)
    if beat == 89 {
      expect rated is not none and night.females[0].ranking[0].male != 0
    }

    pass(edit night, 1, edit rng)
  }

  expect night.chorus.males[0].last_call?.start == 92
}

// Each male in Ivy's ranking, and whether he's sung over, after a beat with the reeds all here.
fn ivys_verdicts(edit night: Night, reeds: Point, edit rng: Rng) -> List<(Int, Bool)> {
  _ = night.step(Scenery { reeds: [reeds; 5] }, edit rng)
  night.females[0].ranking.map(rated => (rated.male, rated.is_sung_over))
}

test "reeds that cut off one of two clashing calls don't clear the other, but his next is clear" {
  // With reeds between them, they keep calling together, on beats 48 to 51 and then from 64.
  var rng = random.new(1), night = seated_on([(90, 12), (90, 8)], edit rng)
  between = Point { x: 712, y: 385 }
  night.begin()
  for _ in 0..48 { _ = night.step(Scenery { reeds: [between; 5] }, edit rng) }
  for _ in 48..53 {
    expect ivys_verdicts(edit night, between, edit rng) == [(0, true), (1, true)]
  }

  for _ in 53..64 {
    expect ivys_verdicts(edit night, pads[12], edit rng) == [(1, true)]
  }

  expect ivys_verdicts(edit night, pads[12], edit rng) == [(1, false)]
}

// A slow model of her hearing, which never forgets a call or that it was sung over.
data Diary { reached: List<Call> = [], spoiled: Set<(Int, Int)> = Set() }

fn Diary.note(
  edit self,
  now: Int,
  begun: [Call],
  place: Point,
  reeds: [Point],
) -> List<Impression> {
  @reached += begun.filter(made => made.is_audible(place, reeds))
  current = @reached.filter(made => now - made.start < 16 and made.is_audible(place, reeds))
  for made in current {
    if current.any(other => made.clashes_with(other)) { @spoiled.add((made.caller, made.start)) }
  }

  current.map(made => Impression {
    call: made,
    loudness: made.loudness(place, reeds),
    is_sung_over: @spoiled.has((made.caller, made.start)),
  })
}

test "as time passes and reeds come and go, she ranks each call by whether it was ever sung over" (
  is_bold: Bool,
  seed: u8,
) {
  set_time_limit(120s)
  var rng = random.new(seed), scenery = Scenery {}, diaries = List.filled(6, Diary {})
  frogs = frogs_of(List.filled_by(rng.between(2, 8), _ => rng.between(44, 76)), is_bold: is_bold)
  var evening = Night(frogs, first_six)
  evening.begin()
  for now in 0..160 {
    if rng.chance(0.3) {
      scenery.move_reeds(rng.below(5), Point { x: rng.between(500, 900), y: rng.between(150, 500) })
    }

    before = copy evening.females
    begun = evening.step(scenery, edit rng)
    for number, female in evening.females {
      was = before.get(number) else Female { number, profile: female.profile }
      impressions = diaries[number].note(now, begun, was.swimmer.place, scenery.reeds)
      if was.interest is not :chose(_) {
        expect female.ranking == rank(impressions, female.profile.favorite)
      }
    }
  }
}
