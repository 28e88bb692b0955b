import random
import ./chorus { Chorus }
import ./daughters { first_six }
import ./lineage
import ./night { Night }
import ./samples { whole_night }
import ./scenery { Scenery }

const ivy = Female { number: 0, profile: daughters.first_six[0] }
const wild_males = Chorus(lineage.founders).males

// One call by a wild male.
fn call_by(
  name: Str,
  loudness: Int,
  is_sung_over: Bool = false,
  is_puffed: Bool = false,
) -> Impression {
  male = wild_males.first_where(one => one.frog.name == name) else panic("he isn't wild")
  made = Male { ..male, mood: if is_puffed { :puffed } else { :calling } }.call_at(0)
  Impression { call: made, loudness, is_sung_over }
}

// Ivy's ranking after a beat on which she hears these, once it's seen that she makes for the first.
fn ivys_mind(impressions: [Impression]) -> List<Text> {
  var female = ivy
  female.court(impressions, wild_males)
  expect female.interest == :approaching(female.ranking[0].male, 0)
  female.ranking.map(
    rated => "{wild_males[rated.male].frog.name} {rated.percent}%"
      + (if rated.is_sung_over { " sung over" } else { "" })
      + (if rated.is_puffed { " puffed" } else { "" })
  )
}

test "Ivy likes Bruno better than a louder Gus, unless Gus is puffed or Bruno is sung over" {
  (bruno, gus) = (call_by("Bruno", 150), call_by("Gus", 250))
  expect ivys_mind([bruno, gus]) == ["Bruno 52%", "Gus 48%"]
  expect ivys_mind([bruno, call_by("Gus", 350, is_puffed: true)]) == ["Gus 60% puffed", "Bruno 40%"]
  expect ivys_mind([call_by("Bruno", 150, is_sung_over: true), gus])
    == ["Gus 79%", "Bruno 21% sung over"]
}

test "a fourth male isn't listed, but he counts in the shares" {
  impressions = List.filled(4, call_by("Pip", 50, is_sung_over: true))
    + List.filled(2, call_by("Moss", 100))
    + [call_by("Gus", 250), call_by("Bruno", 150)]
  expect ivys_mind(impressions) == ["Bruno 47%", "Gus 44%", "Moss 7%"]
}

test "a tie goes to the male she heard first, and one call that's sung over or puffed marks him" {
  (pip, wick) = (call_by("Pip", 100), call_by("Wick", 100))
  expect ivys_mind([wick, pip, pip, wick]) == ["Wick 50%", "Pip 50%"]
  expect ivys_mind([
    pip,
    call_by("Pip", 9, is_sung_over: true),
    call_by("Pip", 9, is_puffed: true),
    pip,
  ]) == ["Pip 100% sung over puffed"]
}

test "her ranking empties when she no longer hears anyone" {
  var female = ivy
  female.court([call_by("Gus", 250)], wild_males)
  female.court([], wild_males)
  expect female.ranking.is_empty() and female.interest == :listening
}

test "with a male on each favorite, over three quarters of the females take theirs" {
  set_time_limit(120s)
  nights = List.filled_by(20, seed => whole_night([68, 40, 84, 48, 72, 28], u8(seed)))
  matches = nights.sum(
    night => night.females.count(
      female => female.interest is :chose(male)
        and night.chorus.males[male].frog.note() == female.profile.favorite
    )
  )
  expect matches > 90
}

test "once she has chosen, reeds on her mate leave her ranking as it was" {
  var night = Night(lineage.founders, first_six), rng = random.new(1)
  night.begin()
  while night.hour == :dark and night.mate_of(0) is none { _ = night.step(Scenery {}, edit rng) }

  ranking = copy night.females[0].ranking
  mate = copy night.chorus.males[ranking[0].male]
  for _ in 0..32 { _ = night.step(Scenery { reeds: [mate.place; 5] }, edit rng) }
  expect night.females[0].memory.calls.all(made => made.caller != mate.number)
  expect night.females[0].ranking == ranking and ranking.size == 3
}
