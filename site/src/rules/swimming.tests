import math { tau }
import random
import ../picture/backdrop { is_in_drawn_water }
import ./daughters { first_six }
import ./female { Female, Interest }
import ./hearing { Impression }
import ./lineage
import ./male { Male }
import ./night { Night }
import ./samples { frogs_of, seated_on, whole_night }
import ./scenery { PadNumber, Scenery }
import ./voice { Millimeters }

fn watch_until_dawn(edit evening: Night, edit rng: random.Rng) {
  evening.begin()
  while evening.hour == :dark {
    _ = evening.step(Scenery {}, edit rng)
    for female in evening.females { expect is_in_drawn_water(female.swimmer.place) }
  }
}

test "all six come up the stream to a lone male on pad 13 or 12, keep off the bank, and choose him" {
  set_time_limit(120s)
  var evening = Night(frogs_of([75]), first_six), rng = random.new(1)
  evening.summon(0, each(12, 11))
  for _ in 0..30 { _ = evening.step(Scenery {}, edit rng) }
  watch_until_dawn(edit evening, edit rng)
  expect evening.fathers().size == 6
}

test "no female leaves the water in twenty first nights" {
  set_time_limit(120s)
  var evening = Night(lineage.founders, first_six), rng = random.new(each(0..20))
  watch_until_dawn(edit evening, edit rng)
}

// She swims for some beats toward a male at this place, or hears nobody if there's none. This
// returns whether she came to rest.
fn swim_for(edit female: Female, beats: Int, place: Point?) -> Bool {
  males = [Male { number: 0, frog: lineage.founders[0], place: place else pond.deepest, energy: 0 }]
  impressions = [Impression { call: males[0].call_at(0), loudness: 100, is_sung_over: false }]
  var is_resting = false
  for _ in 0..beats {
    was = copy female.swimmer.place
    female.interest = :listening
    female.court(impressions.filter(_ => place is not none), males)
    expect is_in_drawn_water(female.swimmer.place)

    // Every stroke is a whole one, except the one that brings her there.
    length = was.distance(female.swimmer.place)
    expect if is_resting { length == 0 } else { length <= 6 }
    if length < 5 { is_resting = true }
    if is_resting and place is none { expect female.swimmer.place.distance(pond.outlet) <= 28 }
    if is_resting and place is not none { expect female.interest == :approaching(0, 1) }
  }

  is_resting
}

test "however often she turns, she keeps to the water and her pace, and gets there in the end" (
  seed: u16,
) {
  set_time_limit(120s)
  var rng = random.new(seed)
  number = rng.below(6)
  var female = Female { number, profile: first_six[number] }
  for _ in 0..6 {
    // Half of the males are at the water's edge, and some of those are still on the shore.
    fraction = if rng.chance(0.5) { 0.85 + 0.15 * rng.float() } else { rng.float() }
    place: Point? = if rng.chance(0.2) {
      none
    } else {
      pond.toward_shore(tau * rng.float(), fraction)
    }

    if rng.chance(0.6) {
      _ = swim_for(edit female, rng.below(20), place)
    } else {
      expect swim_for(edit female, 180, place)
    }
  }
}

test "females who pair with a male at the water's edge stay in the water" {
  shore = [Point { x: 505, y: 530 }, Point { x: 700, y: 495 }, Point { x: 860, y: 370 }]
  night = whole_night([90], u8(each(0..4)), scenery: Scenery { stones: shore })
  expect night.fathers().size == 6
  expect night.females.all(female => pond.is_in_pond(female.swimmer.place))
}

fn places_at_dawn(size: Millimeters, pad: PadNumber, interest: Interest) -> List<(Int, Int)> {
  var rng = random.new(1), night = seated_on([(size, pad)], edit rng)
  watch_until_dawn(edit night, edit rng)
  expect night.females.all(one => one.interest == interest)
  night.females.map(one => (Int(one.swimmer.place.x), Int(one.swimmer.place.y)))
}

test "each of the six has her own place round her mate, and her own place to wait" {
  set_time_limit(120s)
  expect places_at_dawn(90, 6, :chose(0))
    == [(548, 361), (432, 361), (518, 398), (462, 398), (541, 313), (439, 313)]
  expect places_at_dawn(20, 0, :listening)
    == [(863, 455), (850, 479), (823, 469), (807, 459), (817, 434), (843, 428)]
}

// Her body is drawn 22 wide, and a far place may be pushed some way along the shore.
test "wherever a male sits, the six have places of their own in the water beside him" {
  set_time_limit(120s)
  for x in 0..=point.width by 8 {
    for y in 0..=point.height by 8 {
      male = pond.afloat(Point { x, y })
      spots = List.filled_by(6, number => spot_beside(male, number))
      for i, spot in spots {
        expect pond.is_in_pond(spot.toward(pond.deepest, -10)) and 50 <= spot.distance(male) <= 120
        expect spots[..i].all(other => other.distance(spot) >= 22)
      }
    }
  }
}

// So she can't go back and forth in a bay, or in a corner where the stream meets the pond.
test "from anywhere along the bank, a stroke brings her closer to wherever she could be going" {
  set_time_limit(120s)
  goals = List.filled_by(40, i => pond.toward_shore(F64(9 * i).to_radians(), 0.93)) + waiting_spots
  for x in 0..=point.width by 3 {
    for y in 0..=point.height by 3 {
      from = Point { x, y }
      if pond.is_afloat(from) or not pond.is_clear_of_bank(from) { continue }
      for goal in goals {
        next = stroke_toward(goal, from).to
        expect next == goal
          or (next.x - goal.x).pow(2) + (next.y - goal.y).pow(2)
            < (x - goal.x).pow(2) + (y - goal.y).pow(2)
      }
    }
  }
}
