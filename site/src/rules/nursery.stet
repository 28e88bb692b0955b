// A summer of tadpoles, from hatching to the first frost.
import math { tau }
import random { Rng }
import ./frog { Day, Frog, summer_days }
import ./point { Point, Swimmer }
import ./pond
import ./tadpole { Egg, Tadpole, full_maturity, has_grown, stays_on_course }
import ./voice { Millimeters, Note }

const beats_per_day = 4
const summer_beats = summer_days * beats_per_day

pub const pouch_size = 5
const beats_to_refill = 20

pub const bites_per_pinch = 4
const beats_to_sink = 36
pub const smelling_range = 130
const biting_range = 22

type SummerBeat = Int where 0 <= it <= summer_beats
type Pinches = Int where 0 <= it <= pouch_size

pub data Food { key id: Int, place: Point, sinks_at: Int, bites: Int = bites_per_pinch }
pub type Refusal = empty_pouch | dry_land | stream | frozen

pub type Nursery {
  pub readonly tadpoles: List<Tadpole>,
  pub readonly food: List<Food> = [],
  pub readonly pinches: Pinches = pouch_size,
  pinches_dropped: Int = 0,
  beat: SummerBeat = 0,
}
  claim every number, tadpole in @tadpoles { tadpole.id == number }
  claim every tadpole in @tadpoles { tadpole.is_frog() or tadpole.maturity < full_maturity }

// The eggs hatch in a spiral down the slope, so even a neglected brood has some variety.
fn hatchling(id: Int, egg: Egg) -> Tadpole {
  claim result.id == id and not result.is_frog() and result.maturity == 0

  home = pond.toward_shore(tau * (0.5 + 0.38 * F64(id)), 0.84 - 0.047 * F64(id))
  Tadpole { id, egg, swimmer: Swimmer { place: home, heading: id * 140 }, home }
}

pub fn Nursery.new(eggs: [Egg]) -> Nursery {
  claim result.tadpoles.size == eggs.size

  Nursery { tadpoles: List.filled_by(eggs.size, id => hatchling(id, eggs[id])) }
}

pub fn Nursery.day(self) -> Day { @beat / beats_per_day }

pub fn Nursery.is_over(self) -> Bool {
  @beat == summer_beats or @tadpoles.all(tadpole => tadpole.is_frog())
}

// Whether the frost would catch him, if he were left where he is and not fed.
pub fn Nursery.is_late(self, tadpole: Tadpole) -> Bool {
  @beat + tadpole.beats_to_go() > summer_beats
}

// The size of frog that he's heading for, if he stays at his home and takes no more bites. It's
// none if the frost would come first.
pub fn Nursery.forecast(self, tadpole: Tadpole) -> Millimeters? {
  // By the end of the summer, it's what he has become.
  claim if @is_over() and @tadpoles.has(tadpole) { result == tadpole.frog()?.size }

  if tadpole.is_frog() { return tadpole.size() }
  if @is_late(tadpole) { none } else { tadpole.size_to_be() }
}

pub fn Nursery.forecast_note(self, tadpole: Tadpole) -> Note? {
  voice.natural_note(try @forecast(tadpole))
}

// Next year's males. Those that are still tadpoles at the frost aren't among them.
pub fn Nursery.frogs(self) -> List<Frog> {
  // Each frog is what one tadpole became, and no two come from the same one.
  claim every frog in result {
    0 <= frog.id < @tadpoles.size and @tadpoles[frog.id].frog() == frog
  }

  claim every later in 0..result.size {
    every earlier in 0..later { result[earlier].id < result[later].id }
  }

  claim result.size == @tadpoles.count(tadpole => tadpole.is_frog())

  var frogs = List<Frog>()
  for tadpole in @tadpoles {
    if tadpole.frog() is some(frog) { frogs.push(frog) }
  }

  frogs
}

// Gives a tadpole a new home. A frog can't be caught.
pub fn Nursery.carry(edit self, id: Int, to: Point) {
  require 0 <= id < @tadpoles.size
  claim @tadpoles.size == old @tadpoles.size
  claim every number, before in old @tadpoles { @tadpoles[number].frog() == before.frog() }

  // It changes nobody else's forecast.
  claim every number, before in old @tadpoles {
    number == id or @forecast(@tadpoles[number]) == (old self).forecast(before)
  }

  claim every number, before in old @tadpoles { number == id or @tadpoles[number] == before }

  if @is_over() or @tadpoles[id].is_frog() { return }
  edit tadpole = @tadpoles[id]
  tadpole.home = pond.afloat(to)
  tadpole.swimmer.place = tadpole.home
}

pub fn Nursery.feed(edit self, place: Point) {
  claim @tadpoles == old @tadpoles and @beat == old @beat
  claim if fails { identical(self, old self) } else { @pinches == old @pinches - 1 }

  if @is_over() { fail Refusal.frozen }
  if not pond.is_in_pond(place) {
    fail if pond.is_in_stream(place) { Refusal.stream } else { Refusal.dry_land }
  }

  if @pinches == 0 { fail Refusal.empty_pouch }
  @pinches -= 1
  @pinches_dropped += 1
  @food.push(Food { id: @pinches_dropped, place, sinks_at: @beat + beats_to_sink })
}

// Lets a beat pass, and returns the tadpoles who took a bite in it.
pub fn Nursery.step(edit self, edit rng: Rng) -> List<Tadpole> {
  claim @tadpoles.size == old @tadpoles.size

  // Wherever he swims, he lives where he did.
  claim every number, before in old @tadpoles { @tadpoles[number].home == before.home }

  // Once he's a frog, he stays that same frog.
  claim every number, before in old @tadpoles {
    if before.is_frog() { @tadpoles[number].frog() == before.frog() }
  }

  // Until then, he grows by the depth at his home, and by whether he has food in him.
  claim every number, before in old @tadpoles {
    after = @tadpoles[number]
    if not before.is_frog() and not old @is_over() {
      has_grown(before, after, pond.depth_at(before.home), before.belly > 0 or after.belly > 0)
    }
  }

  // His forecast stays the same unless he takes a bite, which he can't without food in the water.
  claim every number, before in old @tadpoles {
    after = @tadpoles[number]
    if after.belly > before.belly {
      not (old @food).is_empty()
    } else {
      @forecast(after) == (old self).forecast(before)
    }
  }

  var eaters = List<Tadpole>()
  is_growing = not @is_over()
  if is_growing {
    @beat += 1
    if @beat % beats_to_refill == 0 { @pinches = min(pouch_size, @pinches + 1) }
  }

  (now, today) = (@beat, @day())
  for at, edit tadpole in @tadpoles {
    invariant every number in 0..at {
      (before, after) = ((old @tadpoles)[number], @tadpoles[number])
      if not before.is_frog() and is_growing {
        has_grown(before, after, pond.depth_at(before.home), before.belly > 0 or after.belly > 0)
      }
    }

    invariant every number in 0..at {
      (before, after) = ((old @tadpoles)[number], @tadpoles[number])
      if after.belly > before.belly {
        not (old @food).is_empty()
      } else if not before.is_frog() and is_growing {
        stays_on_course(before, after)
      } else {
        after == Tadpole { ..before, swimmer: after.swimmer }
      }
    }

    if swim(edit tadpole, edit @food, edit rng) { eaters.push(tadpole) }
    if is_growing { tadpole.grow(pond.depth_at(tadpole.home), today) }
  }

  @food.retain(food => is_growing and food.bites > 0 and now < food.sinks_at)
  eaters
}

// A frog makes for the bank, and a hungry tadpole for food. Returns whether he took a bite.
fn swim(edit tadpole: Tadpole, edit food: [Food], edit rng: Rng) -> Bool {
  claim tadpole == Tadpole { ..old tadpole, swimmer: tadpole.swimmer, belly: tadpole.belly }
  claim if result {
    tadpole.belly > old tadpole.belly + 1 and not food.is_empty()
  } else {
    tadpole.belly == old tadpole.belly
  }

  if tadpole.is_frog() {
    tadpole.swimmer.swim(spot_on_bank(tadpole.id), 22)
    return false
  }

  found = nearest_meal(tadpole, food) else {
    wander(edit tadpole.swimmer, tadpole.home, edit rng)
    return false
  }

  edit meal = food[found]
  if tadpole.swimmer.place.distance(meal.place) > biting_range {
    tadpole.swimmer.swim(meal.place, 13)
    return false
  }

  meal.bites -= 1
  tadpole.eat()
  true
}

fn nearest_meal(tadpole: Tadpole, food: [Food]) -> Int? {
  if not tadpole.is_hungry() { return none }

  in_range =
    food.filter(meal => meal.bites > 0 and meal.place.distance(tadpole.home) <= smelling_range)
  food.find(try in_range.min_by(meal => meal.place.distance(tadpole.swimmer.place)))
}

fn wander(edit swimmer: Swimmer, home: Point, edit rng: Rng) {
  ahead = swimmer.place.along(F64(swimmer.heading + rng.between(-35, 35)).to_radians(), 30.0)
  strayed = swimmer.place.distance(home)
  if strayed > 24 { swimmer.swim(home, strayed / 6) } else { swimmer.swim(pond.afloat(ahead), 3) }
}

// Each frog has a place of his own in which to wait for the spring.
pub fn spot_on_bank(id: Int) -> Point {
  around = tau * (0.54 + F64(id * 5) / 12.0)
  beyond = Point.nearest(480.0 + 440.0 * around.cos(), 305.0 + 260.0 * around.sin())
  pond.toward_shore(pond.deepest.angle_to(beyond), 1.0)
}
