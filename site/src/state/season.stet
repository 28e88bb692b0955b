// The night or the summer that's being played, and all that changes it.
import random
import ../rules/checkpoint { Checkpoint }
import ../rules/lineage
import ../rules/night { Night }
import ../rules/nursery { Nursery }
import ../rules/point { Point }
import ../rules/scenery { Scenery }
import ./listener
import ./save

// A year is a spring night, and then the summer in which its spawn grows up.
pub type Season = spring(Night) | summer(Nursery)

fn season_from(start: Checkpoint) -> Season {
  claim if result is :spring(evening) { evening.expected == start.females }

  match start.opening {
    :spring(frogs) => :spring(Night(frogs, start.females))
    :summer(eggs) => :summer(Nursery(eggs))
  }
}

pub var year: Int = save.latest.year
pub var current = season_from(save.latest)

var rng = random.new(Random.below(1_000_000_000))

pub fn open(start: Checkpoint) {
  @year = start.year
  @current = season_from(start)
}

pub fn is_over() -> Bool {
  match @current {
    :spring(evening) => evening.hour == :dawn
    :summer(brood) => brood.is_over()
  }
}

pub fn begin_night() {
  if edit @current is :spring(evening) { evening.begin() }
}

pub fn pass_beat(scenery: Scenery, late_ms: F64) {
  // The listener gets just the calls that began on this beat, and gets them once.
  claim before listener.hear_calls(calls, _, _) {
    last Night.step returned begun and begun == calls
  }

  claim after Night.step(_, _, _) returned _ { listener.hear_calls called }
  claim listener.hear_calls.calls.size <= 1 and Night.step.calls.size <= 1

  match edit @current {
    :spring(evening) =>
      listener.hear_calls(evening.step(scenery, edit @rng), scenery.reeds, late_ms)
    :summer(brood) => listener.hear_bites(brood.step(edit @rng), late_ms)
  }
}

// Plays out the rest of it at once, in silence.
pub fn play_out(scenery: Scenery) {
  match edit @current {
    :spring(evening) => {
      evening.begin()
      while evening.hour == :dark { _ = evening.step(scenery, edit @rng) }
    }
    :summer(brood) => while not brood.is_over() { _ = brood.step(edit @rng) }
  }
}

// Once it's over, this turns the start of this season into the start of the next.
pub fn hand_on(edit start: Checkpoint) {
  match @current {
    :spring(evening) => {
      start.opening = :summer(lineage.spawn(evening.fathers(), edit @rng))
      start.females = evening.next_females(edit @rng)
      start.book.record(@year, evening)
    }
    :summer(brood) => {
      start.opening = :spring(brood.frogs())
      start.year += 1
    }
  }
}

// Each of the player's moves does nothing in the other season.

// Summons a male to the pad that the player is listening from at this moment.
pub fn summon(number: Int) {
  if edit @current is :spring(evening) { evening.summon(number, listener.pad) }
}

pub fn ride_stones(scenery: Scenery) {
  if edit @current is :spring(evening) { evening.ride_stones(scenery) }
}

pub fn carry(id: Int, to: Point) {
  if edit @current is :summer(brood) { brood.carry(id, to) }
}

pub fn feed(place: Point) {
  if edit @current is :summer(brood) { brood.feed(place) }
}
