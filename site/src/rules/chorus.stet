// All the males together. Every call in the game is made by `Chorus.step`.
import random { Rng }
import ./call { Call }
import ./frog { Frog }
import ./male { Male }
import ./nursery
import ./point { Point }
import ./pond
import ./scenery { Perch, Scenery, perches }
import ./voice { beats_per_bar }

pub const remembered_beats = 4 * beats_per_bar
const hop_length = 34

// `calls` has those of the last few bars, and `now` is the beat that's about to be sung.
pub type Chorus {
  pub readonly males: List<Male>,
  pub readonly calls: List<Call> = [],
  pub readonly now: Int = 0,
}
  claim every number, male in @males { male.number == number }
  claim every call in @calls { 0 <= call.caller < @males.size }
  claim every male in @males {
    every call in male.heard { @calls.has(call) }
  }

// The males are numbered by when they left the water, and choose their spots in that order.
pub fn Chorus.new(frogs: [Frog]) -> Chorus {
  claim is_permutation(result.males.map(male => male.frog), frogs)

  by_age = frogs.sorted_by(frog => frog.emerged_on)
  var males = List<Male>()
  for number, frog in by_age {
    invariant males.map(male => male.frog) == by_age[..number]

    males.push(Male { number, frog, place: nursery.spot_on_bank(frog.id), energy: frog.stamina() })
  }

  Chorus { males }
}

// A male likes a stone, a spot near the outlet, and room between himself and others of his size.
fn appeal_of(perch: Perch, chooser: Male, males: [Male], scenery: Scenery) -> Int {
  place = scenery.place_of(perch)
  var appeal = (if perch is :stone(_) { 220 } else { 0 }) - place.distance(pond.outlet) / 5
  for other in males {
    taken = other.perch else continue
    if voice.are_similar(other.frog.note(), chooser.frog.note()) {
      appeal -= max(0, 200 - place.distance(scenery.place_of(taken)))
    }
  }

  appeal
}

fn choose_perch(chooser: Male, males: [Male], scenery: Scenery, edit rng: Rng) -> Perch? {
  free = perches.filter(perch => males.all(male => male.perch != perch))
  rated = free.map(perch => (perch, appeal_of(perch, chooser, males, scenery) + rng.below(160)))
  rated.max_by(((_, rating)) => rating).map(((perch, _)) => perch)
}

// One more male chooses a spot, and those who have one take a hop toward it.
pub fn Chorus.take_places(edit self, scenery: Scenery, edit rng: Rng) {
  claim is_only_moved(old self, self)

  if @males.find_where(male => male.perch is none) is some(number) {
    @males[number].perch = choose_perch(@males[number], @males, scenery, edit rng)
  }

  for edit male in @males {
    goal = scenery.place_of(male.perch else continue)
    male.is_seated = male.place == goal
    male.place = male.place.toward(goal, hop_length)
  }
}

// A male who's sitting on a stone goes wherever it's been moved.
pub fn Chorus.ride_stones(edit self, scenery: Scenery) {
  claim is_only_moved(old self, self)

  for edit male in @males {
    if male.is_seated { male.place = scenery.place_of(male.perch else continue) }
  }
}

// Nobody's body, timing or energy has changed, and nobody has called.
spec fn is_only_moved(before: Chorus, after: Chorus) -> Bool {
  after.calls == before.calls
    and after.males.size == before.males.size
    and every number, male in after.males {
      was = before.males[number]
      male.frog == was.frog and male.cue == was.cue and male.energy == was.energy
    }
}

// Lets a beat pass, and returns the calls that begin on it.
pub fn Chorus.step(edit self, reeds: [Point], edit rng: Rng) -> List<Call> {
  claim @males.size == old @males.size
  claim every number, male in @males { male.frog == old @males[number].frog }

  // Each call comes from one male, where he sits and in his voice, and he has paid for it.
  claim every call in result {
    0 <= call.caller < @males.size
      and call == @males[call.caller].call_at(old @now)
      and @males[call.caller].energy == old @males[call.caller].energy - call.cost()
  }

  // One payment never covers two calls.
  claim every later in 0..result.size {
    every earlier in 0..later { result[earlier].caller < result[later].caller }
  }

  // He has heard a call only if it reached him, past the reeds as they stood, on its first beat.
  claim every number, male in @males {
    every call in male.heard {
      old @males[number].heard.has(call)
        or (result.has(call) and call.is_audible(male.place, reeds))
    }
  }

  // He keeps his beat unless he has heard a rival's call, and nothing has cut him off from it
  // since.
  claim every number, was in old @males {
    @males[number].cue == was.cue or any call in was.heard { was.hears_rival(call, reeds) }
  }

  var begun = List<Call>()
  now = @now
  for edit male in @males {
    male.listen(now, male.heard, reeds, rng.below(10_000))
    if male.sing(now) is some(call) { begun.push(call) }
  }

  @calls = @calls.filter(call => call.end() > now - remembered_beats) + begun
  for edit male in @males {
    call.remember(edit male.heard, now, begun, male.place, reeds)
  }

  @now += 1
  begun
}

// The males whose calls of the last bar this one has to work round.
pub fn Chorus.rivals_of(self, listener: Male, reeds: [Point]) -> List<Male> {
  heard = listener.heard.filter(call => listener.hears_rival(call, reeds))
  @males.filter(male => heard.any(call => call.caller == male.number))
}
