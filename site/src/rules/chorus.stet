// All the males together. Every call in the game is made by `Chorus.step`.
import random { Rng }
import ./call { Call, Heard }
import ./frog { Frog }
import ./male { Male }
import ./nursery
import ./point { Point }
import ./pond
import ./promises
import ./scenery { PadNumber, Perch, Scenery, pads, perches }
import ./voice { Voice, beats_per_bar }

pub const scored_beats = 4 * beats_per_bar

// A call that has left the score is kept for as long as the longest that it could have overlapped.
const remembered_beats = scored_beats + Voice.boom.beats

const hop_length = 34

// `calls` has those of the last few bars, and `now` is the beat that's about to be sung.
pub type Chorus {
  pub readonly males: List<Male>,
  pub readonly calls: List<Call> = [],
  pub readonly now: Int = 0,
}
  claim every number, male in @males { male.number == number }
  claim every call in @calls { 0 <= call.caller < @males.size }

  // No two males have the same perch, where one would hide the other.
  claim every later in 0..@males.size {
    every earlier in 0..later {
      @males[later].perch is none or @males[earlier].perch != @males[later].perch
    }
  }

  // Nor will they once those who've been summoned have set off.
  claim every later in 0..@males.size {
    every earlier in 0..later {
      @males[later].destination() is none
        or @males[earlier].destination() != @males[later].destination()
    }
  }

  // Nobody remembers a call that wasn't made.
  claim every male in @males {
    every call in male.heard { @calls.has(call) }
  }

// The males are numbered by when they left the water, and choose their spots in that order.
pub fn Chorus.new(frogs: [Frog]) -> Chorus {
  claim is_permutation(result.males.map(male => male.frog), frogs)
  claim result.calls.is_empty() and result.males.all(male => male.last_call is none)

  by_age = frogs.sorted_by(frog => frog.emerged_on)
  var males = List<Male>()
  for number, frog in by_age {
    invariant males.map(male => male.frog) == by_age[..number]

    males.push(Male { number, frog, place: nursery.spot_on_bank(frog.id), energy: frog.stamina() })
  }

  Chorus { males }
}

// A male likes a stone, a spot near the outlet, and room between himself and his rivals.
fn appeal_of(perch: Perch, rivals: [Point], scenery: Scenery) -> Int {
  place = scenery.place_of(perch)
  crowding = rivals.sum(rival => max(0, 200 - place.distance(rival)))
  (if perch is :stone(_) { 220 } else { 0 }) - place.distance(pond.outlet) / 5 - crowding
}

// Where a male takes his rivals to be. He goes by sight for his first perch, and by ear after that.
fn rival_places(chooser: Male, males: [Male], scenery: Scenery) -> List<Point> {
  if chooser.has_left_perch() {
    heard = chooser.heard.filter(call => chooser.hears_rival(call, scenery.reeds))
    return call.latest_of_each(heard).map(call => call.from)
  }

  males
    .filter(other => voice.are_similar(other.frog.note(), chooser.frog.note()))
    .filter_map(other => other.perch.map(perch => scenery.place_of(perch)))
}

fn best_of(free: [Perch], rivals: [Point], scenery: Scenery, edit rng: Rng) -> Perch? {
  claim if result is some(perch) { free.has(perch) } else { free.is_empty() }

  rated = free.map(perch => (perch, appeal_of(perch, rivals, scenery) + rng.below(160)))
  rated.max_by(((_, rating)) => rating).map(((perch, _)) => perch)
}

fn choose_perch(chooser: Male, males: [Male], scenery: Scenery, edit rng: Rng) -> Perch? {
  claim if result is some(perch) {
    every male in males { male.perch != perch }
  }

  free = perches.filter(perch => males.all(male => male.perch != perch))
  best_of(free, rival_places(chooser, males, scenery), scenery, edit rng)
}

// This is only for the proof below, to which it's none if `choose_perch` panics.
fn after_choosing(chooser: Male, males: [Male], scenery: Scenery, luck: Rng) -> Male? {
  var rng = copy luck
  Male { ..chooser, perch: choose_perch(chooser, males, scenery, edit rng) }
}

// With the same luck, a mover would choose the same among any other males who took up the same
// perches, and if he remembered no calls but those of the rivals that he hears.
pub proof fn unheard_males_only_take_perches(
  mover: Male,
  males: [Male],
  others: [Male],
  scenery: Scenery,
  luck: Rng,
) {
  require mover.has_left_perch()
  require every perch: Perch {
    males.all(male => male.perch != perch) == others.all(male => male.perch != perch)
  }

  spec heard = mover.heard.filter(call => mover.hears_rival(call, scenery.reeds))
  spec with_all = after_choosing(mover, males, scenery, luck)
  spec with_heard = after_choosing(Male { ..mover, heard }, others, scenery, luck)
  claim if with_all is some(one) and with_heard is some(other) { one.perch == other.perch }

  proof filter_all(heard, call => Male { ..mover, heard }.hears_rival(call, scenery.reeds))
  proof filter_same(
    perches,
    perch => males.all(male => male.perch != perch),
    perch => others.all(male => male.perch != perch),
  )
}

// Why a male can't be summoned to a pad.
pub type Obstacle = already_there | on_his_way | taken(by_male: Int)

pub fn Chorus.obstacle(self, number: Int, pad: PadNumber) -> Obstacle? {
  claim (result is none) == promises.can_be_summoned(self, number, pad)

  if @males[number].place == pads[pad] { return :already_there }
  holder = try @males.find_where(male => male.destination() == :pad(pad))
  if holder == number { :on_his_way } else { :taken(holder) }
}

// Summons a male to a pad, unless there's an obstacle. He stays as he is until the next beat.
pub fn Chorus.summon(edit self, number: Int, pad: PadNumber) {
  claim if promises.can_be_summoned(old self, number, pad) {
    promises.is_only_summoned(old self, self, number, pad)
  } else {
    self == old self
  }

  if @obstacle(number, pad) is none { @males[number].summons = pad }
}

// Those who've been summoned set off, one more male chooses his first spot, and those who have
// one take a hop toward it. A male who has left his perch doesn't queue for the next, or one that
// he can't hear could keep him waiting.
pub fn Chorus.take_places(edit self, scenery: Scenery, edit rng: Rng) {
  claim promises.is_only_moved(old self, self)

  // A male keeps the perch that he has or was summoned to, and is seated just if he has reached it.
  claim every male in @males { male.summons is none }
  claim every number, was in old @males {
    if was.destination() is some(perch) {
      @males[number].perch == perch
        and @males[number].is_seated == (was.place == scenery.place_of(perch))
        and (not @males[number].is_seated or @males[number].place == was.place)
        and @males[number].place == was.place.toward(scenery.place_of(perch), hop_length)
    }
  }

  // Nothing keeps a mover from his next perch, unless they're all taken.
  claim every number, was in old @males {
    if was.has_left_perch() and @males[number].perch is none {
      every perch in perches {
        any other in @males { other.perch == perch }
      }
    }
  }

  for edit male in @males { (male.perch, male.summons) = (male.destination(), none) }

  spec set_off = @males
  prove every number, male in set_off {
    was = (old @males)[number]
    male == Male { ..was, perch: was.destination(), summons: none }
  }

  newcomer = @males.find_where(male => male.perch is none and not male.has_left_perch())
  for number in 0..@males.size {
    invariant @males.size == set_off.size
    invariant every other, male in @males {
      male == Male { ..set_off[other], perch: male.perch }
        and (male.perch == set_off[other].perch
          or (other < number and set_off[other].perch is none))
    }

    if number == newcomer or @males[number].has_left_perch() {
      @males[number].perch = choose_perch(@males[number], @males, scenery, edit rng)
    }
  }

  for edit male in @males {
    goal = scenery.place_of(male.perch else continue)
    male.is_seated = male.place == goal
    male.place = male.place.toward(goal, hop_length)
  }
}

// A male who's sitting on a stone goes wherever it's been moved.
pub fn Chorus.ride_stones(edit self, scenery: Scenery) {
  claim promises.is_only_moved(old self, self)
  claim promises.stones_are_ridden(old self, self, scenery)

  for edit male in @males {
    if male.is_seated { male.place = scenery.place_of(male.perch else continue) }
  }
}

// Lets a beat pass, and returns the calls that begin on it.
pub fn Chorus.step(edit self, reeds: [Point], edit rng: Rng) -> List<Call> {
  claim promises.frogs_are_kept(old self, self)
  claim promises.calls_are_paid_for(old self, self, result)
  claim promises.callers_differ(result)
  claim promises.no_call_is_lost(old self, self, result)
  claim promises.calls_are_recorded(old self, self, result)
  claim promises.calls_are_heard_as_they_begin(old self, self, result, reeds)
  claim promises.only_rivals_are_answered(old self, self, reeds)
  claim promises.beats_are_kept(old self, self, result)
  claim promises.only_the_tired_rest(old self, self)
  claim promises.only_rest_restores_energy(old self, self)
  claim promises.puffs_last_until_he_tires(old self, self)

  // Nobody moves, and nobody gets up unless he gives up his perch, which he has to be sitting on.
  claim every number, male in @males {
    was = (old @males)[number]
    male.place == was.place
      and male.summons == was.summons
      and ((male.perch == was.perch and male.is_seated == was.is_seated)
        or (was.is_seated and male.has_left_perch() and not male.is_seated))
  }

  var begun = List<Call>()
  now = @now
  for edit male in @males {
    male.listen(now, male.heard, reeds, rng.below(10_000))
    if male.sing(now) is some(call) { begun.push(call) }
  }

  @calls = @calls.filter(call => call.end() > now - remembered_beats) + begun
  for edit male in @males {
    call.remember(edit male.heard, now, begun, male.place, reeds)
  }

  @now += 1
  begun
}

// The males whose calls of the last bar this one has to work round.
pub fn Chorus.rivals_of(self, listener: Male, reeds: [Point]) -> List<Male> {
  heard = listener.heard.filter(call => listener.hears_rival(call, reeds))
  @males.filter(male => heard.any(call => call.caller == male.number))
}

// The marks of the score: the last four bars' calls, as they'd sound from this place.
pub fn Chorus.marks(self, ear: Point, reeds: [Point]) -> List<Heard> {
  call.heard_from(ear, @calls, reeds).filter(one => one.call.end() >= @now - scored_beats)
}

// From any pad and with any reeds, a clashing mark is still clashing after a beat, if it's shown.
pub proof fn time_clears_no_mark(
  before: Chorus,
  after: Chorus,
  begun: [Call],
  ear: Point,
  reeds: [Point],
) {
  require promises.calls_are_recorded(before, after, begun)
  claim every was in before.marks(ear, reeds) {
    every mark in after.marks(ear, reeds) {
      mark.call != was.call or was.is_clear or not mark.is_clear
    }
  }
}
