// One night at the pond, from dusk to dawn.
import random { Rng }
import ./call { Call }
import ./chorus { Chorus }
import ./daughters { Six, female_count }
import ./female { Female }
import ./frog { Frog }
import ./male { Male }
import ./pond
import ./promises
import ./scenery { PadNumber, Scenery }
import ./swimming { she_arrives_in_the_water }
import ./voice { beats_per_bar }

pub const night_beats = 32 * beats_per_bar
const beats_between_females = 3 * beats_per_bar

// The males take their places at dusk, but don't sing until the player is ready.
pub type Hour = dusk | dark | dawn

// `females` has those of `expected` who have arrived.
pub type Night {
  pub readonly chorus: Chorus,
  pub readonly expected: Six,
  pub readonly females: List<Female> = [],
  pub readonly hour: Hour = :dusk,
}
  claim every female in @females {
    if female.interest is :approaching(male, _) {
      any made in female.memory.calls { made.caller == male }
    }
  }

  claim every female in @females { female.makes_for_her_first() }

  // A female is always in the water.
  claim every female in @females { pond.is_clear_of_bank(female.swimmer.place) }

  // Those who come are those who were expected, in order.
  claim @females.size <= female_count
  claim every number, female in @females {
    female.number == number and female.profile == @expected[number]
  }

pub fn Night.new(frogs: [Frog], expected: Six) -> Night {
  claim is_permutation(result.chorus.males.map(male => male.frog), frogs)
  claim result.chorus.calls.is_empty() and result.females.is_empty()
  claim result.expected == expected

  Night { chorus: Chorus(frogs), expected }
}

// With no males there's nothing to stay up for.
pub fn Night.begin(edit self) {
  claim @chorus == old @chorus and @females == old @females and @expected == old @expected

  if @hour == :dusk {
    @hour = if @chorus.males.is_empty() { :dawn } else { :dark }
  }
}

pub fn Night.ride_stones(edit self, scenery: Scenery) {
  claim promises.is_only_moved(old @chorus, @chorus) and @females == old @females
  claim promises.stones_are_ridden(old @chorus, @chorus, scenery)
  claim @expected == old @expected

  @chorus.ride_stones(scenery)
}

pub fn Night.summon(edit self, number: Int, pad: PadNumber) {
  claim @females == old @females and @expected == old @expected and @hour == old @hour
  claim if @hour != :dawn and promises.can_be_summoned(old @chorus, number, pad) {
    promises.is_only_summoned(old @chorus, @chorus, number, pad)
  } else {
    @chorus == old @chorus
  }

  if @hour != :dawn { @chorus.summon(number, pad) }
}

// Lets a beat pass, and returns the calls that begin on it.
pub fn Night.step(edit self, scenery: Scenery, edit rng: Rng) -> List<Call> {
  claim promises.frogs_are_kept(old @chorus, @chorus)
  claim promises.calls_are_paid_for(old @chorus, @chorus, result)
  claim promises.callers_differ(result)
  claim promises.no_call_is_lost(old @chorus, @chorus, result)
  claim promises.calls_are_heard_as_they_begin(old @chorus, @chorus, result, scenery.reeds)
  claim promises.only_rivals_are_answered(old @chorus, @chorus, scenery.reeds)
  claim promises.only_the_tired_rest(old @chorus, @chorus)
  claim promises.only_rest_restores_energy(old @chorus, @chorus)
  claim promises.puffs_last_until_he_tires(old @chorus, @chorus)
  claim promises.trips_go_on(old @chorus, @chorus, result, scenery)
  claim every male in @chorus.males { male.summons is none }
  claim if old @hour == :dark {
    promises.calls_are_recorded(old @chorus, @chorus, result)
      and promises.beats_are_kept(old @chorus, @chorus, result)
  } else {
    result.is_empty() and promises.is_only_moved(old @chorus, @chorus)
  }

  // However he came to sing, no male sings for free.
  claim every made in result {
    0 <= made.caller < @chorus.males.size
      and @chorus.males[made.caller].place == made.from
      and @chorus.males[made.caller].energy < old @chorus.males[made.caller].energy
  }

  // A male who's at his perch and keeps it is seated there, so he can't dodge a call by getting up.
  claim every number, male in @chorus.males {
    was = (old @chorus.males)[number]
    if was.perch is some(perch) and was.place == scenery.place_of(perch) and male.perch == perch {
      male.is_seated and male.place == was.place
    }
  }

  // A female has heard a call only if it reached her, where she was, on its first beat.
  claim every number, listener in @females {
    was = (old @females).get(number) else Female { number, profile: listener.profile }
    every made in listener.memory.calls {
      was.memory.calls.has(made)
        or (result.has(made) and made.is_audible(was.swimmer.place, scenery.reeds))
    }
  }

  // She makes for a male, or chooses him, only while she remembers a call of his.
  claim every number, listener in @females {
    if listener.interest is :approaching(male, _) | :chose(male) {
      (old @females).get(number)?.interest == :chose(male)
        or any made in listener.memory.calls { made.caller == male }
    }
  }

  // Until she has chosen, her ranking goes only by calls that she remembers and can still hear.
  claim every number, listener in @females {
    was = (old @females).get(number) else Female { number, profile: listener.profile }
    if old @hour == :dark and was.interest is not :chose(_) {
      listener.ranks_by_ear(was.swimmer.place, scenery.reeds)
    }
  }

  // A call that she has counted as sung over stays so for as long as she remembers it.
  claim every number, was in old @females {
    every made in was.memory.sung_over {
      @females[number].memory.sung_over.has(made) or not @females[number].memory.calls.has(made)
    }
  }

  // Nobody is replaced or leaves, and nothing changes her choice or the ranking behind it. She
  // stays where she chose, wherever he goes.
  claim @expected == old @expected and @females.size >= old @females.size
  claim every number, was in old @females {
    if was.interest is :chose(_) {
      @females[number].interest == was.interest
        and @females[number].ranking == was.ranking
        and @females[number].swimmer == was.swimmer
    }
  }

  @chorus.take_places(scenery, edit rng)
  if @hour != :dark { return [] }

  now = @chorus.now
  begun = @chorus.step(scenery.reeds, edit rng)
  if @chorus.now % beats_between_females == 0 and @females.size < female_count {
    proof she_arrives_in_the_water()
    @females.push(Female { number: @females.size, profile: @expected[@females.size] })
  }

  spec arrived = @females
  for at, edit female in @females {
    invariant every number in 0..at {
      arrived[number].interest is :chose(_)
        or @females[number].ranks_by_ear(arrived[number].swimmer.place, scenery.reeds)
    }

    female.step(now, begun, scenery.reeds, @chorus.males)
  }

  if @chorus.now >= night_beats { @hour = :dawn }
  begun
}

pub fn Night.mates_of(self, male: Male) -> Int {
  @females.count(female => female.interest == :chose(male.number))
}

// The male that the female in this place has chosen.
pub fn Night.mate_of(self, number: Int) -> Frog? {
  female = try @females.get(number)
  if female.interest is :chose(male) { @chorus.males[male].frog } else { none }
}

// The male that each female chose, for those who did.
pub fn Night.fathers(self) -> List<Frog> { @females.filter_map(female => @mate_of(female.number)) }

pub fn Night.next_females(self, edit rng: Rng) -> Six {
  // A place goes to a daughter just if the female in it has chosen, and she's of that pairing.
  claim every number in 0..female_count {
    next = result[number]
    if @females.get(number) is some(mother) and mother.interest is :chose(male) {
      father = @chorus.males[male].frog
      next.parents == daughters.Parents { mother: mother.profile.name, father: father.name }
        and next.favorite == mother.profile.daughters_favorite(father)
    } else {
      next.parents is none
    }
  }

  daughters.next_six(@expected, List.filled_by(female_count, number => @mate_of(number)), edit rng)
}

// The male whom most females chose. A tie goes to the bigger one.
pub fn Night.winner(self) -> Male? {
  @chorus.males
    .filter(male => @mates_of(male) > 0)
    .max_by(male => (@mates_of(male), male.frog.size))
}
