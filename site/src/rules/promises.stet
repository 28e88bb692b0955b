// What has to be true of a change to the chorus: a beat, a summons or a moved stone. Each promise
// is given the chorus before and after, and any calls that began. The methods of `Chorus` claim
// those that they keep, and those of `Night` claim them again, so that none is lost on the way to
// the page. Only `Night.step` claims `trips_go_on`, since it both moves the males and has them
// sing.
//
// A call is always a frog's. When the player presses "Call him over", that's a summons.
import ./call { Call }
import ./chorus { Chorus }
import ./male { Male }
import ./point { Point }
import ./scenery { PadNumber, Perch, Scenery, pads }

pub spec fn frogs_are_kept(before: Chorus, after: Chorus) -> Bool {
  after.males.size == before.males.size
    and every number, male in after.males { male.frog == before.males[number].frog }
}

// Each call comes from one male, where he sits and in his voice. He has paid for it, and it's the
// one that his throat shows.
pub spec fn calls_are_paid_for(before: Chorus, after: Chorus, begun: [Call]) -> Bool {
  every made in begun {
    0 <= made.caller < after.males.size
      and after.males[made.caller].is_seated
      and after.males[made.caller].call_at(before.now) == made
      and after.males[made.caller].last_call == made
      and after.males[made.caller].energy == before.males[made.caller].energy - made.cost()
  }
}

// What he has paid comes back only while he rests, and a beat of rest is worth less than any call.
pub spec fn only_rest_restores_energy(before: Chorus, after: Chorus) -> Bool {
  every number, male in after.males {
    was = before.males[number]
    male.energy <= was.energy
      or (was.mood == :resting and male.energy < was.energy + was.call_at(0).cost())
  }
}

// One payment never covers two calls.
pub spec fn callers_differ(begun: [Call]) -> Bool {
  every later in 0..begun.size {
    every earlier in 0..later { begun[earlier].caller < begun[later].caller }
  }
}

spec fn has_called(number: Int, begun: [Call]) -> Bool {
  any made in begun { made.caller == number }
}

// Nobody pays, or swells his throat, for a call that isn't handed on to be played.
pub spec fn no_call_is_lost(before: Chorus, after: Chorus, begun: [Call]) -> Bool {
  every number, male in after.males {
    was = before.males[number]
    has_called(number, begun) or (male.energy >= was.energy and male.last_call == was.last_call)
  }
}

// The record gains just this beat's calls, and loses only those that ended four bars and four beats
// ago.
pub spec fn calls_are_recorded(before: Chorus, after: Chorus, begun: [Call]) -> Bool {
  after.now == before.now + 1
    and after.calls == before.calls.filter(made => made.end() > before.now - 68) + begun
}

// A male has heard a call only if it reached him, past the reeds as they stood, on its first beat.
pub spec fn calls_are_heard_as_they_begin(
  before: Chorus,
  after: Chorus,
  begun: [Call],
  reeds: [Point],
) -> Bool {
  every number, male in after.males {
    every made in male.heard {
      before.males[number].heard.has(made)
        or (begun.has(made) and made.is_audible(male.place, reeds))
    }
  }
}

// He remembers a call by another male within two notes of him, and it would still reach this place.
spec fn hears_a_rival(male: Male, place: Point, reeds: [Point]) -> Bool {
  any made in male.heard {
    made.caller != male.number
      and (made.note - male.note()).abs() <= 2
      and made.is_audible(place, reeds)
  }
}

// A summons outranks the perch that he has. This is written apart from the code that it judges.
spec fn goal_of(male: Male) -> Perch? {
  pad = male.summons else return male.perch
  Perch.pad(pad)
}

// Unless he hears a rival, a male keeps his beat and his perch, and doesn't puff himself up. If the
// player has summoned him, it's that pad that he keeps.
pub spec fn only_rivals_are_answered(before: Chorus, after: Chorus, reeds: [Point]) -> Bool {
  every number, male in after.males {
    was = before.males[number]
    is_unmoved = male.cue == was.cue
      and (goal_of(was) is none or goal_of(male) == goal_of(was))
      and (was.mood == :puffed or male.mood != :puffed)
    is_unmoved or hears_a_rival(was, male.place, reeds)
  }
}

spec fn is_worn_out(male: Male) -> Bool {
  male.mood == :resting or male.energy < male.call_at(0).cost()
}

// Keeping a beat means calling on it and on no other. A seated male misses it only when he's worn
// out.
pub spec fn beats_are_kept(before: Chorus, after: Chorus, begun: [Call]) -> Bool {
  every number, male in after.males {
    is_due = male.is_seated and before.now % male.frog.voice().period == male.cue
    if has_called(number, begun) { is_due } else { not is_due or is_worn_out(before.males[number]) }
  }
}

// Nor does he take a rest while he could pay for a call.
pub spec fn only_the_tired_rest(before: Chorus, after: Chorus) -> Bool {
  every number, male in after.males { male.mood != :resting or is_worn_out(before.males[number]) }
}

// A male who has puffed himself up stays so until he has to rest.
pub spec fn puffs_last_until_he_tires(before: Chorus, after: Chorus) -> Bool {
  every number, male in after.males {
    before.males[number].mood != :puffed or male.mood != :calling
  }
}

// No time has passed, nobody has called, and all that has changed about a male is where he is and
// where he's going.
pub spec fn is_only_moved(before: Chorus, after: Chorus) -> Bool {
  after.now == before.now
    and after.calls == before.calls
    and after.males.size == before.males.size
    and every number, male in after.males {
      male == Male {
        ..before.males[number],
        place: male.place,
        perch: male.perch,
        is_seated: male.is_seated,
        summons: male.summons,
      }
    }
}

// Moving a stone unseats nobody, and leaves each seated male on his perch.
pub spec fn stones_are_ridden(before: Chorus, after: Chorus, scenery: Scenery) -> Bool {
  every number, male in after.males {
    was = before.males[number]
    male.perch == was.perch
      and male.summons == was.summons
      and male.is_seated == was.is_seated
      and if male.is_seated and male.perch is some(perch) { male.place == scenery.place_of(perch) }
  }
}

// A male can be summoned to a pad unless he's on it, or he or another has it or has been summoned
// to it.
pub spec fn can_be_summoned(chorus: Chorus, number: Int, pad: PadNumber) -> Bool {
  chorus.males[number].place != pads[pad] and every male in chorus.males {
    if male.summons is none { male.perch != :pad(pad) } else { male.summons != pad }
  }
}

// He has been summoned to this pad, and nothing else has changed about him or anyone.
pub spec fn is_only_summoned(before: Chorus, after: Chorus, number: Int, pad: PadNumber) -> Bool {
  after.now == before.now
    and after.calls == before.calls
    and after.males.size == before.males.size
    and every other, was in before.males {
      after.males[other] == if other == number { Male { ..was, summons: pad } } else { was }
    }
}

// A male who's short of his perch, or of the pad that he was last summoned to, takes a hop toward
// it and still has it. He makes no call and spends nothing, whatever he hears.
pub spec fn trips_go_on(before: Chorus, after: Chorus, begun: [Call], scenery: Scenery) -> Bool {
  every number, male in after.males {
    was = before.males[number]
    if goal_of(was) is some(goal) and was.place != scenery.place_of(goal) {
      male.perch == goal
        and male.summons is none
        and male.place == was.place.toward(scenery.place_of(goal), 34)
        and not has_called(number, begun)
        and male.energy >= was.energy
    }
  }
}
