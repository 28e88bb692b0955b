// A female, who comes up the stream and chooses a male by ear alone.
import ./call { Call }
import ./daughters { Profile }
import ./hearing { Impression, Memory }
import ./male { Male }
import ./point { Point, Swimmer }
import ./pond
import ./ranking { Rating, rank }
import ./swimming
import ./voice { beats_per_bar }

// She makes up her mind once she's spent a bar beside the male that she likes best.
pub type Interest = listening | approaching(male: Int, beats_beside: Int) | chose(male: Int)

// `ranking` is what she went by on the latest beat, or on the one when she chose.
pub data Female {
  key number: Int,
  profile: Profile,
  swimmer: Swimmer = Swimmer { place: swimming.downstream, heading: 215 },
  interest: Interest = :listening,
  memory: Memory = Memory {},
  ranking: List<Rating> = [],
}

pub spec fn Female.makes_for_her_first(self) -> Bool {
  match @interest {
    :listening => @ranking.is_empty()
    :approaching(male, _) | :chose(male) => @ranking.size > 0 and @ranking[0].male == male
  }
}

// Each male in her ranking made a call that she remembers and that reaches this place. He's marked
// as sung over just if one of those calls is.
pub spec fn Female.ranks_by_ear(self, place: Point, reeds: [Point]) -> Bool {
  opaque

  every rated in @ranking {
    (any made in @memory.calls { made.caller == rated.male and made.is_audible(place, reeds) })
      and rated.is_sung_over == any made in @memory.sung_over {
        made.caller == rated.male and made.is_audible(place, reeds)
      }
  }
}

// Ranks the males by these calls, and swims toward the best, or chooses him.
pub fn Female.court(edit self, impressions: [Impression], males: [Male]) {
  claim if old @interest is :chose(_) { self == old self }
  claim if @interest is :approaching(male, _) | :chose(male) {
    old @interest == :chose(male) or any one in impressions { one.call.caller == male }
  }

  // She goes by the ranking that she keeps, which is of just these calls.
  claim if old @interest is not :chose(_) {
    @ranking == rank(impressions, @profile.favorite) and @makes_for_her_first()
  }

  claim @number == old @number and @profile == old @profile and @memory == old @memory
  claim @swimmer.place == old @swimmer.place or pond.is_clear_of_bank(@swimmer.place)

  if @interest is :chose(_) { return }
  @ranking = rank(impressions, @profile.favorite)
  picked = @ranking.first()?.male else {
    @interest = :listening
    swimming.take_stroke(edit @swimmer, swimming.waiting_spots[@number])
    return
  }

  goal = swimming.spot_beside(males[picked].place, @number)
  swimming.take_stroke(edit @swimmer, goal)
  if @swimmer.place != goal {
    @interest = :approaching(picked, 0)
    return
  }

  @swimmer.face(males[picked].place)
  beats = if @interest is :approaching(same, so_far) and same == picked { so_far + 1 } else { 1 }
  @interest = if beats >= beats_per_bar { :chose(picked) } else { :approaching(picked, beats) }
}

// Lets a beat pass, in which she listens and then courts.
pub fn Female.step(edit self, now: Int, begun: [Call], reeds: [Point], males: [Male]) {
  spec was = old self
  claim @number == was.number and @profile == was.profile
  claim @swimmer.place == was.swimmer.place or pond.is_clear_of_bank(@swimmer.place)
  claim every made in @memory.calls {
    was.memory.calls.has(made) or (begun.has(made) and made.is_audible(was.swimmer.place, reeds))
  }

  claim every made in was.memory.sung_over {
    @memory.sung_over.has(made) or not @memory.calls.has(made)
  }

  claim if was.interest is :chose(_) {
    @interest == was.interest and @ranking == was.ranking and @swimmer == was.swimmer
  } else {
    @ranks_by_ear(was.swimmer.place, reeds) and @makes_for_her_first()
  }

  claim if @interest is :approaching(male, _) | :chose(male) {
    was.interest == :chose(male) or any made in @memory.calls { made.caller == male }
  }

  impressions = @memory.listen(now, begun, @swimmer.place, reeds)
  @court(impressions, males)
}
