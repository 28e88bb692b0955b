// A female, who comes up the stream and chooses a male by ear alone.
import ./call { Call, Heard }
import ./daughters { Profile }
import ./male { Male }
import ./point { Point, Swimmer }
import ./pond
import ./swimming
import ./voice { beats_per_bar }

// She makes up her mind once she's spent a bar beside the male that she likes best.
pub type Interest = listening | approaching(male: Int, beats_beside: Int) | chose(male: Int)

// `percent` is a male's share of her liking for all that she hears. He's sung over, or puffed, if
// any of the calls that she remembers was.
pub data Rating { male: Int, percent: Int, is_sung_over: Bool, is_puffed: Bool }

// `heard` has the calls of the last bar that reached her as they began, and `sung_over` those of
// them that she has ever heard clash. `ranking` is what she went by on the latest beat, or on the
// one when she chose.
pub data Female {
  key number: Int,
  profile: Profile,
  swimmer: Swimmer = Swimmer { place: swimming.downstream, heading: 215 },
  interest: Interest = :listening,
  heard: List<Call> = [],
  sung_over: List<Call> = [],
  ranking: List<Rating> = [],
}

// Takes in a beat's new calls, and returns all that she goes by, as they sound from where she is.
// One that was sung over stays so, even once the other call is forgotten or cut off.
fn Female.listen(edit self, now: Int, begun: [Call], reeds: [Point]) -> List<Heard> {
  spec place = (old @swimmer).place
  claim self == Female { ..old self, heard: @heard, sung_over: @sung_over }
  claim every made in @heard {
    (old @heard).has(made) or (begun.has(made) and made.is_audible(place, reeds))
  }

  // She goes by each call that she remembers and can still hear, as it's noted in `sung_over`.
  claim every one in result {
    @heard.has(one.call)
      and one.call.is_audible(place, reeds)
      and one.is_clear == not @sung_over.has(one.call)
  }

  claim every made in @heard {
    not made.is_audible(place, reeds) or any one in result { one.call == made }
  }

  // A call is sung over just if it was already, or she hears it now with one that it clashes
  // with.
  claim every made in @sung_over { @heard.has(made) }
  claim every made in @heard {
    clashes = any other in @heard { other.is_audible(place, reeds) and made.clashes_with(other) }
    @sung_over.has(made)
      == ((old @sung_over).has(made) or (made.is_audible(place, reeds) and clashes))
  }

  call.remember(edit @heard, now, begun, @swimmer.place, reeds)
  sounds = call.heard_from(@swimmer.place, @heard, reeds)
  @sung_over = @heard.filter(
    made => @sung_over.has(made) or sounds.any(one => not one.is_clear and one.call == made)
  )
  sounds.map(one => Heard { ..one, is_clear: not @sung_over.has(one.call) })
}

// A slow rhythm counts for as much as a quick one, since each call stands for its whole period.
fn Female.appeal_of(self, heard: Heard) -> Int {
  taste = max(2, 12 - 3 * (heard.call.note - @profile.favorite).abs())
  clarity = if heard.is_clear { 4 } else { 1 }
  effort = if heard.call.is_puffed { 2 } else { 1 }
  taste * clarity * effort * (250 + heard.loudness) * heard.call.voice.period
}

fn Female.liking_for(self, male: Int, heard: [Heard]) -> Int {
  heard.sum(one => if one.call.caller == male { @appeal_of(one) } else { 0 })
}

fn Female.rate(self, male: Int, heard: [Heard]) -> Rating {
  total = heard.sum(one => @appeal_of(one))
  Rating {
    male,
    percent: (200 * @liking_for(male, heard) + total) / (2 * total),
    is_sung_over: heard.any(one => one.call.caller == male and not one.is_clear),
    is_puffed: heard.any(one => one.call.caller == male and one.call.is_puffed),
  }
}

// Each male who's heard, once, in the order of their first calls.
fn callers_in(heard: [Heard]) -> List<Int> {
  claim result.all_distinct(male => male)
  claim every one in heard { result.has(one.call.caller) }
  claim every male in result {
    any one in heard { one.call.caller == male }
  }

  var males = List<Int>()
  for one in heard {
    if not males.has(one.call.caller) { males.push(one.call.caller) }
  }

  males
}

// The three males who sound best to her, best first. A tie goes to the one that she heard first.
fn Female.rank(self, heard: [Heard]) -> List<Rating> {
  claim result.is_empty() == heard.is_empty()
  claim every rated in result {
    any one in heard { one.call.caller == rated.male }
  }

  claim every rated in result {
    rated.is_sung_over == any one in heard { one.call.caller == rated.male and not one.is_clear }
  }

  // Nobody's listed twice, or below a male that she likes less.
  claim result.size <= 3
  claim every later in 0..result.size {
    every earlier in 0..later {
      result[earlier].male != result[later].male
        and @liking_for(result[earlier].male, heard) >= @liking_for(result[later].male, heard)
    }
  }

  // A male that she hears is left out only for three that she likes as much or more.
  claim every one in heard {
    result.any(rated => rated.male == one.call.caller)
      or (result.size == 3
        and @liking_for(result[2].male, heard) >= @liking_for(one.call.caller, heard))
  }

  males = callers_in(heard).sorted_by(male => -@liking_for(male, heard))
  males[..min(3, males.size)].map(male => @rate(male, heard))
}

pub spec fn Female.makes_for_her_first(self) -> Bool {
  match @interest {
    :listening => @ranking.is_empty()
    :approaching(male, _) | :chose(male) => @ranking.size > 0 and @ranking[0].male == male
  }
}

// Each male in her ranking made a call that she remembers and that reaches this place. He's marked
// as sung over just if one of those calls is.
pub spec fn Female.ranks_by_ear(self, place: Point, reeds: [Point]) -> Bool {
  opaque

  every rated in @ranking {
    (any made in @heard { made.caller == rated.male and made.is_audible(place, reeds) })
      and rated.is_sung_over
        == any made in @sung_over { made.caller == rated.male and made.is_audible(place, reeds) }
  }
}

// `heard` is what `listen` gave on this beat.
pub fn Female.step(edit self, heard: [Heard], males: [Male]) {
  claim if old @interest is :chose(_) { self == old self }
  claim if @interest is :approaching(male, _) | :chose(male) {
    old @interest == :chose(male) or any one in heard { one.call.caller == male }
  }

  // She goes by the ranking that she keeps, which is of just these calls.
  claim if old @interest is not :chose(_) {
    @ranking == (old self).rank(heard) and @makes_for_her_first()
  }

  claim if old @interest is not :chose(_) {
    every rated in @ranking {
      any one in heard { one.call.caller == rated.male }
    }
  }

  claim @number == old @number and @profile == old @profile and @heard == old @heard
  claim @sung_over == old @sung_over
  claim @swimmer.place == old @swimmer.place or pond.is_clear_of_bank(@swimmer.place)

  if @interest is :chose(_) { return }
  @ranking = @rank(heard)
  picked = @ranking.first()?.male else {
    @interest = :listening
    swimming.take_stroke(edit @swimmer, swimming.waiting_spots[@number])
    return
  }

  goal = swimming.spot_beside(males[picked].place, @number)
  swimming.take_stroke(edit @swimmer, goal)
  if @swimmer.place != goal {
    @interest = :approaching(picked, 0)
    return
  }

  @swimmer.face(males[picked].place)
  beats = if @interest is :approaching(same, so_far) and same == picked { so_far + 1 } else { 1 }
  @interest = if beats >= beats_per_bar { :chose(picked) } else { :approaching(picked, beats) }
}

// Her part in a beat.
pub fn Female.pass_beat(edit self, now: Int, begun: [Call], reeds: [Point], males: [Male]) {
  spec was = old self
  claim @number == was.number and @profile == was.profile
  claim @swimmer.place == was.swimmer.place or pond.is_clear_of_bank(@swimmer.place)
  claim every made in @heard {
    was.heard.has(made) or (begun.has(made) and made.is_audible(was.swimmer.place, reeds))
  }

  claim every made in was.sung_over { @sung_over.has(made) or not @heard.has(made) }
  claim if was.interest is :chose(_) {
    @interest == was.interest and @ranking == was.ranking and @swimmer == was.swimmer
  } else {
    @ranks_by_ear(was.swimmer.place, reeds) and @makes_for_her_first()
  }

  claim if @interest is :approaching(male, _) | :chose(male) {
    was.interest == :chose(male) or any made in @heard { made.caller == male }
  }

  heard = @listen(now, begun, reeds)
  @step(heard, males)
}
