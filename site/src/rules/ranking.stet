// How much a female likes each male that she hears, given her favorite note.
import ./hearing { Impression }
import ./voice { Key }

// `percent` is a male's share of her liking for all that she hears. He's sung over, or puffed, if
// any of the calls that she remembers was.
pub data Rating { male: Int, percent: Int, is_sung_over: Bool, is_puffed: Bool }

// A slow rhythm counts for as much as a quick one, since each call stands for its whole period.
fn appeal_of(one: Impression, favorite: Key) -> Int {
  taste = max(2, 12 - 3 * (one.call.note - favorite).abs())
  clarity = if one.is_sung_over { 1 } else { 4 }
  effort = if one.call.is_puffed { 2 } else { 1 }
  taste * clarity * effort * (250 + one.loudness) * one.call.voice.period
}

fn liking_for(male: Int, impressions: [Impression], favorite: Key) -> Int {
  impressions.sum(one => if one.call.caller == male { appeal_of(one, favorite) } else { 0 })
}

fn rate(male: Int, impressions: [Impression], favorite: Key) -> Rating {
  total = impressions.sum(one => appeal_of(one, favorite))
  Rating {
    male,
    percent: (200 * liking_for(male, impressions, favorite) + total) / (2 * total),
    is_sung_over: impressions.any(one => one.call.caller == male and one.is_sung_over),
    is_puffed: impressions.any(one => one.call.caller == male and one.call.is_puffed),
  }
}

// Each male who's heard, once, in the order of their first calls.
fn callers_in(impressions: [Impression]) -> List<Int> {
  claim result.all_distinct(male => male)
  claim every one in impressions { result.has(one.call.caller) }
  claim every male in result {
    any one in impressions { one.call.caller == male }
  }

  var males = List<Int>()
  for one in impressions {
    if not males.has(one.call.caller) { males.push(one.call.caller) }
  }

  males
}

// The three males who sound best to her, best first. A tie goes to the one that she heard first.
pub fn rank(impressions: [Impression], favorite: Key) -> List<Rating> {
  claim result.is_empty() == impressions.is_empty()
  claim every rated in result {
    any one in impressions { one.call.caller == rated.male }
  }

  claim every rated in result {
    rated.is_sung_over
      == any one in impressions { one.call.caller == rated.male and one.is_sung_over }
  }

  // Nobody's listed twice, or below a male that she likes less.
  claim result.size <= 3
  claim every later in 0..result.size {
    every earlier in 0..later {
      result[earlier].male != result[later].male
        and liking_for(result[earlier].male, impressions, favorite)
          >= liking_for(result[later].male, impressions, favorite)
    }
  }

  // A male that she hears is left out only for three that she likes as much or more.
  claim every one in impressions {
    result.any(rated => rated.male == one.call.caller)
      or (result.size == 3
        and liking_for(result[2].male, impressions, favorite)
          >= liking_for(one.call.caller, impressions, favorite))
  }

  males = callers_in(impressions).sorted_by(male => -liking_for(male, impressions, favorite))
  males[..min(3, males.size)].map(male => rate(male, impressions, favorite))
}
