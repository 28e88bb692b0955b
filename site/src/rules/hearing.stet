// What a female hears, and which calls she counts as sung over.
import ./call { Call }
import ./point { Point }

// `calls` has those of the last bar that reached her as they began, and `sung_over` those of them
// that she has ever heard clash.
pub data Memory { calls: List<Call> = [], sung_over: List<Call> = [] }

// A call as she judges it. A `Heard` says whether a call clashes with one that can be heard now,
// but for her, one that was sung over stays so, even once the other is forgotten or cut off.
pub data Impression { call: Call, loudness: Int, is_sung_over: Bool }

// Takes in a beat's new calls, and returns all that she goes by, as they sound from this place.
pub fn Memory.listen(
  edit self,
  now: Int,
  begun: [Call],
  place: Point,
  reeds: [Point],
) -> List<Impression> {
  claim every made in @calls {
    (old @calls).has(made) or (begun.has(made) and made.is_audible(place, reeds))
  }

  // She goes by each call that she remembers and can still hear, as it's noted in `sung_over`.
  claim every one in result {
    @calls.has(one.call)
      and one.call.is_audible(place, reeds)
      and one.is_sung_over == @sung_over.has(one.call)
  }

  claim every made in @calls {
    not made.is_audible(place, reeds) or any one in result { one.call == made }
  }

  // A call is sung over just if it was already, or she hears it now with one that it clashes with.
  claim every made in @sung_over { @calls.has(made) }
  claim every made in @calls {
    clashes = any other in @calls { other.is_audible(place, reeds) and made.clashes_with(other) }
    @sung_over.has(made)
      == ((old @sung_over).has(made) or (made.is_audible(place, reeds) and clashes))
  }

  call.remember(edit @calls, now, begun, place, reeds)
  heard = call.heard_from(place, @calls, reeds)
  @sung_over = @calls.filter(
    made => @sung_over.has(made) or heard.any(one => not one.is_clear and one.call == made)
  )
  heard.map(one => Impression {
    call: one.call,
    loudness: one.loudness,
    is_sung_over: @sung_over.has(one.call),
  })
}
