// A call, and who can hear it.
import ./frog { Frog }
import ./point { Point }
import ./voice { Note, Voice }

// A clump of reeds takes this much off the reach of a call that passes within its radius.
pub const reed_radius = 42
const reed_muffling = 330

// `caller` is the male's number in the chorus, and `start` is a beat of the night. The call fades
// to nothing over `reach` of open water.
pub data Call {
  caller: Int,
  from: Point,
  start: Int,
  voice: Voice,
  note: Note,
  reach: Int,
  is_puffed: Bool = false,
}

pub fn reach_of(frog: Frog, is_on_stone: Bool, is_puffed: Bool) -> Int {
  290 + 3 * frog.size + (if is_on_stone { 140 } else { 0 }) + (if is_puffed { 100 } else { 0 })
}

// The energy that a call takes.
pub fn Call.cost(self) -> Int {
  claim result > 0

  @voice.beats * (if @is_puffed { 24 } else { 8 })
}

// The first beat after the call.
pub fn Call.end(self) -> Int { @start + @voice.beats }

pub fn is_in_clump(place: Point, clump: Point) -> Bool { place.distance(clump) < reed_radius }

// Whether the straight line between two places, ends included, goes through a clump.
fn passes_through(from: Point, to: Point, clump: Point) -> Bool {
  if is_in_clump(from, clump) or is_in_clump(to, clump) { return true }

  (line_x, line_y) = (to.x - from.x, to.y - from.y)
  (clump_x, clump_y) = (clump.x - from.x, clump.y - from.y)
  length_squared = line_x * line_x + line_y * line_y
  along = line_x * clump_x + line_y * clump_y
  aside = line_x * clump_y - line_y * clump_x
  0 < along < length_squared and aside * aside < reed_radius * reed_radius * length_squared
}

// How much of the call's reach is left when it gets to a place. It's 0 where it can't be heard.
pub fn Call.loudness(self, place: Point, reeds: [Point]) -> Int {
  spec in_the_open = @reach - @from.distance(place)

  // Reeds on the caller or the listener always muffle it, and no clump counts twice.
  claim every clump in reeds {
    if @from.distance(clump) < 42 or place.distance(clump) < 42 {
      result <= max(0, in_the_open - 330)
    }
  }

  claim result >= in_the_open - 330 * reeds.size

  clumps = reeds.count(clump => passes_through(@from, place, clump))
  max(0, @reach - @from.distance(place) - clumps * reed_muffling)
}

pub fn Call.is_audible(self, place: Point, reeds: [Point]) -> Bool {
  claim if result { @from.distance(place) < @reach }
  claim if reeds.is_empty() { result == (@from.distance(place) < @reach) }

  @loudness(place, reeds) > 0
}

// The furthest place in one direction at which the call can be heard, by a binary search.
pub fn Call.last_heard(self, angle: F64, reeds: [Point]) -> Point {
  var length = 0
  for stride in [512, 256, 128, 64, 32, 16, 8, 4, 2, 1] {
    place = @from.along(angle, F64(length + stride))
    is_in_picture = 0 < place.x < point.width and 0 < place.y < point.height
    if is_in_picture and @is_audible(place, reeds) { length += stride }
  }

  @from.along(angle, F64(length))
}

// Whether two males' calls blur together, for someone who can hear them both.
pub fn Call.clashes_with(self, other: Call) -> Bool {
  @caller != other.caller
    and voice.are_similar(@note, other.note)
    and @start < other.end()
    and other.start < @end()
}

// Each caller's last call, out of calls that are in order of time.
pub fn latest_of_each(calls: [Call]) -> List<Call> {
  Map.of(calls, call => (call.caller, call)).values()
}

// A call as it sounds from one place. It's clear unless it clashes with another that's heard there.
pub data Heard { call: Call, loudness: Int, is_clear: Bool }

pub fn heard_from(place: Point, calls: [Call], reeds: [Point]) -> List<Heard> {
  // Nothing is heard that wasn't called, or more often than it was.
  claim result.map(one => one.call) == calls.filter(call => call.is_audible(place, reeds))

  // A call is clear unless it clashes with another that's heard there.
  claim every one in result {
    one.is_clear == every other in calls {
      not (other.is_audible(place, reeds) and one.call.clashes_with(other))
    }
  }

  audible = calls.filter(call => call.is_audible(place, reeds))
  audible.map(call => Heard {
    call,
    loudness: call.loudness(place, reeds),
    is_clear: not audible.any(other => call.clashes_with(other)),
  })
}

// Adds a beat's new calls to what an animal has heard in the last bar. A call reaches it as it
// begins or not at all, just as one reaches the player.
pub fn remember(edit heard: List<Call>, now: Int, begun: [Call], place: Point, reeds: [Point]) {
  claim heard
    == (old heard).filter(call => call.start > now - voice.beats_per_bar)
      + begun.filter(call => call.is_audible(place, reeds))
  claim every call in heard {
    (old heard).has(call) or (begun.has(call) and call.is_audible(place, reeds))
  }

  heard.retain(call => call.start > now - voice.beats_per_bar)
  heard.append(begun.filter(call => call.is_audible(place, reeds)))
}
