// One male in the chorus: when he calls, what it costs him, and how he answers his rivals.
import ./call { Call }
import ./frog { Energy, Frog }
import ./point { Point }
import ./scenery { PadNumber, Perch }
import ./voice { Note, Voice, beats_per_bar }

const recovery_per_beat = 6
const rested_energy = 450

pub type Mood = calling | puffed | resting

type Answer = carry_on | puff_up | shift(cue: Int) | leave

// A roll of the dice, which settles whatever a male might do either way.
pub type Whim = Int where 0 <= it < 10_000

// He calls on the beat of his period that's numbered `cue`. Everyone begins on the same one.
// `heard` has the calls of the last bar that reached him as they began, and `clashes` counts his
// own that he heard a rival sing over. `summons` is a pad that the player has sent him to, and
// that he'll set off for on the next beat.
pub data Male {
  key number: Int,
  frog: Frog,
  place: Point,
  energy: Energy,
  perch: Perch? = none,
  is_seated: Bool = false,
  summons: PadNumber? = none,
  mood: Mood = :calling,
  cue: Int = 0,
  last_call: Call? = none,
  heard: List<Call> = [],
  calls_made: Int = 0,
  clashes: Int = 0,
}

// By puffing up, he sounds a step bigger than he is.
pub fn Male.note(self) -> Note {
  if @mood == :puffed { @frog.note() - 1 } else { @frog.note() }
}

// The perch that he's keeping or making for, once any summons is counted.
pub fn Male.destination(self) -> Perch? {
  if @summons is some(pad) { Perch.pad(pad) } else { @perch }
}

// He gives up a perch only as a call of his ends, so one who hasn't called has yet to have any.
pub fn Male.has_left_perch(self) -> Bool { @perch is none and @last_call is not none }

pub fn Male.call_at(self, start: Int) -> Call {
  claim result.caller == @number and result.from == @place
  claim result.start == start and result.voice == voice.voice_of(@frog.size)
  claim result.is_puffed == (@mood == :puffed)
  claim result.note == voice.natural_note(@frog.size) - (if result.is_puffed { 1 } else { 0 })

  is_puffed = @mood == :puffed
  reach = call.reach_of(@frog, @perch is some(:stone(_)), is_puffed)
  Call {
    caller: @number,
    from: @place,
    start,
    voice: @frog.voice(),
    note: @note(),
    reach,
    is_puffed,
  }
}

// Calls, if this is his beat and he has the energy. If he hasn't, he deflates and rests.
pub fn Male.sing(edit self, now: Int) -> Call? {
  claim @number == old @number and @frog == old @frog and @place == old @place and @cue == old @cue
  claim if result is not none { now % @frog.voice().period == @cue }
  claim if result is some(made) { made == @call_at(now) and @last_call == made and @is_seated }
  claim if result is some(made) {
    @energy == old @energy - made.cost()
  } else {
    @energy >= old @energy
  }

  if @mood == :resting {
    @energy = min(frog.full_energy, @energy + recovery_per_beat)
    if @energy >= rested_energy { @mood = :calling }
    return none
  }

  if not @is_seated or now % @frog.voice().period != @cue { return none }
  made = @call_at(now)
  if made.cost() > @energy {
    @mood = :resting
    return none
  }

  @energy -= made.cost()
  @calls_made += 1
  @last_call = made
  made
}

// Whether this is the call of another male of about his pitch, and it reaches him.
pub fn Male.hears_rival(self, other: Call, reeds: [Point]) -> Bool {
  claim if result { other.caller != @number and other.is_audible(@place, reeds) }
  claim if result { (other.note - @note()).abs() <= 2 }

  other.caller != @number
    and voice.are_similar(@note(), other.note)
    and other.is_audible(@place, reeds)
}

// As his call ends, he decides what to do about any rival who sang over it. `calls` are those that
// he heard begin, and he leaves out any that have been screened from him since.
pub fn Male.listen(edit self, now: Int, calls: [Call], reeds: [Point], whim: Whim) {
  claim @number == old @number
    and @frog == old @frog
    and @place == old @place
    and @energy == old @energy
  claim self == old self or any other in calls { (old self).hears_rival(other, reeds) }

  own = @last_call else return
  if own.end() != now { return }
  rivals = calls.filter(other => @hears_rival(other, reeds))
  if not rivals.any(other => own.clashes_with(other)) { return }

  @clashes += 1
  match @answer(now, rivals, whim) {
    :carry_on => {}
    :puff_up => @mood = :puffed
    :shift(cue) => @cue = cue
    :leave => (@perch, @is_seated) = (none, false)
  }
}

// This is only for the proof below, to which it's none if `listen` panics.
fn after_listening(male: Male, now: Int, calls: [Call], reeds: [Point], whim: Whim) -> Male? {
  var listener = copy male
  listener.listen(now, calls, reeds, whim)
  listener
}

// He does just what he'd have done if the calls that don't reach him had never been made.
pub proof fn unheard_calls_change_nothing(
  male: Male,
  now: Int,
  calls: [Call],
  reeds: [Point],
  whim: Whim,
) {
  spec heard = calls.filter(other => male.hears_rival(other, reeds))
  spec with_all = after_listening(male, now, calls, reeds, whim)
  spec with_heard = after_listening(male, now, heard, reeds, whim)
  claim with_all is none or with_heard is none or with_all == with_heard

  proof filter_all(heard, other => male.hears_rival(other, reeds))
}

// He often does nothing, or else two rivals would keep dodging into the same gap together.
fn Male.answer(self, now: Int, rivals: [Call], whim: Whim) -> Answer {
  (percent, pick) = (whim % 100, whim / 100)
  if @mood == :puffed or percent >= 55 { return :carry_on }
  if @frog.traits.is_bold and @energy > rested_energy { return :puff_up }

  // Only a rival's latest call says which beat he's on, and one who's fallen silent has none.
  latest = call.latest_of_each(rivals.filter(other => other.start >= now - beats_per_bar))
  noise = List.filled_by(@frog.voice().period, cue => @noise_at(cue, latest))

  // With no clear gap anywhere in the bar, he may give up this spot and look for another. One who
  // was summoned while he sang has no spot to judge until he lands.
  if @is_seated and not noise.has(0) and percent < 12 { return :leave }
  :shift(quietest(noise, pick))
}

// For how many beats of a bar he'd be sung over if he took this cue, and his rivals kept theirs.
fn Male.noise_at(self, cue: Int, rivals: [Call]) -> Int {
  var noise = 0
  for beat in 0..beats_per_bar {
    if is_sounding(@frog.voice(), cue, beat) {
      noise += rivals.count(other => is_sounding(other.voice, other.start, beat))
    }
  }

  noise
}

fn is_sounding(rhythm: Voice, cue: Int, beat: Int) -> Bool {
  (beat - cue).floor_mod(rhythm.period) < rhythm.beats
}

// The position of the least noise. `pick` chooses among equals.
fn quietest(noise: [Int], pick: Int) -> Int {
  least = noise.min()
  gaps = List.filled_by(noise.size, cue => cue).filter(cue => noise[cue] == least)
  gaps[pick % gaps.size]
}
