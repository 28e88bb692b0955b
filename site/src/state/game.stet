// The game in progress, and the clock that moves it on.
import random
import widgets/toasts
import ../rules/checkpoint { Checkpoint }
import ../rules/daughters { Six }
import ../rules/lineage
import ../rules/night { Night }
import ../rules/nursery { Nursery, Refusal }
import ../rules/point { Point }
import ../rules/scenery { ReedNumber, Scenery, StoneNumber }
import ../rules/voice { beat_ms }
import ../sound/speaker { Speaker }
import ./damage
import ./listener
import ./save
import ./selection

// A year is a spring night, and then the summer in which its spawn grows up.
pub type Season = spring(Night) | summer(Nursery)
pub type Progress = ready | running | paused | over

fn season_from(start: Checkpoint) -> Season {
  claim if result is :spring(evening) { evening.expected == start.females }

  match start.opening {
    :spring(frogs) => :spring(Night(frogs, start.females))
    :summer(eggs) => :summer(Nursery(eggs))
  }
}

fn Season.is_over(self) -> Bool {
  match self {
    :spring(evening) => evening.hour == :dawn
    :summer(brood) => brood.is_over()
  }
}

// Something that the player can move.
pub type Piece = reeds(ReedNumber) | stone(StoneNumber) | tadpole(id: Int)

pub var year: Int = save.latest.year
pub var season = season_from(save.latest)
pub var progress = Progress.ready
pub var layout: Scenery = save.latest.layout

// Next spring's females, once they're settled. With no males, that's a beat after dawn breaks.
pub live coming: Six? = if @season is :summer(_) or @progress == :over {
  save.latest.females
} else {
  none
}

var rng = random.new(Random.below(1_000_000_000))

const longest_wait_for_sound = 2s

// When the player asked for this season to begin.
var asked_at = Clock.monotonic()

// The beats follow the frames, so a hidden tab, in which no frog can be seen, falls silent.
task keep_time {
  run while @progress != :paused

  var due = await Window.next_frame()
  loop {
    now = await Window.next_frame()
    if begin_night_if_ready() { due = now }
    if now < due { continue }

    // After a long gap, carry on from here rather than rush through the missed beats.
    if now - due > F64(beat_ms) { due = now }
    pass_beat(now - due)
    due += F64(beat_ms)
  }
}

// Dusk goes on while the sound is starting, so that the opening chord isn't lost. This is true if
// it has just ended.
fn begin_night_if_ready() -> Bool {
  if @progress != :running { return false }
  :spring(dusk) = @season else return false
  if dusk.hour != :dusk { return false }

  is_worth_waiting = not dusk.chorus.males.is_empty()
    and not listener.is_muted
    and Clock.monotonic() - @asked_at < longest_wait_for_sound
  if is_worth_waiting and Speaker.is_starting() { return false }

  if edit @season is :spring(evening) { evening.begin() }
  true
}

fn pass_beat(late_ms: F64) {
  // The listener gets just the calls that began on this beat, and gets them once.
  claim before listener.hear_calls(calls, _, _) {
    last Night.step returned begun and begun == calls
  }

  claim after Night.step(_, _, _) returned _ { listener.hear_calls called }
  claim listener.hear_calls.calls.size <= 1 and Night.step.calls.size <= 1

  match edit @season {
    :spring(evening) =>
      listener.hear_calls(evening.step(@layout, edit @rng), @layout.reeds, late_ms)
    :summer(brood) => if @progress != :ready { listener.hear_bites(brood.step(edit @rng), late_ms) }
  }

  if @progress == :running and @season.is_over() { finish_season() }
}

// Does whatever comes next: begins, pauses, resumes or moves on.
pub fn go_on() {
  Speaker.wake()
  match @progress {
    :ready | :paused => {
      if @progress == :ready {
        @asked_at = Clock.monotonic()
        damage.dismiss()
      }

      @progress = :running
      _ = begin_night_if_ready()
    }
    :running => pause()
    :over => open_season()
  }
}

// A dialog may be about to hide the frogs, so this also cuts short the calls that have begun.
pub fn pause() {
  if @progress == :running { @progress = :paused }
  Speaker.hush()
}

fn finish_season() {
  var next = copy save.latest
  match @season {
    :spring(evening) => {
      next.opening = :summer(lineage.spawn(evening.fathers(), edit @rng))
      next.females = evening.next_females(edit @rng)
      next.book.record(@year, evening)
      for feat, achieved_in in next.book.feats {
        if achieved_in == @year {
          toasts.show("New in your notebook: {feat.title}", kind: :success)
        }
      }
    }
    :summer(brood) => {
      next.opening = :spring(brood.frogs())
      next.year += 1
    }
  }

  next.layout = @layout
  save.keep(next)
  @progress = :over

  // A selected male's portrait would take the verdict's place.
  selection.clear()
}

fn open_season() {
  @year = save.latest.year
  @season = season_from(save.latest)
  @progress = :ready
  selection.clear()

  // No call may outlast the sight of its frog.
  Speaker.hush()
}

// Gives up the game in progress for the one that was last saved.
pub fn restore() {
  @layout = save.latest.layout
  damage.dismiss()
  open_season()
}

pub fn start_over() {
  save.keep(Checkpoint {})
  restore()
}

pub fn arrange(layout: Scenery) {
  @layout = layout
  ride_stones()
}

// Plays out the rest of the season at once, in silence.
pub fn skip() {
  match edit @season {
    :spring(evening) => {
      evening.begin()
      while evening.hour == :dark { _ = evening.step(@layout, edit @rng) }
    }
    :summer(brood) => while not brood.is_over() { _ = brood.step(edit @rng) }
  }

  finish_season()
}

// Summons a male to the pad that the player is listening from at this moment.
pub fn summon(number: Int) {
  if edit @season is :spring(evening) { evening.summon(number, listener.pad) }
}

table excuse(refusal: Refusal) -> Str {
  :empty_pouch => "Your pouch is empty. It refills as the days pass."
  :dry_land    => "That's dry land. Drop food on the water."
  :stream      => "The stream would carry it off. Drop food in the pond."
  :frozen      => "The summer is over."
}

pub fn feed(place: Point) {
  if edit @season is :summer(brood) {
    brood.feed(place) catch refusal { toasts.show(excuse(refusal), duration: 2500ms) }
  }
}

pub fn place_of(piece: Piece) -> Point? {
  match piece {
    :reeds(number) => @layout.reeds[number]
    :stone(number) => @layout.stones[number]
    :tadpole(id) => if @season is :summer(brood) { brood.tadpoles[id].swimmer.place } else { none }
  }
}

pub fn move(piece: Piece, to: Point) {
  match piece {
    :reeds(number) => @layout.move_reeds(number, to)
    :stone(number) => @layout.move_stone(number, to)
    :tadpole(id) => if edit @season is :summer(brood) { brood.carry(id, to) }
  }

  ride_stones()
}

fn ride_stones() {
  if edit @season is :spring(evening) { evening.ride_stones(@layout) }
}
