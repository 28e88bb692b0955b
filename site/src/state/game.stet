// The game in progress, and the clock that moves it on.
import random
import ../rules/lineage
import ../rules/night { Night }
import ../rules/point { Point }
import ../rules/scenery { ReedNumber, Scenery, StoneNumber }
import ../rules/voice { beat_ms }
import ../sound/speaker { Speaker }
import ./listener

// Something that the player can move.
pub type Piece = reeds(ReedNumber) | stone(StoneNumber)

pub type Progress = ready | running | paused | over

pub var night = Night(lineage.founders)
pub var layout = Scenery {}
var rng = random.new(Random.below(1_000_000_000))
var is_paused = false

pub live progress: Progress = match @night.hour {
  :dusk => :ready
  :dark => if @is_paused { :paused } else { :running }
  :dawn => :over
}

// The beats follow the frames, so a hidden tab, in which no frog can be seen, falls silent.
task keep_time {
  run while not @is_paused

  var due = await Window.next_frame()
  loop {
    now = await Window.next_frame()
    if now < due { continue }

    // After a long gap, carry on from here rather than rush through the missed beats.
    if now - due > F64(beat_ms) { due = now }
    listener.hear_calls(@night.step(@layout, edit @rng), @layout.reeds, now - due)
    due += F64(beat_ms)
  }
}

// Does whatever comes next: begins, pauses, resumes or moves on.
pub fn go_on() {
  Speaker.wake()
  match @progress {
    :ready => @night.begin()
    :running => @is_paused = true
    :paused => @is_paused = false
    :over => @night = Night(lineage.founders)
  }
}

// Plays out the rest of the season at once, in silence.
pub fn skip() {
  @is_paused = false
  while @night.hour == :dark { _ = @night.step(@layout, edit @rng) }
}

pub fn place_of(piece: Piece) -> Point? {
  match piece {
    :reeds(number) => @layout.reeds[number]
    :stone(number) => @layout.stones[number]
  }
}

pub fn move(piece: Piece, to: Point) {
  match piece {
    :reeds(number) => @layout.move_reeds(number, to)
    :stone(number) => @layout.move_stone(number, to)
  }

  @night.ride_stones(@layout)
}
