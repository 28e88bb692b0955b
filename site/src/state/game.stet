// The game in progress, and the clock that moves it on.
import random
import ../rules/lineage
import ../rules/night { Night }
import ../rules/point { Point }
import ../rules/scenery { ReedNumber, Scenery, StoneNumber }
import ../rules/voice { beat_ms }
import ../sound/speaker { Speaker }
import ./listener

// Something that the player can move.
pub type Piece = reeds(ReedNumber) | stone(StoneNumber)

pub var night = Night(lineage.founders)
pub var layout = Scenery {}
var rng = random.new(Random.below(1_000_000_000))

// The beats follow the frames, so a hidden tab, in which no frog can be seen, falls silent.
task keep_time {
  var due = await Window.next_frame()
  loop {
    now = await Window.next_frame()
    if now < due { continue }

    // After a long gap, carry on from here rather than rush through the missed beats.
    if now - due > F64(beat_ms) { due = now }
    listener.hear_calls(@night.step(@layout, edit @rng), @layout.reeds, now - due)
    due += F64(beat_ms)
  }
}

pub fn begin() {
  Speaker.wake()
  @night.begin()
}

pub fn place_of(piece: Piece) -> Point? {
  match piece {
    :reeds(number) => @layout.reeds[number]
    :stone(number) => @layout.stones[number]
  }
}

pub fn move(piece: Piece, to: Point) {
  match piece {
    :reeds(number) => @layout.move_reeds(number, to)
    :stone(number) => @layout.move_stone(number, to)
  }

  @night.ride_stones(@layout)
}
