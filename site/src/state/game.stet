// The game in progress, and the clock that moves it on.
import random
import ../rules/lineage
import ../rules/night { Night }
import ../rules/scenery { Scenery }
import ../rules/voice { beat_ms }
import ../sound/speaker { Speaker }
import ./listener

pub var night = Night(lineage.founders)
pub var layout = Scenery {}
var rng = random.new(Random.below(1_000_000_000))

// The beats follow the frames, so a hidden tab, in which no frog can be seen, falls silent.
task keep_time {
  var due = await Window.next_frame()
  loop {
    now = await Window.next_frame()
    if now < due { continue }

    // After a long gap, carry on from here rather than rush through the missed beats.
    if now - due > F64(beat_ms) { due = now }
    listener.hear_calls(@night.step(@layout, edit @rng), @layout.reeds, now - due)
    due += F64(beat_ms)
  }
}

pub fn begin() {
  Speaker.wake()
  @night.begin()
}
