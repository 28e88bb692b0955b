// The clock that moves the game on.
import ../rules/voice { beat_ms }
import ./game

// The beats follow the frames, so a hidden tab, in which no frog can be seen, falls silent.
task keep_time {
  run while game.progress != :paused

  var due = await Window.next_frame()
  loop {
    now = await Window.next_frame()
    if game.begin_night_if_ready() { due = now }
    if now < due { continue }

    // After a long gap, carry on from here rather than rush through the missed beats.
    if now - due > F64(beat_ms) { due = now }
    game.pass_beat(now - due)
    due += F64(beat_ms)
  }
}
