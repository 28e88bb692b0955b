// Dusk goes on while the sound is starting, so that the opening chord isn't lost.
import ../sound/speaker { Speaker }
import ./listener

const longest_wait = 2s

var started_at = Clock.monotonic()

pub fn start() { @started_at = Clock.monotonic() }

pub fn is_over() -> Bool {
  listener.is_muted or Clock.monotonic() - @started_at >= longest_wait or not Speaker.is_starting()
}
