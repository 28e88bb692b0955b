// Where the player is listening from. Every sound goes to the speaker through here.
import ../rules/call { Call }
import ../rules/point { Point }
import ../rules/scenery { PadNumber, pads }
import ../rules/tadpole { Tadpole }
import ../sound/mix
import ../sound/speaker { Speaker }

pub var pad: PadNumber = 6
pub var is_muted = false
pub live ear = pads[@pad]

pub fn listen_from(number: PadNumber) { @pad = number }

pub fn toggle_sound() {
  @is_muted = not @is_muted
  if @is_muted { Speaker.hush() } else { Speaker.wake() }
}

pub fn hear_calls(calls: [Call], reeds: [Point], late_ms: F64) {
  if @is_muted { return }
  for heard in call.heard_from(@ear, calls, reeds) {
    Speaker.play(mix.of_call(heard, @ear), late_ms)
  }
}

pub fn hear_bites(eaters: [Tadpole], late_ms: F64) {
  if @is_muted { return }
  for eater in eaters { Speaker.play(mix.of_bite(eater), late_ms) }
}
