// Where the player is listening from. Every sound goes to the speaker through here.
import ../rules/call { Call }
import ../rules/point { Point }
import ../rules/scenery { PadNumber, pads }
import ../rules/tadpole { Tadpole }
import ../sound/mix
import ../sound/speaker { Speaker }
import ../sound/synth { Sound }

pub var pad: PadNumber = 6
pub var is_muted = false
pub live ear = pads[@pad]

pub fn listen_from(number: PadNumber) { @pad = number }

pub fn toggle_sound() {
  @is_muted = not @is_muted
  if @is_muted { Speaker.hush() } else { Speaker.wake() }
}

pub fn hear_calls(calls: [Call], reeds: [Point], late_ms: F64) {
  claim before play_calls(_, passed, screens, _) { passed == calls and screens == reeds }
  claim play_calls.calls.size <= 1
  claim never uses Speaker.play except [play_calls]

  if not @is_muted { play_calls(@ear, calls, reeds, late_ms) }
}

fn play_calls(place: Point, calls: [Call], reeds: [Point], late_ms: F64) {
  // Each call that reaches the place is played once, in its own voice and note, and nothing else
  // is.
  claim Speaker.play.calls.map(played => played.args.mixed.sound)
    == calls
      .filter(made => made.is_audible(place, reeds))
      .map(made => Sound.call(made.voice, made.note, made.is_puffed))

  for heard in call.heard_from(place, calls, reeds) {
    Speaker.play(mix.of_call(heard, place), late_ms)
  }
}

pub fn hear_bites(eaters: [Tadpole], late_ms: F64) {
  claim before Speaker.play(mixed, _) { mixed.sound is :bubble(_) }

  if @is_muted { return }
  for eater in eaters { Speaker.play(mix.of_bite(eater), late_ms) }
}
