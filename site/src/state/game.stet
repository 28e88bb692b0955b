// How play goes from one season to the next: beginning, pausing, finishing and starting over.
import widgets/toasts
import ../rules/checkpoint { Checkpoint }
import ../rules/daughters { Six }
import ../sound/speaker { Speaker }
import ./damage
import ./layout
import ./save
import ./season
import ./selection
import ./sound_wait

pub type Progress = ready | running | paused | over

pub var progress = Progress.ready

// Next spring's females, once they're settled. With no males, that's a beat after dawn breaks.
pub live coming: Six? = if season.current is :summer(_) or @progress == :over {
  save.latest.females
} else {
  none
}

// Does whatever comes next: begins, pauses, resumes or moves on.
pub fn go_on() {
  Speaker.wake()
  match @progress {
    :ready | :paused => {
      if @progress == :ready {
        sound_wait.start()
        damage.dismiss()
      }

      @progress = :running
      _ = begin_night_if_ready()
    }
    :running => pause()
    :over => open_season()
  }
}

// This is true if dusk has just ended. With no males, there's no sound to wait for.
pub fn begin_night_if_ready() -> Bool {
  if @progress != :running { return false }
  :spring(dusk) = season.current else return false
  if dusk.hour != :dusk { return false }
  if not dusk.chorus.males.is_empty() and not sound_wait.is_over() { return false }

  season.begin_night()
  true
}

// The males take their places before the night is begun, but a summer waits for the player.
pub fn pass_beat(late_ms: F64) {
  if season.current is :summer(_) and @progress == :ready { return }

  season.pass_beat(layout.current, late_ms)
  if @progress == :running and season.is_over() { finish_season() }
}

// A dialog may be about to hide the frogs, so this also cuts short the calls that have begun.
pub fn pause() {
  if @progress == :running { @progress = :paused }
  Speaker.hush()
}

pub fn skip() {
  season.play_out(layout.current)
  finish_season()
}

fn finish_season() {
  var next = Checkpoint { ..save.latest, layout: layout.current }
  season.hand_on(edit next)
  if season.current is :spring(_) {
    for feat, achieved_in in next.book.feats {
      if achieved_in == season.year {
        toasts.show("New in your notebook: {feat.title}", kind: :success)
      }
    }
  }

  save.keep(next)
  @progress = :over

  // A selected male's portrait would take the verdict's place.
  selection.clear()
}

fn open_season() {
  season.open(save.latest)
  @progress = :ready
  selection.clear()

  // No call may outlast the sight of its frog.
  Speaker.hush()
}

pub fn restore_layout() { layout.restore() }

// Gives up the game in progress for the one that was last saved.
pub fn restore() {
  restore_layout()
  damage.dismiss()
  open_season()
}

pub fn start_over() {
  save.keep(Checkpoint {})
  restore()
}
