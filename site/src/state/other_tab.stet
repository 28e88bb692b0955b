// Following what another tab saves.
import ../rules/checkpoint { Checkpoint }
import ./damage
import ./game
import ./save

// This tab's season goes on if the other one has only moved reeds or stones.
pub fn follow() {
  ours = save.latest
  save.read_again()
  theirs = save.latest
  if theirs == Checkpoint { ..ours, layout: theirs.layout } {
    game.arrange(theirs.layout)
  } else {
    game.restore()
  }

  damage.report_any()
}
