// Following what another tab saves. The save calls this, so it only reaches `season` and `layout`
// through `game`. Importing them here would start them before the save had been read.
import ../rules/checkpoint { Checkpoint }
import ./damage
import ./game
import ./save

// This tab's season goes on if the other one has only moved reeds or stones.
pub fn follow() {
  ours = save.latest
  save.read_again()
  theirs = save.latest
  if theirs == Checkpoint { ..ours, layout: theirs.layout } {
    game.restore_layout()
  } else {
    game.restore()
  }

  damage.report_any()
}
