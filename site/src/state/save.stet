// What the browser keeps from one visit to the next, and every tab shares.
import storage
import ../rules/checkpoint { Checkpoint }
import ../rules/scenery { Scenery }
import ./other_tab

live slot = storage.slot("pond", Checkpoint {}, on.outside_change: other_tab.follow())

// What's in the browser, however damaged. It's a new pond if that can't be read.
pub live stored = @slot.value
pub live is_unreadable = @slot.is_unreadable

// The start of this season, or of the next once this one is over. The game goes by this copy, so
// that it can be played where nothing can be saved.
pub var latest: Checkpoint = @stored.mended()
pub live book = @latest.book

pub fn keep(start: Checkpoint) {
  @latest = start
  @slot.set(start)
}

// This leaves the rest as it's stored, in case another tab has just saved a new season.
pub fn keep_layout(layout: Scenery) {
  if layout == @latest.layout { return }
  @latest.layout = layout
  @slot.change(it => it.layout = layout)
}

pub fn read_again() { @latest = @stored.mended() }

pub fn mend() { @slot.change(it => it = it.mended()) }
