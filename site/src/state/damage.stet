// Noticing a damaged save, mending it and telling the player.
import widgets/toasts
import ./save

table Damage      | notice: Str {
  unreadable      | "Your saved pond couldn't be read, so this is a new pond."
  misplaced_stone | "Your saved pond had a stone out of place, so all three stones were put back."
}

live found: Damage? = if save.is_unreadable {
  :unreadable
} else if not save.stored.layout.are_stones_in_place() {
  :misplaced_stone
} else {
  none
}

// The player is told of this until they dismiss it or begin, even once it's been saved over.
var reported: Damage? = @found

pub fn report_any() {
  if @found is not none { @reported = @found }
}

pub fn dismiss() { @reported = none }

task show_notice {
  restart on @reported

  damage = @reported else return

  // Only a toast with a button goes when its task does.
  _ = await toasts.show_with_button(damage.notice, "OK", kind: :warning, duration: 0s)
  dismiss()
}

task mend_save {
  run while @found == :misplaced_stone

  save.mend()
}
