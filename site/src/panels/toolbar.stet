// The buttons at the top of the page.
import icons { Icon }
import widgets/dialog
import ../state/game
import ../state/listener

action ask_to_start_over() {
  skip if running

  detail = "Your frogs will be lost."
  if await dialog.confirm(
    "Start a new pond?",
    detail: detail,
    accept: "Start over",
    is_destructive: true,
  ) {
    game.start_over()
  }
}

pub view Toolbar() {
  <button class="ghost small" on.click={listener.toggle_sound()}>
    <Icon name={if listener.is_muted { icons.volume_x } else { icons.volume_2 }}/>
    if listener.is_muted { "Unmute" } else { "Mute" }
  </button>
  <button class="ghost small" on.click={ask_to_start_over()}>
    <Icon name={icons.rotate_ccw}/>"New pond"
  </button>
}
