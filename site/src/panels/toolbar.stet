// The buttons at the top of the page. A dialog hides the frogs, so opening one pauses the game.
import icons { Icon }
import widgets/dialog
import ../rules/notebook { Feat }
import ../state/game
import ../state/listener
import ../state/save
import ./notebook_dialog { NotebookDialog }

action ask_to_start_over() {
  skip if running

  game.pause()
  detail = "Your frogs and your notebook will be lost."
  if await dialog.confirm(
    "Start a new pond?",
    detail: detail,
    accept: "Start over",
    is_destructive: true,
  ) {
    game.start_over()
  }
}

pub view Toolbar() {
  var is_reading = false

  fn open_notebook() {
    game.pause()
    @is_reading = true
  }

  <button class="ghost small" on.click={open_notebook()}>
    <Icon name={icons.notebook_pen}/>
    "Notebook {save.book.feats.size}/{Feat.all.size}"
  </button>
  if @is_reading {
    <NotebookDialog book={save.book} on.close={@is_reading = false}/>
  }
  <button class="ghost small" on.click={listener.toggle_sound()}>
    <Icon name={if listener.is_muted { icons.volume_x } else { icons.volume_2 }}/>
    if listener.is_muted { "Unmute" } else { "Mute" }
  </button>
  <button class="ghost small" on.click={ask_to_start_over()}>
    <Icon name={icons.rotate_ccw}/>"New pond"
  </button>
}
