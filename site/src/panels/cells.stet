// The cells that the tables of animals share.
import ../picture/shapes { hue_of }
import ../rules/voice { Note }
import ../state/selection

pub view NameCell(name: Str, is_selected: Bool, on.select) {
  <button
    class="plain"
    aria-pressed={is_selected}
    on.click={if is_selected { selection.clear() } else { on.select() }}
  >
    {name}
  </button>
}

pub view NoteCell(note: Note) {
  <span class="note" style.--hue={hue_of(note)}>{voice.note_name(note)}</span>
}

pub view Gauge(percent: Int) {
  <span class="gauge" style.--filled="{percent}%">"{percent}%"</span>
}
