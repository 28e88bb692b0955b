// The cells that the tables of animals share.
import ../picture/shapes { hue_of }
import ../rules/voice { Note }
import ../state/selection

pub view NameCell(name: Str, is_followed: Bool, on.follow) {
  <button
    class="plain"
    aria-pressed={is_followed}
    on.click={if is_followed { selection.clear() } else { on.follow() }}
  >
    {name}
  </button>
}

pub view NoteCell(note: Note) {
  <span class="note" style.--hue={hue_of(note)}>{voice.note_name(note)}</span>
}

pub view Gauge(percent: Int) {
  <span class="gauge" style.--filled="{percent}%">"{percent}%"</span>
}
