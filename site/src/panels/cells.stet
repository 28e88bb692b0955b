// The cells that the tables of frogs and of tadpoles share.
import ../picture/shapes { hue_of }
import ../rules/voice { Note }
import ../state/selection

pub view NameCell(id: Int, name: Str) {
  <button
    class="plain"
    aria-pressed={selection.id == id}
    on.click={if selection.id == id { selection.clear() } else { selection.select(id) }}
  >
    {name}
  </button>
}

pub view NoteCell(note: Note) {
  <span class="note" style.--hue={hue_of(note)}>{voice.note_name(note)}</span>
}

pub view Gauge(percent: Int) {
  <span class="gauge" style.--filled="{percent}%">"{percent}%"</span>
}
