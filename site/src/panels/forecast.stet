// A keyboard with each of the brood stacked over the note that his size would give him today.
import ../picture/shapes { hue_of }
import ../rules/nursery { Nursery }
import ../rules/tadpole { Tadpole }
import ../rules/voice { Note, Voice, highest_note }
import ../state/selection

const key_width = 52

fn x_of(note: Note) -> Int { note * key_width - 24 }

fn summary(singers: [Tadpole]) -> Text {
  parts = Voice.all.filter_map(kind => {
    count = singers.count(young => voice.voice_of(young.size()) == kind)
    if count > 0 { count.with_noun(kind.singer, "{kind.singer}s") } else { none }
  })

  if parts.is_empty() { "silence" } else { parts.join(", ") }
}

pub view Forecast(brood: Nursery) {
  live singers = brood.tadpoles.filter(young => young.is_frog() or not brood.is_over())

  <figure class="strip">
    <figcaption>
      <span class="summary">"Next spring, at today's sizes: {summary(@singers)}."</span>
      <span class="wide-only">"Males within two keys of each other are rivals"</span>
    </figcaption>
    <svg viewBox="0 0 940 124" role="img" aria-label="The notes that the brood would sing">
      for note in 1..=highest_note {
        <g transform="translate({x_of(note)} 98)" style.--hue={hue_of(note)}>
          <rect class="key" x="-24" width="48" height="24" rx="5"/>
          <text y="17">{voice.note_name(note)}</text>
        </g>
      }
      for young in @singers key young.id {
        unison = @singers.filter(other => other.note() == young.note())
        height = unison.count(other => other.id < young.id) * min(19, 84 / unison.size)
        <circle
          class="bead"
          class.grown={young.is_frog()}
          class.followed={selection.id == young.id}
          r="8"
          style.translate="{x_of(young.note())}px {87 - height}px"
          style.--hue={hue_of(young.note())}
        >
          <title>{young.egg.name}</title>
        </circle>
      }
    </svg>
  </figure>
}
