// A keyboard with each of the brood stacked over the note that he's heading for, and each of next
// spring's females marked under her favorite.
import ../picture/shapes { hue_of }
import ../rules/daughters { Profile, Six }
import ../rules/nursery { Nursery }
import ../rules/tadpole { Tadpole }
import ../rules/voice { Millimeters, Note, Voice, highest_note }
import ../state/selection

// Places across are percentages and all else is in pixels, so that nothing shrinks on a phone.
const key_width = 100.0 / F64(highest_note)

fn x_of(note: Note) -> F64 { (F64(note) - 0.5) * key_width }

fn summary(sizes: [Millimeters]) -> Text {
  parts = Voice.all.filter_map(kind => {
    count = sizes.count(size => voice.voice_of(size) == kind)
    if count > 0 { count.with_noun(kind.singer, "{kind.singer}s") } else { none }
  })

  if parts.is_empty() { "silence" } else { parts.join(", ") }
}

pub view Forecast(brood: Nursery, females: Six) {
  live sizes = brood.tadpoles.filter_map(young => brood.forecast(young))
  live notes = brood.tadpoles.map(young => brood.forecast_note(young))
  live late = brood.tadpoles.filter(young => brood.forecast(young) is none)
  live unmatched = females.filter(female => not @notes.has(female.favorite))

  <figure class="strip">
    <figcaption>
      <span class="summary">"Next spring, if they're left alone: {summary(@sizes)}."</span>
      <span class="wide-only">"Males within two keys of each other are rivals"</span>
    </figcaption>
    <svg height="105" role="img" aria-label="The notes that the brood is heading for">
      for note in 1..=highest_note {
        <g style.translate="{x_of(note)}% 80px" style.--hue={hue_of(note)}>
          <rect
            class="key"
            class.wanted={females.any(female => female.favorite == note)}
            x="{-0.46 * key_width}%"
            width="{0.92 * key_width}%"
            height="24"
            rx="4"
          />
          <text y="17">{voice.note_name(note)}</text>
        </g>
      }
      for young in brood.tadpoles key young.id {
        note = @notes[young.id] else continue
        spacing = min(17, 66 / @notes.count(other => other == note))
        <Bead
          young={young}
          note={note}
          height={spacing * @notes[..young.id].count(other => other == note)}
        />
      }
    </svg>
    <ul aria-label="The favorite notes of next spring's females">
      for female in females key female.name {
        <Wish female={female} is_unmatched={@unmatched.has(female)}/>
      }
    </ul>
    <div class="remarks">
      <p class="outlook">
        if @unmatched.is_empty() {
          "Each female has somebody heading for her note."
        } else {
          "△ Nobody is heading for her note: {@unmatched.map(female => female.name).join(", ")}."
        }
      </p>
      if not @late.is_empty() { <Latecomers late={@late} are_lost={brood.is_over()}/> }
    </div>
  </figure>
}

view Bead(young: Tadpole, note: Note, height: Int) {
  <circle
    class="bead"
    class.grown={young.is_frog()}
    class.selected={selection.male_id == young.id}
    r="7"
    style.translate="{x_of(note)}% {70 - height}px"
    style.--hue={hue_of(note)}
  >
    <title>"{young.egg.name}, {voice.note_name(note)}"</title>
  </circle>
}

// Near the top of the keyboard there's no room to the right of her mark, so her name goes to its
// left.
view Wish(female: Profile, is_unmatched: Bool) {
  <li
    class="wish"
    class.unmatched={is_unmatched}
    class.leftward={female.favorite > highest_note - 3}
    style.--key={female.favorite}
  >
    <span class="pointer" role="img" aria-label={voice.note_name(female.favorite)}>
      if is_unmatched { "△" } else { "▲" }
    </span>
    <span class="whose">{female.name}</span>
  </li>
}

view Latecomers(late: [Tadpole], are_lost: Bool) {
  <p class="late">
    <span>
      if are_lost { "Lost to the frost:" } else { "The frost would catch:" }
    </span>
    for young in late key young.id {
      <span class="stray" class.selected={selection.male_id == young.id}>{young.egg.name}</span>
    }
  </p>
}
