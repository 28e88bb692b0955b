// The last few bars as they sound from the player's lily pad, with time across and pitch upward.
import ../picture/shapes { hue_of }
import ../rules/call { Heard }
import ../rules/chorus { Chorus, scored_beats }
import ../rules/voice { Note }
import ../sound/mix
import ../state/layout
import ../state/listener
import ../state/selection

const beat_width = 14
const present_x = scored_beats * beat_width

// Heights are in pixels, so that only time is squeezed on a phone.
const height = 124
const margin = 8
const label_height = 16

// The lowest and highest notes that tonight's males can sing.
data Compass { low: Int, high: Int }

fn compass_of(chorus: Chorus) -> Compass {
  frogs = chorus.males.map(male => male.frog)
  Compass {
    // Only a bold male puffs himself up.
    low: frogs.map(one => one.note() - (if one.traits.is_bold { 1 } else { 0 })).min() else 1,
    high: frogs.map(one => one.note()).max() else voice.highest_note,
  }
}

fn Compass.y_of(self, note: Note) -> Int {
  if @low == @high { return height / 2 }
  margin + (height - 2 * margin) * (@high - note) / (@high - @low)
}

// As many of its notes as there's room to label, at even steps.
fn Compass.labeled(self) -> List<Note> {
  step = max(1, (label_height * (@high - @low)).ceil_div(height - 2 * margin))
  List.filled_by((@high - @low) / step + 1, i => @low + i * step)
}

fn summary(heard: [Heard], chorus: Chorus) -> Text {
  if chorus.now == 0 {
    return "Each call that reaches your lily pad will show here."
  }

  if heard.is_empty() { return "No call reaches your lily pad." }

  callers = Set.of(heard.map(one => one.call.caller)).size
  percent_clear = 100 * heard.count(one => one.is_clear) / heard.size
  "You hear {callers} of {chorus.males.size.with_noun("male", "males")}, and {percent_clear}% of the calls are clear."
}

pub view Score(chorus: Chorus) {
  live heard = chorus.marks(listener.ear, layout.current.reeds)
  live compass = compass_of(chorus)

  <figure class="strip">
    <figcaption>
      <span class="summary">{summary(@heard, chorus)}</span>
      <span class="legend">"clashing"</span>
    </figcaption>
    <svg
      class="score"
      height={height}
      role="img"
      aria-label="The calls that you hear, by time and pitch"
    >
      for note in @compass.labeled() {
        y = @compass.y_of(note)
        <line class="staff" x2="100%" y1={y} y2={y}/>
        <text x="100%" dx="7" y={y + 4}>{voice.note_name(note)}</text>
      }
      <svg viewBox="0 0 {present_x} {height}" preserveAspectRatio="none">
        <g class="roll" style.translate="{present_x - chorus.now * beat_width}px">
          for one in @heard key "{one.call.caller} {one.call.start}" {
            <Mark
              heard={one}
              y={@compass.y_of(one.call.note)}
              is_selected={selection.male_id == chorus.males[one.call.caller].frog.id}
            />
          }
        </g>
      </svg>
      <line class="present" x1="100%" x2="100%" y2={height}/>
    </svg>
  </figure>
}

view Mark(heard: Heard, y: Int, is_selected: Bool) {
  <rect
    class="mark"
    class.clashing={not heard.is_clear}
    class.selected={is_selected}
    x={heard.call.start * beat_width}
    y={y - 3}
    width={heard.call.voice.beats * beat_width - 2}
    height="6"
    rx="3"
    opacity={0.4 + 0.6 * mix.volume_of(heard)}
    style.--hue={hue_of(heard.call.note)}
  />
}
