// The last few bars as they sound from the player's lily pad, with time across and pitch upward.
import ../picture/shapes { hue_of }
import ../rules/call { Heard }
import ../rules/chorus { Chorus, remembered_beats }
import ../rules/voice { Note }
import ../sound/mix
import ../state/game
import ../state/listener
import ../state/selection

const beat_width = 14
const present_x = remembered_beats * beat_width

fn y_of(note: Note) -> Int { 116 - note * 6 }

fn summary(heard: [Heard], chorus: Chorus) -> Text {
  if chorus.now == 0 {
    return "Each call that reaches your lily pad will show here."
  }

  if heard.is_empty() { return "No call reaches your lily pad." }

  callers = Set.of(heard.map(one => one.call.caller)).size
  percent_clear = 100 * heard.count(one => one.is_clear) / heard.size
  "You hear {callers} of {chorus.males.size.with_noun("male", "males")}, and {percent_clear}% of the calls are clear."
}

pub view Score(chorus: Chorus) {
  live heard = call.heard_from(listener.ear, chorus.calls, game.layout.reeds)

  <figure class="strip">
    <figcaption>
      <span class="summary">{summary(@heard, chorus)}</span>
      <span class="legend">"clashing"</span>
    </figcaption>
    <svg viewBox="0 0 940 124" role="img" aria-label="The calls that you hear, by time and pitch">
      for note in 1..=voice.highest_note by 5 {
        <path class="staff" d="M 0 {y_of(note)} H {present_x}"/>
        <text x={present_x + 12} y={y_of(note) + 4}>{voice.note_name(note)}</text>
      }
      <svg width={present_x}>
        <g class="roll" style.translate="{present_x - chorus.now * beat_width}px">
          for one in @heard key "{one.call.caller} {one.call.start}" {
            <Mark heard={one} is_selected={selection.id == chorus.males[one.call.caller].frog.id}/>
          }
        </g>
      </svg>
      <path class="present" d="M {present_x} 2 V 122"/>
    </svg>
  </figure>
}

view Mark(heard: Heard, is_selected: Bool) {
  <rect
    class="mark"
    class.clashing={not heard.is_clear}
    class.followed={is_selected}
    x={heard.call.start * beat_width}
    y={y_of(heard.call.note) - 3}
    width={heard.call.voice.beats * beat_width - 2}
    height="6"
    rx="3"
    opacity={0.4 + 0.6 * mix.volume_of(heard)}
    style.--hue={hue_of(heard.call.note)}
  />
}
