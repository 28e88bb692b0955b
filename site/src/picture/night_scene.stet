// The chorus, as it's drawn on the pond.
import ../rules/chorus { Chorus }
import ../rules/male { Male }
import ./animals { SittingFrog }
import ./shapes { hue_of, translate }

const ripple_beats = 10

// A ring spreads from the caller of each recent call.
pub view Ripples(chorus: Chorus) {
  for call in chorus.calls.filter(call => call.start >= chorus.now - ripple_beats)
      key "{call.caller} {call.start}" {
    <g transform={translate(call.from)}>
      <ellipse
        class="ripple"
        rx={call.reach / 4}
        ry={call.reach / 6}
        stroke="hsl({hue_of(call.note)} 90% 72%)"
        stroke-width={1 + 2 * call.voice.beats}
      />
    </g>
  }
}

pub view Singer(male: Male) {
  <g
    class="singer"
    class.hopping={not male.is_seated}
    style.translate="{male.place.x}px {male.place.y}px"
  >
    <g class="body"><SittingFrog frog={male.frog} mood={male.mood} song={male.last_call}/></g>
    <text class="name" y="34">{male.frog.name}</text>
    if male.mood == :resting { <text class="snore" x="22" y="-34">"z z"</text> }
  </g>
}
