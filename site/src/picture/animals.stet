// The animals, each drawn at the origin.
import ../rules/call { Call }
import ../rules/frog { Frog }
import ../rules/male { Mood }
import ../rules/tadpole { Tadpole }
import ../rules/voice { beat_ms }

// How much a frog's drawing is enlarged.
pub fn scale_of(frog: Frog) -> F64 { 0.4 + F64(frog.size) / 80.0 }

// A male, sitting and facing us. His throat swells once for each new `song`.
pub view SittingFrog(frog: Frog, mood: Mood = :calling, song: Call? = none) {
  <g class="frog {mood.name}" transform="scale({scale_of(frog)})" style.--skin={frog.traits.hue}>
    <ellipse class="shadow" cy="6" rx="25" ry="6"/>
    for side in [-1, 1] {
      <g class="hind" transform="scale({side} 1)">
        <ellipse transform="translate(17 -4) rotate(24)" rx="7.5" ry="12"/>
        <path d="M 16 6 l 12 -2 M 16 6 l 13 2 M 16 6 l 9 5"/>
      </g>
    }
    <g class="trunk">
      <path class="skin" d="M -17 -20 Q -17 -31 0 -31 Q 17 -31 17 -20 Q 20 7 0 7 Q -20 7 -17 -20"/>
      <ellipse class="belly" cy="-4" rx="10.5" ry="10"/>
      if frog.traits.is_bold { <path class="blaze" d="M -3.5 -31 h 7 L 0 -22 Z"/> }
      for side in [-1, 1] {
        <g transform="scale({side} 1)">
          <path class="arm" d="M 13 -8 Q 12 0 9 7 m -4 3 l 4 -3 l 0 4 m 0 -4 l 4 3"/>
          <Eye is_shut={mood == :resting}/>
        </g>
      }
      <path class="line" d="M -12 -20 Q 0 -14 12 -20"/>
      if song is some(made) {
        <ellipse
          class="throat"
          key={made.start}
          cy="-3"
          rx="19"
          ry="14"
          style.animation-duration="{made.voice.beats * beat_ms + 120}ms"
        />
      }
    </g>
  </g>
}

view Eye(is_shut: Bool) {
  <circle class="skin" cx="10" cy="-30" r="7"/>
  if is_shut {
    <path class="line" d="M 6 -30 q 4 3 8 0"/>
  } else {
    <circle class="iris" cx="10" cy="-30.5" r="4.9"/>
    <ellipse class="pupil" cx="10" cy="-30.5" rx="3.6" ry="2.7"/>
    <circle fill="white" cx="11.5" cy="-32" r="1.1"/>
  }
}

// A female, seen from above. `heading` is in degrees.
pub view SwimmingFemale(heading: Int, is_kicking: Bool) {
  <g class="female" class.kicking={is_kicking} style.rotate="{heading}deg">
    <ellipse class="wash" cx="-4" rx="30" ry="21"/>
    for side in [-1, 1] {
      <g transform="scale(1 {side})">
        <path class="leg" d="M -10 4 L -12 16 L -24 9 L -32 14"/>
        <path class="arm" d="M 6 7 l 2 7 l 6 1"/>
      </g>
    }
    <path class="skin" d="M 20 0 Q 17 10 0 11 Q -15 9 -16 0 Q -15 -9 0 -11 Q 17 -10 20 0"/>
    <path class="freckles" d="M -8 3 h 0 M -4 -5 h 0 M 1 4 h 0 M 4 -2 h 0"/>
    for side in [-1, 1] {
      <circle class="iris" cx="12" cy={7 * side} r="3.8"/>
      <circle class="pupil" cx="12.6" cy={7 * side} r="2.4"/>
    }
  </g>
}

// A tadpole, seen from above. He grows hind legs and then front ones, and his tail shrinks last.
pub view SwimmingTadpole(young: Tadpole) {
  live percent = young.percent_mature()
  live tail = min(34, 12 + (100 - @percent))

  <g
    class="tadpole"
    transform="scale({0.6 + F64(young.size()) / 75.0})"
    style.rotate="{young.swimmer.heading}deg"
    style.--skin={young.egg.traits.hue}
    style.--light="{16 + @percent / 5}%"
  >
    <path
      class="tail"
      d="M -5 -4 Q -16 -8 {-@tail} 0 Q -16 5 -5 4"
      style.animation-delay="{young.id * -70}ms"
    />
    for side in [-1, 1] {
      <g class="buds" transform="scale(1 {side})">
        if @percent >= 45 { <path d="M -6 4 l -1 7 l -7 -1 l -3 3"/> }
        if @percent >= 75 { <path d="M 3 5 l 1 6 l 4 1"/> }
      </g>
    }
    <ellipse class="skin" rx="10.5" ry="7.5"/>
    for side in [-1, 1] {
      <circle class="iris" cx="5" cy={4 * side} r="2.3"/>
      <circle class="pupil" cx="5.5" cy={4 * side} r="1.3"/>
    }
  </g>
}
