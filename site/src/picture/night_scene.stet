// The chorus and its audience, as they're drawn on the pond.
import math { tau }
import ../rules/chorus { Chorus }
import ../rules/female { Female }
import ../rules/male { Male }
import ../rules/night { Night }
import ../rules/point { Point }
import ../state/layout
import ../state/press
import ../state/selection
import ./animals { SittingFrog, SwimmingFemale }
import ./shapes { hue_of, outline, translate }

const ripple_beats = 10

// What lies flat on the water, under the pads, stones and reeds.
pub view NightWater(night: Night) {
  <g class="scenery-only">
    for male in night.chorus.males {
      if selection.male_id == male.frog.id { <Earshot male={male} chorus={night.chorus}/> }
    }
    <Ripples chorus={night.chorus}/>
    for female in night.females {
      if female.interest is :approaching(male, _) {
        <path class="wake" d={line(female.swimmer.place, night.chorus.males[male].place)}/>
      }
    }
  </g>
}

// Where the females can be pressed. This lies under the stones, the reeds and the males, so that
// she never takes a press from one of those, though she's drawn over some.
pub view FemaleButtons(night: Night) {
  for female in night.females {
    <circle
      class="her-button"
      r="32"
      style.translate="{female.swimmer.place.x}px {female.swimmer.place.y}px"
      role="button"
      tabindex="0"
      aria-label="Female {female.profile.name}"
      aria-pressed={selection.female_number == female.number}
      on.pointerdown={press.on_female(female.number)}
      on.keydown.enter={selection.select_female(female.number)}
      on.keydown.space.prevent={selection.select_female(female.number)}
    />
  }
}

// The males are drawn last, and the smallest last of all, so that nothing bigger hides a caller.
pub view NightLife(night: Night) {
  <g class="scenery-only">
    for female in night.females { <Visitor female={female}/> }
  </g>
  for male in night.chorus.males.sorted_by(one => -one.frog.size) { <Singer male={male}/> }
  if night.hour == :dawn and night.winner() is some(male) {
    <path
      class="crown scenery-only"
      transform="{translate(male.place)} scale({animals.scale_of(male.frog)})"
      d="M -8 -41 l -3 -12 l 7 5 l 4 -8 l 4 8 l 7 -5 l -3 12 Z"
    />
  }
}

fn line(from: Point, to: Point) -> Text { "M {from.x} {from.y} L {to.x} {to.y}" }

// How far a male's voice carries, with a line to each rival that he hears.
view Earshot(male: Male, chorus: Chorus) {
  live song = male.call_at(0)
  live edge = outline(
    List.filled_by(180, ray => @song.last_heard(tau * F64(ray) / 180.0, layout.current.reeds))
  )

  <path class="earshot" d={@edge} style.--hue={hue_of(male.note())}/>
  for rival in chorus.rivals_of(male, layout.current.reeds) {
    <path class="rivalry" d={line(male.place, rival.place)}/>
  }
}

// A ring spreads from the caller of each recent call.
view Ripples(chorus: Chorus) {
  live recent = chorus.calls.filter(made => made.start >= chorus.now - ripple_beats)

  for made in @recent key "{made.caller} {made.start}" {
    <g transform={translate(made.from)}>
      <ellipse
        class="ripple"
        rx={made.reach / 4}
        ry={made.reach / 6}
        stroke-width={3 + 2 * made.voice.beats}
        style.--hue={hue_of(made.note)}
      />
    </g>
  }
}

view Visitor(female: Female) {
  live place = female.swimmer.place

  <g class="visitor" style.translate="{@place.x}px {@place.y}px">
    <SwimmingFemale heading={female.swimmer.heading} is_kicking={female.interest is not :chose(_)}/>
    if female.interest is :chose(_) {
      <path class="heart" d="M 0 -16 c -15 -10 -7 -21 0 -13 c 7 -8 15 3 0 13"/>
    }
    <text class="name" class.selected={selection.female_number == female.number} y="32">
      {female.profile.name}
    </text>
  </g>
}

view Singer(male: Male) {
  // A stone or reeds can be dragged through him, so he captures the pointer with an empty
  // `on.pointermove`, as a `Handle` does.
  <g
    class="singer"
    class.hopping={not male.is_seated}
    style.translate="{male.place.x}px {male.place.y}px"
    on.pointerdown={press.on_male(male, event)}
    on.pointermove={}
  >
    <g class="body"><SittingFrog frog={male.frog} mood={male.mood} song={male.last_call}/></g>
    <text class="name" class.selected={selection.male_id == male.frog.id} y="35">
      {male.frog.name}
    </text>
    if male.mood == :resting { <text class="snore" x="22" y="-34">"z z"</text> }
  </g>
}
