// The lily pads, stones and reeds, each drawn at the origin.
import ../rules/call { reed_radius }

// `number` varies the drawing, so that no two look quite alike.
pub view LilyPad(number: Int) {
  <ellipse class="shadow" cy="5" rx="37" ry="23"/>
  <g transform="scale(1 0.62) rotate({number * 83})">
    <path class="leaf" d="M 4 0 L 35 -8 A 36 36 0 1 0 35 8 Z"/>
    <path
      class="veins"
      d="M 0 0 L 17 24 M 0 0 L -9 28 M 0 0 L -28 10 M 0 0 L -28 -10 M 0 0 L -9 -28 M 0 0 L 17 -24"
    />
  </g>
  if number % 4 == 1 {
    <g class="lily" transform="translate(-36 -4)">
      for turn in [-72, 72, -38, 38, 0] {
        <path transform="rotate({turn})" d="M 0 0 Q -8 -9 0 -19 Q 8 -9 0 0"/>
      }
    </g>
  }
}

pub view Stone() {
  <ellipse class="waterline" cy="16" rx="43" ry="18"/>
  <path
    class="rock"
    d="M -36 12 Q -37 -10 -18 -15 Q 4 -21 23 -13 Q 37 -6 36 14 Q 30 30 0 30 Q -30 29 -36 12"
  />
  <path
    class="rock-top"
    d="M -30 -2 Q -26 -13 -12 -15 Q 6 -19 22 -12 Q 33 -5 27 4 Q 14 13 -6 12 Q -27 9 -30 -2"
  />
  <path class="lichen" d="M -33 13 q 8 -3 13 4 q 7 1 7 10 q -15 -2 -20 -14"/>
}

pub view Reeds(number: Int) {
  <circle class="reed-bed" r={reed_radius}/>
  for stalk in 0..11 {
    // The golden angle spreads the stalks evenly over their bed.
    (angle, out) = (F64(stalk + number) * 2.4, 9.5 * F64(stalk).sqrt())
    (x, y) = (angle.cos() * out, 8.0 + angle.sin() * out * 0.75)
    tall = 40 + (stalk * 7 + number * 5) % 22
    <g transform="translate({x} {y}) rotate({x / 2.5})">
      <path
        class="blade"
        class.pale={stalk % 2 == 0}
        d="M -2.5 0 Q -3 {-tall / 2} 1 {-tall} Q 2 {-tall / 2} 2.5 0 Z"
      />
      if stalk % 3 == 0 {
        <rect class="cattail" x="-2.5" y={6 - tall} width="6" height="16" rx="3"/>
      }
    </g>
  }
}
