// The bank, the stream and the water. They have an <svg> of their own, since they never move.
import math { tau }
import random
import ../rules/point { Point }
import ../rules/pond { Course, Zone }
import ./shapes { outline, translate }

fn curve(course: Course) -> Text {
  controls = course.map(((x, y)) => "{x} {y}")
  "M {controls[0]} C {controls[1..].join(" ")}"
}

const stream: Text = pond.streams.map(curve).join(" ")

fn contour(fraction: F64) -> Text {
  outline(List.filled_by(60, i => pond.toward_shore(tau * F64(i) / 60.0, fraction)))
}

data Plant { place: Point, scale: F64, turn: Int }

// Nothing grows near these, which keeps the plants out of the streams. They're typed by hand, and
// not taken from `pond.streams`, because the plants can't stay where they are without them: one
// place that's kept or dropped differently changes the luck of every plant after it.
const clearings =
  [(0, 60), (60, 90), (110, 150), (880, 490), (950, 545)].map(((x, y)) => Point { x, y })

// Scatters plants over the bank, outside the clearings, and at least `margin` from the water.
fn scatter(seed: Int, tries: Int, margin: Int) -> List<Plant> {
  var rng = random.new(seed), plants = List<Plant>()
  for _ in 0..tries {
    place = Point { x: rng.below(point.width), y: rng.below(point.height) }
    if pond.is_in_pond(place.toward(pond.deepest, margin)) { continue }
    if clearings.any(middle => middle.distance(place) < 50 + margin / 2) { continue }
    plants.push(Plant { place, scale: 0.7 + 0.7 * rng.float(), turn: rng.below(360) })
  }

  plants
}

pub view Backdrop() {
  <svg class="backdrop" viewBox="0 0 {point.width} {point.height}" aria-hidden="true">
    <defs>
      <filter id="soften"><feGaussianBlur stdDeviation="11"/></filter>
      <radialGradient id="shade" r="0.75">
        <stop offset="0.55" stop-opacity="0"/>
        <stop offset="1" stop-opacity="0.45"/>
      </radialGradient>
    </defs>
    <rect class="bank" width={point.width} height={point.height}/>
    <path class="moss" d={contour(1.13)} filter="url(#soften)"/>
    <Water/>
    <Plants/>
    <rect fill="url(#shade)" width={point.width} height={point.height}/>
    <text class="caption" transform="translate(858 478) rotate(37)">"downstream →"</text>
  </svg>
}

view Water() {
  <path class="stream-bed" d={stream}/>
  <path class="mud" d={contour(1.0)}/>
  <path class="stream" d={stream} stroke-width={pond.stream_width}/>
  <path class="current" d={stream}/>
  <path class="shallows" d={contour(1.0)}/>
  <g filter="url(#soften)">
    <path class="shelf" d={contour(pond.fraction_at(Zone.shelf.least_depth))}/>
    <path class="deep" d={contour(pond.fraction_at(Zone.deep.least_depth))}/>
    <path class="deepest" d={contour(pond.fraction_at(100))}/>
    <ellipse class="moon" cx="590" cy="268" rx="38" ry="24"/>
  </g>
  for zone in [Zone.shelf, Zone.deep] {
    <path class="contour" d={contour(pond.fraction_at(zone.least_depth))}/>
  }
  <path
    class="moonlight"
    d="M 580 250 h 20 M 567 258 h 44 M 564 266 h 54 M 566 274 h 44 M 578 282 h 28 M 582 291 h 10"
  />
}

view Plants() {
  for i, plant in scatter(1, 420, 8) key i {
    <path
      class="tuft"
      transform="{translate(plant.place)} scale({plant.scale})"
      d="M 0 0 q -1 -7 -6 -11 M 0 0 q 0 -9 1 -15 M 0 0 q 2 -6 7 -9"
    />
  }
  for i, plant in scatter(2, 170, 58) key i {
    <g
      class="fern"
      class.pale={i % 3 == 0}
      transform="{translate(plant.place)} scale({plant.scale})"
    >
      for leaf in 0..7 {
        <path
          transform="rotate({plant.turn + leaf * 51})"
          d="M 0 0 Q 20 -13 44 0 Q 20 13 0 0 H 34"
        />
      }
    </g>
  }
  for i, plant in scatter(3, 90, 16) key i {
    <g class="flower" transform="{translate(plant.place)} scale({plant.scale})">
      for petal in 0..5 {
        <circle transform="rotate({plant.turn + petal * 72})" cx="2.8" r="1.7"/>
      }
    </g>
  }
}
