// The whole picture of the pond, from the water up.
import ../rules/night { Night }
import ../rules/nursery { pouch_size }
import ../rules/point
import ../rules/scenery { PadNumber, pad_count, pads }
import ../state/hand
import ../state/layout
import ../state/listener
import ../state/press
import ../state/season
import ./backdrop { Backdrop }
import ./handle { Handle }
import ./night_scene { FemaleButtons, NightLife, NightWater }
import ./props { LilyPad, Reeds, Stone }
import ./shapes { translate }
import ./summer_scene { SummerScene }

pub view Stage() {
  live sky: Literal = match season.current {
    :spring(evening) => evening.hour.name
    :summer(brood) => if brood.is_over() { "autumn" } else { "summer" }
  }

  <div class="stage sky-{@sky}">
    <Backdrop/>
    // If this heard presses as well as moves, it would capture the pointer, and take the clicks
    // from the things inside it.
    <svg
      class="pond"
      viewBox="0 0 {point.width} {point.height}"
      role="group"
      aria-label="The pond"
      on.pointermove={hand.drag(event)}
      on.pointerup={hand.let_go(event)}
      on.pointercancel={hand.let_go(event)}
    >
      match season.current {
        :spring(evening) => <SpringScene evening={evening}/>
        :summer(brood) => <SummerScene brood={brood}/>
      }
    </svg>
    match season.current {
      :spring(evening) => if evening.hour != :dawn { <Fireflies/> }
      :summer(brood) => if not brood.is_over() { <Pouch pinches={brood.pinches}/> }
    }
  </div>
}

view SpringScene(evening: Night) {
  <rect
    fill="transparent"
    width={point.width}
    height={point.height}
    on.pointerdown={press.on_night_water()}
  />
  <NightWater night={evening}/>
  for number in 0..pad_count { <ListeningPad number={number}/> }
  <FemaleButtons night={evening}/>
  <StonesAndReeds/>
  <NightLife night={evening}/>
}

view Pouch(pinches: Int) {
  <div class="pouch" role="img" aria-label="{pinches} of {pouch_size} pinches of food">
    "Food"
    for pinch in 0..pouch_size { <span class.full={pinch < pinches}></span> }
  </div>
}

view Fireflies() {
  for i in 0..14 {
    <span
      class="firefly"
      style.left="{i * 37 % 100}%"
      style.top="{i * i * 13 % 95}%"
      style.animation-delay="{-i * 1700}ms"
    ></span>
  }
}

view StonesAndReeds() {
  for number, place in layout.current.stones key number {
    <Handle piece={:stone(number)} aria-label="Stone {number + 1}" transform={translate(place)}>
      <Stone/>
    </Handle>
  }
  for number, place in layout.current.reeds key number {
    <Handle piece={:reeds(number)} aria-label="Reeds {number + 1}" transform={translate(place)}>
      <Reeds number={number}/>
    </Handle>
  }
}

// This takes a press as it begins, since a male who hopped under the pointer would spoil the click.
// A screen reader sends only the click.
view ListeningPad(number: PadNumber) {
  <g
    class="pad"
    transform={translate(pads[number])}
    role="button"
    tabindex="0"
    aria-label="Listen from lily pad {number + 1}"
    aria-pressed={listener.pad == number}
    on.pointerdown={press.on_pad(number, event)}
    on.click={listener.listen_from(number)}
    on.keydown.enter={listener.listen_from(number)}
    on.keydown.space.prevent={listener.listen_from(number)}
  >
    <ellipse class="halo" rx={scenery.pad_radius_x} ry={scenery.pad_radius_y}/>
    <LilyPad number={number}/>
    if listener.pad == number {
      <g class="ear" transform="translate(42 -24)">
        <circle r="13"/>
        <path d="M -7 3 v -2 a 7 7 0 0 1 14 0 v 2 M -7 2 h 2.5 v 5 h -2.5 Z M 7 2 h -2.5 v 5 h 2.5 Z"/>
      </g>
    }
  </g>
}
