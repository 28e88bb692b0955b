// The tadpoles and their food, as they're drawn on the pond.
import ../rules/frog { Frog }
import ../rules/nursery { Food, Nursery, smelling_range }
import ../rules/point { Point }
import ../rules/pond { Zone }
import ../rules/scenery { pads }
import ../rules/tadpole { Tadpole }
import ../state/hand
import ../state/layout
import ../state/press
import ../state/selection
import ./animals { SittingFrog, SwimmingTadpole }
import ./handle { Handle }
import ./props { LilyPad, Reeds, Stone }
import ./shapes { translate }

pub view SummerScene(brood: Nursery) {
  <rect
    class="feeder"
    width={point.width}
    height={point.height}
    on.pointerdown={press.on_summer_water(event)}
  />
  <g class="scenery-only">
    <Props/>
    if not brood.is_over() { <ZoneLabels/> }
    for meal in brood.food { <Pinch meal={meal}/> }
  </g>
  for young in brood.tadpoles key young.id {
    if young.frog() is some(grown) {
      <Froglet grown={grown} place={young.swimmer.place}/>
    } else {
      <Wriggler young={young} is_lost={brood.is_over()}/>
    }
  }
}

view ZoneLabels() {
  <text class="zone on-pale" transform="translate(310 492) rotate(18)">{Zone.shallows.title}</text>
  <text class="zone" transform="translate(385 428) rotate(18)">{Zone.shelf.title}</text>
  <text class="zone" transform={translate(pond.deepest)}>{Zone.deep.title}</text>
}

// These do nothing until spring, so they're drawn small to leave the water clear.
view Props() {
  for number, place in pads key number {
    <g transform="{translate(place)} scale(0.5)"><LilyPad number={number}/></g>
  }
  for number, place in layout.current.stones key number {
    <g transform="{translate(place)} scale(0.7)"><Stone/></g>
  }
  for number, place in layout.current.reeds key number {
    <g transform="{translate(place)} scale(0.6)"><Reeds number={number}/></g>
  }
}

view Pinch(meal: Food) {
  <g transform={translate(meal.place)}>
    <circle class="smell" r={smelling_range}/>
    for bite in 0..meal.bites {
      <circle
        class="crumb"
        transform="rotate({meal.id * 50 + bite * 100})"
        cx={5 + bite * 2}
        r="3.5"
      />
    }
  </g>
}

view Wriggler(young: Tadpole, is_lost: Bool) {
  live place = young.swimmer.place

  <g
    class="wriggler"
    class.gliding={hand.held != :tadpole(young.id)}
    class.lost={is_lost}
    style.translate="{@place.x}px {@place.y}px"
    on.focusin={selection.select_male(young.id)}
    on.keydown.enter={hand.feed(young.home)}
  >
    <Handle piece={:tadpole(young.id)} aria-label="Tadpole {young.egg.name}">
      <circle class="reach" class.selected={selection.male_id == young.id} r="30"/>
      <SwimmingTadpole young={young}/>
    </Handle>
    <text class="name scenery-only" class.selected={selection.male_id == young.id} y="34">
      {young.egg.name}
    </text>
    if young.is_hungry() and not is_lost {
      <g class="hunger scenery-only" transform="translate(17 -23)">
        <path d="M -9 10 L -7 3 A 7.5 7.5 0 1 1 -2 7 Z"/>
        <circle r="3"/>
      </g>
    }
  </g>
}

view Froglet(grown: Frog, place: Point) {
  <g
    class="froglet gliding"
    style.translate="{place.x}px {place.y}px"
    on.pointerdown={press.on_froglet(grown.id)}
  >
    <SittingFrog frog={grown}/>
    <text class="name" class.selected={selection.male_id == grown.id} y="28">{grown.name}</text>
  </g>
}
