// The whole picture of the pond, from the water up.
import ../rules/point
import ../rules/scenery { PadNumber, pad_count, pads }
import ../state/game
import ../state/listener
import ./backdrop { Backdrop }
import ./night_scene { Ripples, Singer }
import ./props { LilyPad, Reeds, Stone }
import ./shapes { translate }

pub view Stage() {
  <div class="stage sky-{game.night.hour.name}">
    <Backdrop/>
    <svg class="pond" viewBox="0 0 {point.width} {point.height}" role="group" aria-label="The pond">
      <Ripples chorus={game.night.chorus}/>
      for number in 0..pad_count { <ListeningPad number={number}/> }
      for number, place in game.layout.stones key number {
        <g transform={translate(place)}><Stone/></g>
      }
      for number, place in game.layout.reeds key number {
        <g transform={translate(place)}><Reeds number={number}/></g>
      }
      // The males are drawn last, so that nothing can hide one who's calling.
      for male in game.night.chorus.males { <Singer male={male}/> }
    </svg>
  </div>
}

view ListeningPad(number: PadNumber) {
  <g
    class="pad"
    transform={translate(pads[number])}
    role="button"
    tabindex="0"
    aria-label="Listen from lily pad {number + 1}"
    aria-pressed={listener.pad == number}
    on.click={listener.listen_from(number)}
    on.keydown.enter={listener.listen_from(number)}
    on.keydown.space.prevent={listener.listen_from(number)}
  >
    <ellipse class="halo" rx="47" ry="31"/>
    <LilyPad number={number}/>
    if listener.pad == number {
      <g class="ear" transform="translate(42 -24)">
        <circle r="13"/>
        <path d="M -7 3 v -2 a 7 7 0 0 1 14 0 v 2 M -7 2 h 2.5 v 5 h -2.5 Z M 7 2 h -2.5 v 5 h 2.5 Z"/>
      </g>
    }
  </g>
}
