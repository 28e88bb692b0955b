// The whole picture of the pond, from the water up.
import ../rules/point
import ../rules/scenery { pads }
import ../state/game
import ./backdrop { Backdrop }
import ./night_scene { Ripples, Singer }
import ./props { LilyPad, Reeds, Stone }
import ./shapes { translate }

pub view Stage() {
  <div class="stage sky-{game.night.hour.name}">
    <Backdrop/>
    <svg class="pond" viewBox="0 0 {point.width} {point.height}" role="group" aria-label="The pond">
      <Ripples chorus={game.night.chorus}/>
      for number, place in pads key number {
        <g transform={translate(place)}><LilyPad number={number}/></g>
      }
      for number, place in game.layout.stones key number {
        <g transform={translate(place)}><Stone/></g>
      }
      for number, place in game.layout.reeds key number {
        <g transform={translate(place)}><Reeds number={number}/></g>
      }
      // The males are drawn last, so that nothing can hide one who's calling.
      for male in game.night.chorus.males { <Singer male={male}/> }
    </svg>
  </div>
}
