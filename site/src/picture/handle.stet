// Makes a drawing movable, by dragging or with the arrow keys.
import ../state/hand { Piece }
import ../state/press

pub view Handle(piece: Piece, children: view(), ...g) {
  // An element that hears both presses and moves captures the pointer. So the empty handler keeps a
  // drag going outside the pond, and its moves and its release still bubble up to the <svg>.
  <g
    ...
    class="handle"
    class.held={hand.held == piece}
    role="button"
    tabindex="0"
    aria-description="Drag it, or move it with the arrow keys"
    on.pointerdown={press.on_piece(piece, event)}
    on.pointermove={}
    on.keydown={hand.nudge(piece, event)}
  >
    children()
  </g>
}
