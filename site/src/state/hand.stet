// Moving things about the pond, by dragging or with the arrow keys.
import ../rules/point { Direction, Point }
import ../rules/scenery
import ./game { Piece }
import ./listener

// A tadpole swims away from his home, so even the least drag could give him a very different one. A
// press on him isn't a drag until it has gone further than this many screen pixels.
const longest_slip = 8.0

// `pressed_at` is in screen pixels. `offset` goes from the pointer to the piece, so that a piece
// doesn't jump when it's picked up.
data Grip {
  piece: Piece,
  pointer: Int,
  pressed_at: (F64, F64),
  is_drag: Bool,
  offset: (Int, Int) = (0, 0),
}

var grip: Grip? = none
pub live held = @grip?.piece

pub fn pick_up(piece: Piece, event: PointerEvent) {
  if event.button != 0 { return }
  pressed_at = (event.client_x, event.client_y)
  @grip = Grip { piece, pointer: event.id, pressed_at, is_drag: piece is not :tadpole(_) }
}

var is_passed_on = false

// Lets the press that's just begun go through to any lily pad under the pointer.
pub fn pass_to_pad(event: PointerEvent) { @is_passed_on = event.button == 0 }

// This and the functions below take an event of the pond's <svg>, which may be drawn at any size.
pub fn place_under(event: PointerEvent) -> Point {
  scale = F64(point.width) / event.width
  Point.nearest(event.x * scale, event.y * scale)
}

pub fn press(event: PointerEvent) {
  if @is_passed_on and scenery.pad_at(place_under(event)) is some(pad) { listener.listen_from(pad) }
  @is_passed_on = false

  if edit @grip is some(grip)
      and grip.pointer == event.id
      and game.place_of(grip.piece) is some(place) {
    pointer = place_under(event)
    grip.offset = (place.x - pointer.x, place.y - pointer.y)
  }
}

pub fn drag(event: PointerEvent) {
  if edit @grip is some(grip) and grip.pointer == event.id {
    slip = (event.client_x - grip.pressed_at.0).hypot(event.client_y - grip.pressed_at.1)
    if slip > longest_slip { grip.is_drag = true }
    if grip.is_drag {
      game.move(grip.piece, place_under(event).shifted(grip.offset.0, grip.offset.1))
    }
  }
}

pub fn let_go(event: PointerEvent) {
  if @grip?.pointer == event.id { @grip = none }
}

// A button that's let go in another window is never reported.
task let_go_on_blur {
  loop {
    await Window.wait_for(["blur"])
    @grip = none
  }
}

// Nor is a release always reported for a piece that has gone from under the pointer.
task let_go_for_new_season {
  run while game.progress == :ready

  @grip = none
}

// Saving all through a drag could overwrite what another tab saves at that moment.
task save_once_put_down {
  run while @grip is none
  restart on game.layout

  game.save_layout()
}

fn nudge(piece: Piece, event: KeyEvent) {
  way: Direction = match event.key {
    "ArrowLeft" => :left
    "ArrowRight" => :right
    "ArrowUp" => :up
    "ArrowDown" => :down
    else => return
  }

  event.prevent_default()
  match piece {
    :reeds(number) => game.move(piece, game.layout.reeds[number].nudged(way))
    :stone(number) => game.move(piece, game.layout.next_stop(number, way))
    :tadpole(id) => if game.season is :summer(brood) {
      game.move(piece, brood.tadpoles[id].home.nudged(way))
    }
  }
}

// Makes a drawing movable. The piece hears a press first, and then the <svg> round it does.
pub view Handle(piece: Piece, children: view(), ...g) {
  <g
    ...
    class="handle"
    class.held={@held == piece}
    role="button"
    tabindex="0"
    aria-description="Drag it, or move it with the arrow keys"
    on.pointerdown={pick_up(piece, event)}
    on.pointermove={}
    on.keydown={nudge(piece, event)}
  >
    children()
  </g>
}
