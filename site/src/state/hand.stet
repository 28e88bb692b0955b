// The player's hand, which drops food, and moves things by dragging or with the arrow keys.
import page
import widgets/toasts
import ../rules/nursery { Refusal }
import ../rules/point { Direction, Point }
import ../rules/scenery { ReedNumber, StoneNumber }
import ./game
import ./layout
import ./save
import ./season

// Something that the player can move.
pub type Piece = reeds(ReedNumber) | stone(StoneNumber) | tadpole(id: Int)

// A tadpole swims away from his home, so even the least drag could give him a very different one. A
// press on him isn't a drag until it has gone further than this many screen pixels.
const longest_slip = 8.0

// `pressed_at` is in screen pixels. `offset` goes from the pointer to the piece, so that a piece
// doesn't jump when it's picked up.
data Grip { piece: Piece, pointer: Int, pressed_at: (F64, F64), is_drag: Bool, offset: (Int, Int) }

var grip: Grip? = none
pub live held = @grip?.piece

// Where the pointer is in the picture, which may be drawn at any size. This goes by the window's
// coordinates, so the event can be that of any drawing in the pond.
pub fn place_under(event: PointerEvent) -> Point {
  frame = page.rect("svg.pond") else panic("the pond is always drawn")
  scale = F64(point.width) / frame.width
  Point.nearest((event.client_x - frame.x) * scale, (event.client_y - frame.y) * scale)
}

fn place_of(piece: Piece) -> Point? {
  match piece {
    :reeds(number) => layout.current.reeds[number]
    :stone(number) => layout.current.stones[number]
    :tadpole(id) => if season.current is :summer(brood) {
      brood.tadpoles[id].swimmer.place
    } else {
      none
    }
  }
}

fn move(piece: Piece, to: Point) {
  match piece {
    :reeds(number) => layout.move_reeds(number, to)
    :stone(number) => layout.move_stone(number, to)
    :tadpole(id) => season.carry(id, to)
  }
}

pub fn pick_up(piece: Piece, event: PointerEvent) {
  place = place_of(piece) else return
  pointer = place_under(event)
  @grip = Grip {
    piece,
    pointer: event.id,
    pressed_at: (event.client_x, event.client_y),
    is_drag: piece is not :tadpole(_),
    offset: (place.x - pointer.x, place.y - pointer.y),
  }
}

pub fn drag(event: PointerEvent) {
  if edit @grip is some(grip) and grip.pointer == event.id {
    slip = (event.client_x - grip.pressed_at.0).hypot(event.client_y - grip.pressed_at.1)
    if slip > longest_slip { grip.is_drag = true }
    if grip.is_drag {
      move(grip.piece, place_under(event).shifted(grip.offset.0, grip.offset.1))
    }
  }
}

pub fn let_go(event: PointerEvent) {
  if @grip?.pointer == event.id { @grip = none }
}

// A button that's let go in another window is never reported.
task let_go_on_blur {
  loop {
    await Window.wait_for(["blur"])
    @grip = none
  }
}

// Nor is a release always reported for a piece that has gone from under the pointer.
task let_go_for_new_season {
  run while game.progress == :ready

  @grip = none
}

// Saving all through a drag could overwrite what another tab saves at that moment.
task save_once_put_down {
  run while @grip is none
  restart on layout.current

  save.keep_layout(layout.current)
}

pub fn nudge(piece: Piece, event: KeyEvent) {
  way: Direction = match event.key {
    "ArrowLeft" => :left
    "ArrowRight" => :right
    "ArrowUp" => :up
    "ArrowDown" => :down
    else => return
  }

  event.prevent_default()
  match piece {
    :reeds(number) => move(piece, layout.current.reeds[number].nudged(way))
    :stone(number) => move(piece, layout.current.next_stop(number, way))
    :tadpole(id) => if season.current is :summer(brood) {
      move(piece, brood.tadpoles[id].home.nudged(way))
    }
  }
}

table excuse(refusal: Refusal) -> Str {
  :empty_pouch => "Your pouch is empty. It refills as the days pass."
  :dry_land    => "That's dry land. Drop food on the water."
  :stream      => "The stream would carry it off. Drop food in the pond."
  :frozen      => "The summer is over."
}

pub fn feed(place: Point) {
  season.feed(place) catch refusal { toasts.show(excuse(refusal), duration: 2500ms) }
}
