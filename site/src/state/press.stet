// What a press on the pond does. It goes to the topmost drawing under the pointer, which calls one
// of these functions, and nothing else hears it.
import ../rules/call
import ../rules/male { Male }
import ../rules/scenery { PadNumber }
import ./hand { Piece }
import ./layout
import ./listener
import ./selection

// A finger or a pen counts as the main button too.
fn is_main_button(event: PointerEvent) -> Bool { event.button == 0 }

pub fn on_night_water() { selection.clear() }

pub fn on_summer_water(event: PointerEvent) {
  if is_main_button(event) { hand.feed(hand.place_under(event)) }
}

pub fn on_pad(number: PadNumber, event: PointerEvent) {
  if is_main_button(event) { listener.listen_from(number) }
}

pub fn on_piece(piece: Piece, event: PointerEvent) {
  if piece is :tadpole(id) { selection.select_male(id) }
  if is_main_button(event) { hand.pick_up(piece, event) }
}

pub fn on_female(number: Int) { selection.select_female(number) }

pub fn on_froglet(id: Int) { selection.select_male(id) }

// A press selects a male, and also reaches what he covers.
pub fn on_male(male: Male, event: PointerEvent) {
  was_selected = selection.male_id == male.frog.id
  selection.select_male(male.frog.id)
  if male.is_seated {
    // Unlike a press on the pad itself, this takes any button, as selecting him does.
    if male.perch is some(:pad(number)) { listener.listen_from(number) }
    if piece_under(male) is some(piece) { on_piece(piece, event) }
  } else if was_selected and scenery.pad_at(hand.place_under(event)) is some(number) {
    // He's hopping over this pad, which the player may want to summon him to.
    on_pad(number, event)
  }
}

// The topmost piece that a seated male covers. Reeds lie over stones, and later clumps over
// earlier.
fn piece_under(male: Male) -> Piece? {
  clump = layout.current.reeds.find_last_where(place => call.is_in_clump(male.place, place))
  if clump is some(number) { return :reeds(number) }
  if male.perch is some(:stone(number)) { :stone(number) } else { none }
}
