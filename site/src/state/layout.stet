// Where the reeds and stones are, which lasts from one season to the next.
import ../rules/point { Point }
import ../rules/scenery { ReedNumber, Scenery, StoneNumber }
import ./save
import ./season

pub var current: Scenery = save.latest.layout

pub fn move_reeds(number: ReedNumber, to: Point) { @current.move_reeds(number, to) }

pub fn move_stone(number: StoneNumber, to: Point) {
  @current.move_stone(number, to)
  season.ride_stones(@current)
}

pub fn restore() {
  @current = save.latest.layout
  season.ride_stones(@current)
}
