// Places in the picture of the pond, with y pointing down.

pub const width = 960
pub const height = 600

pub type X = Int where 0 <= it <= width
pub type Y = Int where 0 <= it <= height

// No Point is outside the picture, so nothing that has one can be out of sight.
pub data Point { x: X, y: Y }

// The closest place to these coordinates that's in the picture.
pub fn Point.nearest(x: F64, y: F64) -> Point {
  Point { x: x.round().to_int_clamped(0, width), y: y.round().to_int_clamped(0, height) }
}

pub fn Point.distance(self, other: Point) -> Int {
  (across, down) = (other.x - @x, other.y - @y)
  (across * across + down * down).isqrt()
}

// In radians, clockwise from the right.
pub fn Point.angle_to(self, other: Point) -> F64 { F64(other.y - @y).atan2(F64(other.x - @x)) }

pub fn Point.shifted(self, across: Int, down: Int) -> Point {
  Point { x: (@x + across).clamp(0, width), y: (@y + down).clamp(0, height) }
}

pub table Direction | x: Int | y: Int {
  left              | -1     | 0
  right             | 1      | 0
  up                | 0      | -1
  down              | 0      | 1
}

pub const nudge_length = 24

// Where one press of an arrow key leads.
pub fn Point.nudged(self, way: Direction) -> Point {
  @shifted(way.x * nudge_length, way.y * nudge_length)
}

pub fn Point.along(self, angle: F64, length: F64) -> Point {
  Point.nearest(F64(@x) + angle.cos() * length, F64(@y) + angle.sin() * length)
}

// One stride closer to the goal, or the goal itself once that's within a stride.
pub fn Point.toward(self, goal: Point, stride: Int) -> Point {
  if @distance(goal) <= stride { goal } else { @along(@angle_to(goal), F64(stride)) }
}

// The heading is in degrees. It isn't wrapped at 360, so that its drawing turns the short way
// round.
pub data Swimmer { place: Point, heading: Int = 0 }

pub fn Swimmer.face(edit self, goal: Point) {
  if goal == @place { return }

  wanted = @place.angle_to(goal).to_degrees().round().to_int_clamped(-180, 180)
  @heading += (wanted - @heading + 180).floor_mod(360) - 180
}

pub fn Swimmer.swim(edit self, goal: Point, stride: Int) {
  @face(goal)
  @place = @place.toward(goal, stride)
}

test "a stride stops at its goal" {
  (start, goal) = (Point { x: 100, y: 100 }, Point { x: 130, y: 140 })
  expect start.distance(goal) == 50
  expect start.toward(goal, 10) == Point { x: 106, y: 108 }
  expect start.toward(goal, 60) == goal
}

test "a swimmer turns the short way round" {
  var swimmer = Swimmer { place: Point { x: 100, y: 100 }, heading: 170 }
  swimmer.swim(Point { x: 0, y: 0 }, 5)
  expect swimmer.heading == 225
}
