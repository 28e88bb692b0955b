// The shape of the pond and the depth of its water. The picture's contours come from here too.
import ./point { Point }

// As a percentage of the deepest water.
pub type Depth = Int where 0 <= it <= 100

pub table Zone | least_depth: Depth | title: Str {
  shallows     | 0                  | "warm shallows"
  shelf        | 34                 | "middle water"
  deep         | 67                 | "cold deep"
}

pub const deepest = Point { x: 575, y: 305 }

// Where the stream leaves the pond. The females come up it.
pub const outlet = Point { x: 835, y: 455 }

// The bed slopes down between these fractions of the way from the deepest point to the shore.
const slope_top = 0.92
const slope_foot = 0.24

// Swimmers and stones stay within this fraction, so that none of them is drawn on the bank.
const swimming_limit = 0.93

// How far it is from the deepest point to the shore, which is an ellipse with a few bays in it.
fn shore_distance(angle: F64) -> F64 {
  (half_width, half_height) = (430.0, 250.0)
  off_center = 95.0 / half_width
  (across, down) = (angle.cos() / half_width, angle.sin() / half_height)

  // This solves the quadratic for where the ray meets the ellipse.
  (a, b, c) = (across * across + down * down, off_center * across, off_center * off_center - 1.0)
  to_ellipse = ((b * b - a * c).sqrt() - b) / a
  to_ellipse * (1.0 + 0.03 * (3.0 * angle + 0.4).sin() + 0.025 * (7.0 * angle - 0.6).sin())
}

// The place that's this fraction of the way from the deepest point to the shore.
pub fn toward_shore(angle: F64, fraction: F64) -> Point {
  deepest.along(angle, shore_distance(angle) * fraction)
}

fn fraction_to_shore(place: Point) -> F64 {
  F64(deepest.distance(place)) / shore_distance(deepest.angle_to(place))
}

// How far toward the shore the water has this depth.
pub fn fraction_at(depth: Depth) -> F64 {
  slope_top - (slope_top - slope_foot) * F64(depth) / 100.0
}

pub fn depth_at(place: Point) -> Depth {
  (100.0 * (slope_top - fraction_to_shore(place)) / (slope_top - slope_foot)).to_int_clamped(0, 100)
}

pub fn zone_at(place: Point) -> Zone {
  depth = depth_at(place)
  Zone.all.last_where(zone => zone.least_depth <= depth) else panic("the shallows start at 0")
}

pub fn is_water(place: Point) -> Bool { fraction_to_shore(place) <= 1.0 }

// The same place if it's in open water, and otherwise the open water beside it.
pub fn afloat(place: Point) -> Point {
  if fraction_to_shore(place) <= swimming_limit { return place }
  toward_shore(deepest.angle_to(place), swimming_limit)
}

expect depth_at(deepest) == 100 and zone_at(deepest) == :deep

expect zone_at(Point { x: 280, y: 305 }) == :shelf
  and zone_at(Point { x: 120, y: 305 }) == :shallows

expect is_water(outlet) and not is_water(Point { x: 20, y: 20 })

test "any place at all can be brought into the water" (place: Point) {
  expect is_water(afloat(place))
}

test "a contour runs where the water has its depth" (depth: Depth, degrees: u16) {
  place = toward_shore(F64(degrees).to_radians(), fraction_at(depth))
  expect (depth_at(place) - depth).abs() <= 1
}
