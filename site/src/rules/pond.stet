// The shape of the pond and its streams, and the depth of its water. The picture is drawn from
// here.
//
// The water has three edges. From the outermost in, they are:
// - `is_in_pond`, the shore itself, for dropping food, judging a saved stone and placing plants.
// - `is_clear_of_bank`, for a female as she swims. Only this one takes in the streams.
// - `is_afloat`, for tadpoles, stones and reeds, and for where a female stops beside a male.
import ./point { Point }

// As a percentage of the deepest water.
pub type Depth = Int where 0 <= it <= 100

pub table Zone | least_depth: Depth | title: Str {
  shallows     | 0                  | "warm shallows"
  shelf        | 34                 | "middle water"
  deep         | 67                 | "cold deep"
}

pub const deepest = Point { x: 575, y: 305 }

// Where the stream leaves the pond. The females come up it.
pub const outlet = Point { x: 835, y: 455 }

// The bed slopes down between these fractions of the way from the deepest point to the shore.
const slope_top = 0.92
const slope_foot = 0.24

// What's afloat is within this fraction of the way, so that none of it is drawn on the bank.
const afloat_limit = 0.93

// A female may swim further out than that, as she follows the bank to or from the stream.
const female_limit = 0.97

// How far a female swims in a beat, which is also how far she keeps from a stream's bank.
pub const stroke = 6

// How far it is from the deepest point to the shore, which is an ellipse with a few bays in it.
fn shore_distance(angle: F64) -> F64 {
  (half_width, half_height) = (430.0, 250.0)
  off_center = 95.0 / half_width
  (across, down) = (angle.cos() / half_width, angle.sin() / half_height)

  // This solves the quadratic for where the ray meets the ellipse.
  (a, b, c) = (across * across + down * down, off_center * across, off_center * off_center - 1.0)
  to_ellipse = ((b * b - a * c).sqrt() - b) / a
  to_ellipse * (1.0 + 0.03 * (3.0 * angle + 0.4).sin() + 0.025 * (7.0 * angle - 0.6).sin())
}

// The place that's this fraction of the way from the deepest point to the shore.
pub fn toward_shore(angle: F64, fraction: F64) -> Point {
  deepest.along(angle, shore_distance(angle) * fraction)
}

fn fraction_to_shore(place: Point) -> F64 {
  F64(deepest.distance(place)) / shore_distance(deepest.angle_to(place))
}

// How far toward the shore the water has this depth.
pub fn fraction_at(depth: Depth) -> F64 {
  slope_top - (slope_top - slope_foot) * F64(depth) / 100.0
}

pub fn depth_at(place: Point) -> Depth {
  (100.0 * (slope_top - fraction_to_shore(place)) / (slope_top - slope_foot)).to_int_clamped(0, 100)
}

pub fn zone_at(place: Point) -> Zone {
  depth = depth_at(place)
  Zone.all.last_where(zone => zone.least_depth <= depth) else panic("the shallows start at 0")
}

pub fn is_in_pond(place: Point) -> Bool { fraction_to_shore(place) <= 1.0 }

// The middle of a stream is a cubic Bézier curve with these four controls, each an x and a y. One
// end is in the pond, and the other is outside the picture.
pub type Course = [(Int, Int); 4]

pub const streams: [Course; 2] = [
  [(-20, 60), (70, 60), (70, 150), (190, 200)],
  [(800, 430), (880, 470), (880, 530), (990, 552)],
]

pub const stream_width = 56

fn along_stream(course: Course, part: F64) -> (F64, F64) {
  rest = 1.0 - part
  weights = [
    rest * rest * rest,
    3.0 * rest * rest * part,
    3.0 * rest * part * part,
    part * part * part,
  ]
  var x = 0.0, y = 0.0
  for i, control in course {
    x += weights[i] * F64(control.0)
    y += weights[i] * F64(control.1)
  }

  (x, y)
}

// These are close enough together to put the banks within a fraction of a unit of the drawn ones.
const midstream: List<(F64, F64)> =
  streams.flat_map(course => List.filled_by(81, i => along_stream(course, F64(i) / 80.0)))

fn is_near_midstream(place: Point, reach: F64) -> Bool {
  midstream.any(((x, y)) => (x - F64(place.x)).hypot(y - F64(place.y)) <= reach)
}

// Each stream runs a little way into the pond, so a place can be in both.
pub fn is_in_stream(place: Point) -> Bool { is_near_midstream(place, F64(stream_width) / 2.0) }

// Whether a place is in the pond or a stream, with a stroke or so to spare.
pub fn is_clear_of_bank(place: Point) -> Bool {
  fraction_to_shore(place) <= female_limit
    or is_near_midstream(place, F64(stream_width) / 2.0 - F64(stroke))
}

// The same place if it's far enough from the shore, and otherwise the water beside it that is.
pub fn afloat(place: Point) -> Point {
  if fraction_to_shore(place) <= afloat_limit { return place }
  toward_shore(deepest.angle_to(place), afloat_limit)
}

// Whether something that's put here stays here. Comparing with `afloat_limit` wouldn't do, since
// some places just beyond that limit are rounded back to themselves.
pub fn is_afloat(place: Point) -> Bool { afloat(place) == place }

expect depth_at(deepest) == 100 and zone_at(deepest) == :deep

expect zone_at(Point { x: 280, y: 305 }) == :shelf
  and zone_at(Point { x: 120, y: 305 }) == :shallows

expect is_in_pond(outlet) and not is_in_pond(Point { x: 20, y: 20 })

test "a place that's only a rounding beyond the limit is afloat, and the next one out isn't" {
  edge = Point { x: 886, y: 305 }
  expect fraction_to_shore(edge) > afloat_limit and is_afloat(edge)
  expect not is_afloat(edge.shifted(1, 0))
}

test "any place at all can be brought into the water" (place: Point) {
  expect is_in_pond(afloat(place))
}

test "a contour runs where the water has its depth" (depth: Depth, degrees: u16) {
  place = toward_shore(F64(degrees).to_radians(), fraction_at(depth))
  expect (depth_at(place) - depth).abs() <= 1
}
