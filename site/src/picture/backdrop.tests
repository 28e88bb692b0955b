import test_tabs { css, open_tab }
import ../rules/lineage
import ../rules/nursery { Nursery, Refusal }

// These follow the paths that are drawn, and know nothing of the rules' own idea of the water.
data Dot { x: F64, y: F64 }

fn dots_in(path: Str) -> List<Dot> {
  numbers = path.words().list().filter_map(word => word.to_float())
  List.filled_by(numbers.size / 2, i => Dot { x: numbers[2 * i], y: numbers[2 * i + 1] })
}

fn on_curve(controls: [Dot], part: F64) -> Dot {
  if controls is [only] { return only }
  (a, b) = (on_curve(controls[..controls.size - 1], part), on_curve(controls[1..], part))
  Dot { x: a.x + (b.x - a.x) * part, y: a.y + (b.y - a.y) * part }
}

fn trace_curve(controls: [Dot], steps: Int) -> List<Dot> {
  List.filled_by(steps + 1, i => on_curve(controls, F64(i) / F64(steps)))
}

fn trace_shore() -> List<Dot> {
  dots = dots_in(contour(1.0))
  List.filled_by(dots.size / 2, i => 2 * i).flat_map(i => trace_curve(dots[i..i + 3], 3))
}

const drawn_shore: List<Dot> = trace_shore()
const drawn_streams: List<Dot> = [0, 4].flat_map(i => trace_curve(dots_in(stream)[i..i + 4], 100))

fn is_in_drawn_pond(place: Point) -> Bool {
  (x, y) = (F64(place.x), F64(place.y))
  var crossings = 0
  for i in 1..drawn_shore.size {
    (a, b) = (drawn_shore[i - 1], drawn_shore[i])
    if (a.y > y) != (b.y > y) and x < a.x + (b.x - a.x) * (y - a.y) / (b.y - a.y) { crossings += 1 }
  }

  crossings % 2 == 1
}

fn is_in_drawn_stream(place: Point) -> Bool {
  drawn_streams.any(dot => (dot.x - F64(place.x)).hypot(dot.y - F64(place.y)) <= 28.0)
}

pub fn is_in_drawn_water(place: Point) -> Bool {
  is_in_drawn_pond(place) or is_in_drawn_stream(place)
}

expect is_in_drawn_pond(pond.deepest) and is_in_drawn_stream(Point { x: 915, y: 515 })
expect not is_in_drawn_water(Point { x: 930, y: 463 })

test "the streams and the pond are drawn as these tests take them to be" with test_tabs {
  tab = open_tab("/")
  expect stream == "M -20 60 C 70 60 70 150 190 200 M 800 430 C 880 470 880 530 990 552"
  expect tab.attribute(css(".stream"), "d") == stream
  expect tab.attribute(css(".stream"), "stroke-width") == "56"
  expect tab.attribute(css(".shallows"), "d") == contour(1.0)
}

fn around(place: Point, gap: Int) -> List<Point> {
  [(-1, -1), (-1, 1), (1, -1), (1, 1)].map(((x, y)) => place.shifted(x * gap, y * gap))
}

// This leaves out a stream's very edge, and a little more of the pond's, since its shore is drawn
// with the corners rounded off by up to 4.
test "food goes on the pond that's drawn, and only what's drawn as land is called dry" {
  set_time_limit(120s)
  var rng = random.new(1)
  untouched = Nursery(lineage.spawn([], edit rng))
  for x in 0..=point.width by 7 {
    for y in 0..=point.height by 7 {
      place = Point { x, y }
      (is_pond, is_stream) = (is_in_drawn_pond(place), is_in_drawn_stream(place))
      if around(place, 4).any(near => is_in_drawn_pond(near) != is_pond) { continue }
      if around(place, 1).any(near => is_in_drawn_stream(near) != is_stream) { continue }

      var brood = copy untouched, refusal: Refusal? = none
      brood.feed(place) catch why { refusal = why }
      expect (refusal is none) == is_pond and brood.pinches == (if is_pond { 4 } else { 5 })
      expect (refusal == :dry_land) == (not is_pond and not is_stream)
      expect (refusal == :stream) == (not is_pond and is_stream)
    }
  }
}

test "every place that the rules let a female be is drawn as water" {
  set_time_limit(120s)
  for x in 0..=point.width {
    for y in 0..=point.height {
      place = Point { x, y }
      if pond.is_clear_of_bank(place) { expect is_in_drawn_water(place) }
    }
  }
}

test "the clearings keep every plant out of the streams" with test_tabs {
  tab = open_tab("/")
  plants = scatter(1, 420, 8) + scatter(2, 170, 58) + scatter(3, 90, 16)
  expect tab.count(css(".tuft, .fern, .flower")) == plants.size
  expect not plants.any(plant => is_in_drawn_water(plant.place))
}
