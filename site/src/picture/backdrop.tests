import ../rules/daughters { first_six }
import ../rules/lineage
import ../rules/night { Night }
import ../rules/samples { frogs_of }
import ../rules/scenery { Scenery }

// These follow the paths that are drawn, and know nothing of the rules' own idea of the water.
data Dot { x: F64, y: F64 }

fn dots_in(path: Str) -> List<Dot> {
  numbers = path.words().list().filter_map(word => word.to_float())
  List.filled_by(numbers.size / 2, i => Dot { x: numbers[2 * i], y: numbers[2 * i + 1] })
}

fn on_curve(controls: [Dot], part: F64) -> Dot {
  if controls is [only] { return only }
  (a, b) = (on_curve(controls[..controls.size - 1], part), on_curve(controls[1..], part))
  Dot { x: a.x + (b.x - a.x) * part, y: a.y + (b.y - a.y) * part }
}

fn trace_curve(controls: [Dot], steps: Int) -> List<Dot> {
  List.filled_by(steps + 1, i => on_curve(controls, F64(i) / F64(steps)))
}

fn trace_shore() -> List<Dot> {
  dots = dots_in(contour(1.0))
  List.filled_by(dots.size / 2, i => 2 * i).flat_map(i => trace_curve(dots[i..i + 3], 3))
}

const drawn_shore: List<Dot> = trace_shore()
const drawn_streams: List<Dot> = [0, 4].flat_map(i => trace_curve(dots_in(stream)[i..i + 4], 100))

fn is_in_drawn_pond(place: Point) -> Bool {
  (x, y) = (F64(place.x), F64(place.y))
  var crossings = 0
  for i in 1..drawn_shore.size {
    (a, b) = (drawn_shore[i - 1], drawn_shore[i])
    if (a.y > y) != (b.y > y) and x < a.x + (b.x - a.x) * (y - a.y) / (b.y - a.y) { crossings += 1 }
  }

  crossings % 2 == 1
}

fn is_in_drawn_stream(place: Point) -> Bool {
  drawn_streams.any(dot => (dot.x - F64(place.x)).hypot(dot.y - F64(place.y)) <= 28.0)
}

fn is_in_drawn_water(place: Point) -> Bool { is_in_drawn_pond(place) or is_in_drawn_stream(place) }

expect is_in_drawn_pond(pond.deepest) and is_in_drawn_stream(Point { x: 915, y: 515 })
expect not is_in_drawn_water(Point { x: 930, y: 463 })

fn watch_until_dawn(edit evening: Night, edit rng: random.Rng) {
  evening.begin()
  while evening.hour == :dark {
    _ = evening.step(Scenery {}, edit rng)
    for female in evening.females { expect is_in_drawn_water(female.swimmer.place) }
  }
}

test "all six come up the stream to a lone male on pad 13 or 12, keep off the bank, and choose him" {
  set_time_limit(120s)
  var evening = Night(frogs_of([75]), first_six), rng = random.new(1)
  evening.summon(0, each(12, 11))
  for _ in 0..30 { _ = evening.step(Scenery {}, edit rng) }
  watch_until_dawn(edit evening, edit rng)
  expect evening.fathers().size == 6
}

test "no female leaves the water in twenty first nights" {
  set_time_limit(120s)
  var evening = Night(lineage.founders, first_six), rng = random.new(each(0..20))
  watch_until_dawn(edit evening, edit rng)
}
