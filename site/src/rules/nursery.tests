import ./lineage

const shallows = Point { x: 100, y: 305 }
const middle = Point { x: 280, y: 305 }

fn brood_at(homes: [Point]) -> Nursery {
  var nursery = Nursery(homes.map(_ => Egg { name: "Pip", traits: frog.Traits {} }))
  for id, home in homes { nursery.carry(id, home) }
  nursery
}

// Raises one tadpole for the whole summer. If he's fed, it's whenever he's hungry.
fn raise(home: Point, is_fed: Bool) -> Frog? {
  var nursery = brood_at([home]), rng = random.new(1)
  while not nursery.is_over() {
    if is_fed and nursery.tadpoles[0].is_hungry() and nursery.food.is_empty() { nursery.feed(home) }
    _ = nursery.step(edit rng)
  }

  nursery.frogs().first()
}

test "the warm shallows make a small, early frog, even with food" {
  // That's 125 beats of maturing at 80 a beat, and of growing at 0.03 mm.
  expect raise(shallows, false) is some(Frog { size: 23, emerged_on: 31, .. })
  expect raise(shallows, true) is some(Frog { size: 30, emerged_on: 28, .. })
}

test "deep water and patient feeding make a large, late frog" {
  expect raise(pond.deepest, true) is some(Frog { size: 90, emerged_on: 78, .. })
}

test "the frost catches a tadpole who's left unfed in the deepest water, as he's warned" {
  nursery = brood_at([pond.deepest, middle])
  expect nursery.tadpoles.map(tadpole => nursery.is_late(tadpole)) == [true, false]
  expect raise(pond.deepest, false) is none and raise(middle, false) is not none
}

test "a pinch feeds four, and only those who can smell it" {
  var nursery = brood_at([middle, middle, middle, middle, middle, pond.deepest])
  var rng = random.new(1), eaters = Set<Int>()
  nursery.feed(middle.shifted(60, 0))
  for _ in 0..20 {
    for eater in nursery.step(edit rng) { expect eaters.add(eater.id) }
  }

  expect eaters.size == 4 and not eaters.has(5) and nursery.food.is_empty()
}

test "the pouch runs out and slowly refills, and food that isn't eaten sinks" {
  var nursery = brood_at([shallows]), rng = random.new(1)
  expect nursery.feed(Point { x: 5, y: 5 }) fails :dry_land
  for _ in 0..5 { nursery.feed(pond.deepest) }
  expect nursery.feed(pond.deepest) fails :empty_pouch

  for _ in 0..35 { _ = nursery.step(edit rng) }
  expect nursery.pinches == 1 and nursery.food.size == 5
  _ = nursery.step(edit rng)
  expect nursery.food.is_empty()
}

type Id = Int where 0 <= it < 3
type Care = carry(Id, Point) | feed(Point) | leave(u8)

test "however they're treated, tadpoles stay in the water and never shrink" (care: List<Care>) {
  var nursery = brood_at([shallows, middle, pond.deepest]), rng = random.new(1)
  for act in care {
    sizes = nursery.tadpoles.map(tadpole => tadpole.size())
    match act {
      :carry(id, to) => nursery.carry(id, to)
      :feed(place) => nursery.feed(place) catch _ { continue }
      :leave(beats) => for _ in 0..beats { _ = nursery.step(edit rng) }
    }

    for tadpole in nursery.tadpoles {
      expect tadpole.is_frog() or pond.is_in_pond(tadpole.swimmer.place)
      expect tadpole.size() >= sizes[tadpole.id]
    }
  }
}

test "one who has just eaten enough to beat the frost isn't warned" {
  home = Point { x: 432, y: 305 }
  var nursery = brood_at([home]), rng = random.new(1)
  expect nursery.is_late(nursery.tadpoles[0])
  nursery.feed(home)
  _ = nursery.step(edit rng)
  is_warned = nursery.is_late(nursery.tadpoles[0])

  while not nursery.is_over() { _ = nursery.step(edit rng) }
  expect nursery.frogs().size == 1 and not is_warned
}

fn notes(nursery: Nursery) -> List<Text> {
  nursery.tadpoles.map(young => nursery.forecast_note(young).map(voice.note_name) else "none")
}

test "an untouched summer has the same forecast on every day" {
  var rng = random.new(1), nursery = Nursery(lineage.spawn([], edit rng))
  for _ in 0..=summer_beats {
    expect notes(nursery).sorted().join(" ") == "A5 A5 A5 C6 C6 C6 C6 D5 D5 E5 G5 G5"
    _ = nursery.step(edit rng)
  }
}

test "the forecast follows a move at once, and one bite in the first month, and then comes true" {
  var nursery = brood_at([Point { x: 575, y: 305 }]), rng = random.new(1)
  expect notes(nursery) == ["none"]
  nursery.carry(0, Point { x: 400, y: 305 })
  expect notes(nursery) == ["D5"]

  for _ in 0..each(0, 57, 119) { _ = nursery.step(edit rng) }
  nursery.feed(nursery.tadpoles[0].swimmer.place)
  expect notes(nursery) == ["D5"] and nursery.step(edit rng).size == 1
  expect notes(nursery) == ["C5"]

  nursery.food.clear()
  while not nursery.is_over() { _ = nursery.step(edit rng) }
  expect nursery.frogs() is [Frog { size: 47, emerged_on: 75, .. }]
}

test "after any care, each who's left alone becomes the frog forecast, or is lost as forecast" (
  care: List<Care>,
) {
  var nursery = brood_at([shallows, middle, pond.deepest]), rng = random.new(1)
  for act in care {
    match act {
      :carry(id, to) => nursery.carry(id, to)
      :feed(place) => nursery.feed(place) catch _ { continue }
      :leave(beats) => for _ in 0..beats / 4 { _ = nursery.step(edit rng) }
    }
  }

  forecasts = nursery.tadpoles.map(young => nursery.forecast(young))
  nursery.food.clear()
  while not nursery.is_over() { _ = nursery.step(edit rng) }
  expect nursery.tadpoles.map(young => young.frog()?.size) == forecasts
}
