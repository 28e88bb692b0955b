import ./samples { frogs_of }

fn seated(frogs: [Frog], edit rng: Rng) -> Chorus {
  var chorus = Chorus(frogs)
  for _ in 0..50 { chorus.take_places(Scenery {}, edit rng) }
  chorus
}

// Ribbiters of one size, who sit in a row at these places.
fn ribbiters_at(xs: [point.X]) -> Chorus {
  var chorus = Chorus(frogs_of(xs.map(_ => 48)))
  for number, x in xs {
    chorus.males[number] = Male {
      ..chorus.males[number],
      place: Point { x, y: 300 },
      is_seated: true,
    }
  }

  chorus
}

fn Chorus.last_bar(self) -> List<Call> { @calls.filter(call => call.start >= @now - beats_per_bar) }

fn Chorus.has_clash(self) -> Bool {
  calls = @last_bar()
  calls.any(call => calls.any(other => call.clashes_with(other)))
}

test "each male settles on a perch of his own" (seed: u8) {
  var rng = random.new(seed)
  chorus = seated(frogs_of(List.filled(12, 50)), edit rng)
  expect chorus.males.all(male => male.is_seated)
  expect Set.of(chorus.males.map(male => male.place)).size == 12
}

test "the earliest frog chooses first, takes a stone, and rides it when it's moved" {
  var frogs = frogs_of([80, 24]), rng = random.new(1), scenery = Scenery {}
  frogs[0].emerged_on = 80
  var chorus = seated(frogs, edit rng)
  expect chorus.males[0].frog.size == 24
  some(:stone(number)) = chorus.males[0].perch else panic("he passed over the stones")

  scenery.move_stone(number, Point { x: 420, y: 260 })
  chorus.ride_stones(scenery)
  expect chorus.males[0].place == Point { x: 420, y: 260 }
}

test "three neighbors of one pitch start together, and end up taking turns" (seed: u8) {
  var chorus = ribbiters_at([200, 300, 400]), rng = random.new(seed)
  expect chorus.step([], edit rng).size == 3 and chorus.has_clash()
  for _ in 0..20 * beats_per_bar { _ = chorus.step([], edit rng) }
  expect chorus.last_bar().size == 6 and not chorus.has_clash()
}

test "rivals sing over each other until the reeds between them are gone" (seed: u8) {
  var chorus = ribbiters_at([200, 400]), rng = random.new(seed)
  reeds = [Point { x: 300, y: 300 }]
  for _ in 0..5 * beats_per_bar { _ = chorus.step(reeds, edit rng) }
  expect chorus.has_clash() and chorus.rivals_of(chorus.males[0], reeds).is_empty()

  for _ in 0..10 * beats_per_bar { _ = chorus.step([], edit rng) }
  expect not chorus.has_clash()
  expect chorus.rivals_of(chorus.males[0], []).map(male => male.number) == [1]
}

test "a call that was screened as it sounded moves nobody once the reeds are gone" (seed: u8) {
  var chorus = ribbiters_at([200, 400]), rng = random.new(seed)
  for _ in 0..2 { _ = chorus.step([Point { x: 300, y: 300 }], edit rng) }
  _ = chorus.step([], edit rng)
  expect chorus.males.all(male => male.cue == 0 and male.clashes == 0)
  expect chorus.rivals_of(chorus.males[0], []).is_empty()
}

test "nor does one that was out of reach, once he's been carried closer" (seed: u8) {
  var chorus = ribbiters_at([200, 800]), rng = random.new(seed)
  for _ in 0..2 { _ = chorus.step([], edit rng) }
  chorus.males[1].place.x = 400
  _ = chorus.step([], edit rng)
  expect chorus.males.all(male => male.cue == 0 and male.clashes == 0)
}

test "a call counts just if it's unscreened both as it begins and as he answers" {
  var chorus = ribbiters_at([200, 400]), rng = random.new(1)
  is_open = [each(false, true), each(false, true), each(false, true)]
  for beat in 0..3 {
    _ = chorus.step([Point { x: 300, y: if is_open[beat] { 100 } else { 300 } }], edit rng)
  }

  expect chorus.males.all(male => (male.clashes == 1) == (is_open[0] and is_open[2]))
}
