import ./samples { frogs_of }
import ./voice { Millimeters }

fn seated(frogs: [Frog], edit rng: Rng) -> Chorus {
  var chorus = Chorus(frogs)
  for _ in 0..50 { chorus.take_places(Scenery {}, edit rng) }
  chorus
}

// Ribbiters of one size, who sit in a row at these places.
fn ribbiters_at(xs: [point.X]) -> Chorus {
  var chorus = Chorus(frogs_of(xs.map(_ => 48)))
  for number, x in xs {
    chorus.males[number] = Male {
      ..chorus.males[number],
      place: Point { x, y: 300 },
      is_seated: true,
    }
  }

  chorus
}

fn Chorus.last_bar(self) -> List<Call> { @calls.filter(call => call.start >= @now - beats_per_bar) }

fn Chorus.has_clash(self) -> Bool {
  calls = @last_bar()
  calls.any(call => calls.any(other => call.clashes_with(other)))
}

test "each male settles on a perch of his own" (seed: u8) {
  var rng = random.new(seed)
  chorus = seated(frogs_of(List.filled(12, 50)), edit rng)
  expect chorus.males.all(male => male.is_seated)
  expect Set.of(chorus.males.map(male => male.place)).size == 12
}

test "the earliest frog chooses first, takes a stone, and rides it when it's moved" {
  var frogs = frogs_of([80, 24]), rng = random.new(1), scenery = Scenery {}
  frogs[0].emerged_on = 80
  var chorus = seated(frogs, edit rng)
  expect chorus.males[0].frog.size == 24
  some(:stone(number)) = chorus.males[0].perch else panic("he passed over the stones")

  scenery.move_stone(number, Point { x: 420, y: 260 })
  chorus.ride_stones(scenery)
  expect chorus.males[0].place == Point { x: 420, y: 260 }
}

test "three neighbors of one pitch start together, and end up taking turns" (seed: u8) {
  var chorus = ribbiters_at([200, 300, 400]), rng = random.new(seed)
  expect chorus.step([], edit rng).size == 3 and chorus.has_clash()
  for _ in 0..20 * beats_per_bar { _ = chorus.step([], edit rng) }
  expect chorus.last_bar().size == 6 and not chorus.has_clash()
}

test "rivals sing over each other until the reeds between them are gone" (seed: u8) {
  var chorus = ribbiters_at([200, 400]), rng = random.new(seed)
  reeds = [Point { x: 300, y: 300 }]
  for _ in 0..5 * beats_per_bar { _ = chorus.step(reeds, edit rng) }
  expect chorus.has_clash() and chorus.rivals_of(chorus.males[0], reeds).is_empty()

  for _ in 0..10 * beats_per_bar { _ = chorus.step([], edit rng) }
  expect not chorus.has_clash()
  expect chorus.rivals_of(chorus.males[0], []).map(male => male.number) == [1]
}

test "a call that was screened as it sounded moves nobody once the reeds are gone" (seed: u8) {
  var chorus = ribbiters_at([200, 400]), rng = random.new(seed)
  for _ in 0..2 { _ = chorus.step([Point { x: 300, y: 300 }], edit rng) }
  _ = chorus.step([], edit rng)
  expect chorus.males.all(male => male.cue == 0 and male.clashes == 0)
  expect chorus.rivals_of(chorus.males[0], []).is_empty()
}

test "nor does one that was out of reach, once he's been carried closer" (seed: u8) {
  var chorus = ribbiters_at([200, 800]), rng = random.new(seed)
  for _ in 0..2 { _ = chorus.step([], edit rng) }
  chorus.males[1].place.x = 400
  _ = chorus.step([], edit rng)
  expect chorus.males.all(male => male.cue == 0 and male.clashes == 0)
}

test "a call counts just if it's unscreened both as it begins and as he answers" {
  var chorus = ribbiters_at([200, 400]), rng = random.new(1)
  is_open = [each(false, true), each(false, true), each(false, true)]
  for beat in 0..3 {
    _ = chorus.step([Point { x: 300, y: if is_open[beat] { 100 } else { 300 } }], edit rng)
  }

  expect chorus.males.all(male => (male.clashes == 1) == (is_open[0] and is_open[2]))
}

// Males of these sizes on these perches, who have just sung the opening chord.
fn after_opening(seats: [(Millimeters, Perch)], reeds: [Point]) -> Chorus {
  var chorus = Chorus(frogs_of(seats.map(seat => seat.0))), rng = random.new(1)
  for number, (_, perch) in seats {
    place = Scenery {}.place_of(perch)
    chorus.males[number] = Male { ..chorus.males[number], perch, place, is_seated: true }
  }

  _ = chorus.step(reeds, edit rng)
  chorus
}

fn Chorus.unseat(edit self, number: Int) {
  @males[number] = Male { ..@males[number], perch: none, is_seated: false }
}

// Where a male would go if he gave up his perch now.
fn Chorus.next_perch(self, number: Int, scenery: Scenery, seed: Int) -> Perch? {
  var chorus = copy self, rng = random.new(seed)
  chorus.unseat(number)
  chorus.take_places(scenery, edit rng)
  chorus.males[number].perch
}

test "the size of a male who's out of earshot doesn't change where another moves to" {
  (big, small) = (
    after_opening([(80, :pad(0)), (80, :pad(12))], Scenery {}.reeds),
    after_opening([(80, :pad(0)), (24, :pad(12))], Scenery {}.reeds),
  )

  for seed in 0..100 {
    perch = big.next_perch(0, Scenery {}, seed)
    expect perch == small.next_perch(0, Scenery {}, seed)
    expect perch is not none and perch != :pad(12)
  }
}

// How often, in 300 tries, the first male moves to the stone at (775, 205).
fn Chorus.moves_to_third_stone(self, scenery: Scenery) -> Int {
  List.filled_by(300, seed => @next_perch(0, scenery, seed)).count(perch => perch == :stone(2))
}

test "a male who moves keeps away from a rival, unless reeds keep him from hearing that rival" {
  seats: List<(Millimeters, Perch)> = [(80, :pad(10)), (80, :pad(12))]
  (open, screened) = (Scenery {}, Scenery { reeds: [Point { x: 748, y: 308 }; 5] })
  expect after_opening(seats, open.reeds).moves_to_third_stone(open)
    < after_opening(seats, screened.reeds).moves_to_third_stone(screened)
}

test "a male doesn't wait his turn to move behind one who's out of earshot" {
  var chorus = after_opening([(80, :pad(12)), (80, :pad(0))], Scenery {}.reeds)
  chorus.unseat(0)
  expect chorus.next_perch(1, Scenery {}, 1) is not none
}

// From two to twelve males, who are near enough in size for many to be rivals.
fn drawn_chorus(edit rng: Rng) -> Chorus {
  taken = rng.sample(perches, 2 + rng.below(11))
  seats: List<(Millimeters, Perch)> = taken.map(perch => (rng.between(60, 80), perch))
  after_opening(seats, Scenery {}.reeds)
}

test "a mover's choice depends only on the rivals that he hears, and on which perches are taken" (
  reeds: [Point; 5],
  seed: u8,
) {
  var rng = random.new(seed)
  chorus = drawn_chorus(edit rng)
  for mover in chorus.males {
    // The others change size and trade perches, and he forgets the calls that shouldn't count.
    others = chorus.males.filter(male => male.number != mover.number)
    var disguised = copy chorus
    for i, other in others {
      disguised.males[other.number].frog.size = rng.between(20, 90)
      disguised.males[other.number].perch = others[(i + 1) % others.size].perch
    }

    disguised.males[mover.number].heard.retain(made => mover.hears_rival(made, reeds))
    expect disguised.next_perch(mover.number, Scenery { reeds }, seed)
      == chorus.next_perch(mover.number, Scenery { reeds }, seed)
  }
}

test "however many males give up their perches together, each chooses another at once" (seed: u8) {
  var rng = random.new(seed), chorus = drawn_chorus(edit rng)
  for number in 0..chorus.males.size {
    if rng.chance(0.5) { chorus.unseat(number) }
  }

  chorus.take_places(Scenery {}, edit rng)
  expect chorus.males.all(male => male.perch is not none)
}

test "a mover counts a rival once, at the place where he last heard him" {
  var chorus = after_opening([(80, :pad(10)), (80, :pad(12))], [])
  first = chorus.calls[1]
  chorus.males[0].heard.push(Call { ..first, start: 4, from: Point { x: 700, y: 200 } })
  chorus.unseat(0)
  expect rival_places(chorus.males[0], chorus.males, Scenery {}) == [Point { x: 700, y: 200 }]
}

test "a male who's called over mid-call doesn't give up the trip, however crowded he was" {
  var leavers = 0
  for seed in 0..100 {
    // Between them, these rivals leave him no gap.
    var chorus = after_opening([(49, :pad(8)), (44, :pad(11)), (44, :pad(10)), (44, :pad(6))], [])
    chorus.males[0].heard = [
      chorus.calls[1],
      Call { ..chorus.calls[2], start: -5 },
      Call { ..chorus.calls[3], start: -2 },
    ]

    var left_alone = copy chorus, rng = random.new(seed)
    for _ in 0..2 { _ = left_alone.step([], edit rng) }
    if left_alone.males[0].has_left_perch() { leavers += 1 }

    chorus.summon(0, 0)
    rng = random.new(seed)
    for _ in 0..15 {
      chorus.take_places(Scenery {}, edit rng)
      _ = chorus.step([], edit rng)
    }

    expect chorus.males[0].clashes == 1 and chorus.males[0].place == pads[0]
  }

  expect leavers > 0
}

test "for his first perch, a male keeps away from those of his size that he sees, however far off" {
  var chorus = Chorus(frogs_of([80, 24, 80]))
  chorus.males[0].perch = :pad(12)
  chorus.males[1].perch = :pad(0)
  expect rival_places(chorus.males[2], chorus.males, Scenery {}) == [Point { x: 825, y: 305 }]
}

test "from any pad, the marks are the last four bars' calls, judged against all that were ever made" (
  reeds: [Point; 2],
  seed: u8,
) {
  set_time_limit(120s)
  var rng = random.new(seed), ever = List<Call>()
  var chorus = seated(frogs_of(List.filled_by(6, _ => rng.between(44, 80))), edit rng)
  for now in 0..110 {
    chorus.take_places(Scenery {}, edit rng)
    ever += chorus.step([], edit rng)
    if now < 60 { continue }

    ear = pads[rng.below(pads.size)]
    audible = ever.filter(made => made.is_audible(ear, reeds))
    shown = audible.filter(made => now - made.end() < 64)
    expect chorus.marks(ear, reeds).map(mark => (mark.call, mark.is_clear))
      == shown.map(made => (made, not audible.any(other => other.clashes_with(made))))
  }
}
