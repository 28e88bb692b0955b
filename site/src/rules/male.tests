// At 48 mm he's a ribbiter, who sings note 11 for two beats in every eight.
fn ribbiter(is_bold: Bool = false) -> Male {
  body = Frog { id: 0, name: "Otis", traits: frog.Traits { is_bold }, size: 48, emerged_on: 30 }
  Male {
    number: 0,
    frog: body,
    place: Point { x: 100, y: 300 },
    energy: 1000,
    perch: :pad(0),
    is_seated: true,
  }
}

const rival = Call {
  caller: 1,
  from: Point { x: 400, y: 300 },
  start: 0,
  voice: :ribbit,
  note: 11,
  reach: 450,
}

// He calls on the first beat, and then reacts to these other calls.
fn after_meeting(
  calls: [Call],
  reeds: [Point] = [],
  whim: Whim = 0,
  is_bold: Bool = false,
) -> Male {
  var male = ribbiter(is_bold: is_bold)
  _ = male.sing(0)
  male.listen(2, calls, reeds, whim)
  male
}

test "he calls once a period, and pays for each call" {
  var male = ribbiter(), starts = List<Int>()
  for now in 0..20 {
    if male.sing(now) is some(made) { starts.push(made.start) }
  }

  expect starts == [0, 8, 16] and male.energy == 1000 - 3 * 16 and male.calls_made == 3
}

test "if he moves at all, it's to a clear gap" (whim: Whim) {
  // The rivals fill beats 0, 1, 2, 3, 6 and 7, which leaves room only at 4.
  male = after_meeting(
    [Call { ..rival, caller: 2, start: -6 }, Call { ..rival, caller: 3, start: -2 }, rival],
    whim: whim,
  )
  expect male.cue == (if whim % 100 < 55 { 4 } else { 0 })
  expect male.clashes == 1 and male.is_seated
}

test "he ignores a male who's too far off, behind reeds or of another pitch" {
  undisturbed = after_meeting([])
  expect after_meeting([rival]).cue != undisturbed.cue
  expect after_meeting([Call { ..rival, reach: 300 }]) == undisturbed
  expect after_meeting([rival], reeds: [Point { x: 250, y: 300 }]) == undisturbed
  expect after_meeting([Call { ..rival, note: 14 }]) == undisturbed
}

test "with no gap at all, he may leave his spot" {
  male = after_meeting([-6, -4, -2, 0].map(start => Call { ..rival, caller: 1 - start, start }))
  expect male.perch is none and not male.is_seated
}

test "the beats that a rival has given up are free again" {
  male = after_meeting([-6, -4, -2, 0].map(start => Call { ..rival, start }))
  expect male.is_seated and male.cue == 2
}

test "a bold male holds his beat and puffs up until he tires, and then recovers" {
  var male = after_meeting([rival], is_bold: true), notes = List<Note>()
  expect male.mood == :puffed and male.cue == 0

  // He has 984 left, which pays for twenty calls at 48.
  for now in 2..=168 {
    if male.sing(now) is some(made) { notes.push(made.note) }
  }

  expect notes.size == 20 and notes.all(note => note == 10)
  expect male.mood == :resting and male.energy == 24

  for now in 169..240 { expect male.sing(now) is none }
  expect male.sing(240) is some(Call { note: 11, is_puffed: false, .. })
}
