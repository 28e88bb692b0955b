import random

fn at(x: point.X, y: point.Y = 300) -> Point { Point { x, y } }

const ribbit = Call { caller: 0, from: at(100), start: 8, voice: :ribbit, note: 12, reach: 500 }

test "a call fades with distance, and ends at its reach" {
  expect ribbit.loudness(at(100), []) == 500
  expect ribbit.loudness(at(130, y: 340), []) == 450
  expect ribbit.is_audible(at(599), []) and not ribbit.is_audible(at(600), [])
}

test "each clump of reeds in the way muffles a call" {
  expect ribbit.loudness(at(200), [at(150)]) == 70
  expect ribbit.loudness(at(200), [at(150, y: 341)]) == 70
  expect not ribbit.is_audible(at(200), [at(130), at(170)])
}

test "reeds that are 42 beside, behind or beyond its path don't" {
  expect ribbit.loudness(at(200), [at(150, y: 342), at(58), at(242)]) == 400
  expect ribbit.loudness(at(200), [at(each(59, 90, 210, 241))]) == 70
}

// Gus, who is 75 mm, on the middle pad.
const boom = Call { ..ribbit, from: at(490, y: 345), voice: :boom, note: 5, reach: 515 }

test "reeds on a caller muffle him all round, and even on his own pad" {
  reeds = [at(each(490, 485), y: 345)]
  expect boom.loudness(boom.from, reeds) == 185
  expect boom.loudness(at(520, y: 215), reeds) == 52
  expect boom.loudness(at(825, y: 305), reeds) == 0
  expect heard_from(at(825, y: 305), [boom], reeds).is_empty()
}

test "reeds count within 42 of either end of a call's path" {
  ear = at(520, y: 215)
  expect boom.loudness(ear, [at(490, y: 386)]) == 52 and boom.loudness(ear, [ear]) == 52
  expect boom.loudness(ear, [at(490, y: 387)]) == 382
}

test "a call's earshot ends at its reach, in the shadow of reeds, or at the picture's edge" {
  expect ribbit.last_heard(0.0, []) == at(599)
  expect ribbit.last_heard(0.0, [at(150)]) == at(269)
  expect ribbit.last_heard(180.0.to_radians(), []) == at(1)
}

test "calls clash only if they overlap in both time and pitch" {
  rival = Call { ..ribbit, caller: 1 }
  expect ribbit.clashes_with(Call { ..rival, start: each(7, 8, 9), note: each(10, 14) })
  expect not ribbit.clashes_with(Call { ..rival, start: each(6, 10) })
  expect not ribbit.clashes_with(Call { ..rival, note: each(9, 15) })
  expect not ribbit.clashes_with(ribbit)
}

test "a call is clear wherever its rival can't be heard" {
  calls = [ribbit, Call { ..ribbit, caller: 1, from: at(800) }]
  expect heard_from(at(200), calls, []) == [Heard { call: ribbit, loudness: 400, is_clear: true }]
  expect heard_from(at(450), calls, []).map(heard => heard.is_clear) == [false, false]
  expect heard_from(at(450), calls, [at(600)]).map(heard => heard.is_clear) == [true]
}

test "size, a stone and puffing up each carry a voice further" {
  small = Frog { id: 0, name: "Pip", traits: frog.Traits {}, size: 20, emerged_on: 30 }
  expect reach_of(small, false, false) == 350
  expect reach_of(Frog { ..small, size: 90 }, false, false) == 560
  expect reach_of(small, true, false) == 490 and reach_of(small, false, true) == 450
}

expect ribbit.cost() == 16 and Call { ..ribbit, voice: :boom, is_puffed: true }.cost() == 96

// This finds the nearest part of the path by angles, and leaves out only a clump so nearly 42 from
// it that rounding could decide it.
test "reeds muffle a call in any direction just if some part of its path is within 42 of them" (
  from: Point,
  elsewhere: Point,
  seed: u8,
) {
  var rng = random.new(seed)
  made = Call { ..ribbit, from, reach: 2000 }
  for to in [elsewhere, from.toward(elsewhere, 30), from] {
    length = F64(to.x - from.x).hypot(F64(to.y - from.y))
    for step in 0..=20 {
      on_path = from.along(from.angle_to(to), length * F64(step) / 20.0)
      clump = on_path.shifted(rng.between(-60, 60), rng.between(-60, 60))
      turn = from.angle_to(clump) - from.angle_to(to)
      out = F64(clump.x - from.x).hypot(F64(clump.y - from.y))
      (ahead, aside) = (out * turn.cos(), out * turn.sin())
      gap = aside.hypot(ahead - ahead.clamp(0.0, length))
      if gap.is_near(42.0, 0.000001) { continue }

      muffling = made.loudness(to, []) - made.loudness(to, [clump])
      expect muffling == (if gap < 42.0 { 330 } else { 0 })
    }
  }
}
