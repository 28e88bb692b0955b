import ./call { Call }
import ./daughters { first_six }
import ./pond
import ./voice { Note }

fn ribbit(
  caller: Int,
  note: Note,
  loudness: Int = 200,
  is_sung_over: Bool = false,
  is_puffed: Bool = false,
) -> Impression {
  made = Call { caller, from: pond.deepest, start: 0, voice: :ribbit, note, reach: 500, is_puffed }

  Impression { call: made, loudness, is_sung_over }
}

// The male that Iris, who likes note 5, ranks first.
fn pick(impressions: [Impression]) -> Int { rank(impressions, 5)[0].male }

test "she prefers her own pitch, a louder call, a puffed one, and a clear one that's near her pitch" {
  expect pick([ribbit(0, 11), ribbit(1, 6), ribbit(2, 1)]) == 1
  expect pick([ribbit(0, 5), ribbit(1, 5, loudness: 300), ribbit(2, 5)]) == 1
  expect pick([ribbit(0, 5, loudness: 300), ribbit(1, 5, is_puffed: true)]) == 1
  expect pick([ribbit(0, 5, is_sung_over: true, is_puffed: true), ribbit(1, 6)]) == 1
  expect pick([ribbit(0, 5, is_sung_over: true, is_puffed: true), ribbit(1, 8)]) == 0
}

test "her taste falls by 3 for each key from her favorite, on either side, and stops at 2" {
  fern = first_six[3]
  tastes = List.filled_by(11, i => appeal_of(ribbit(0, 6 + i), fern.favorite) / (4 * 450 * 8))
  expect tastes == [2, 2, 3, 6, 9, 12, 9, 6, 3, 2, 2]
}
