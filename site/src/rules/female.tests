import ./voice { Note }

fn ribbit(
  caller: Int,
  note: Note,
  loudness: Int = 200,
  is_clear: Bool = true,
  is_puffed: Bool = false,
) -> Heard {
  made = Call { caller, from: pond.deepest, start: 0, voice: :ribbit, note, reach: 500, is_puffed }

  Heard { call: made, loudness, is_clear }
}

test "she prefers her own pitch, a louder call and a puffed one, but most of all a clear one" {
  female = Female { number: 0, profile: Profile { name: "Iris", favorite: 5 } }
  expect female.pick([ribbit(0, 11), ribbit(1, 6), ribbit(2, 1)]) == 1
  expect female.pick([ribbit(0, 5), ribbit(1, 5, loudness: 300), ribbit(2, 5)]) == 1
  expect female.pick([ribbit(0, 5, loudness: 300), ribbit(1, 5, is_puffed: true)]) == 1
  expect female.pick([ribbit(0, 5, is_clear: false, is_puffed: true), ribbit(1, 8)]) == 1
}
