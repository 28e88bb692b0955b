import ./lineage
import ./voice { Note }

fn ribbit(
  caller: Int,
  note: Note,
  loudness: Int = 200,
  is_clear: Bool = true,
  is_puffed: Bool = false,
) -> Heard {
  made = Call { caller, from: pond.deepest, start: 0, voice: :ribbit, note, reach: 500, is_puffed }

  Heard { call: made, loudness, is_clear }
}

test "she prefers her own pitch, a louder call, a puffed one, and a clear one that's near her pitch" {
  female = Female { number: 0, profile: Profile { name: "Iris", favorite: 5 } }
  expect female.pick([ribbit(0, 11), ribbit(1, 6), ribbit(2, 1)]) == 1
  expect female.pick([ribbit(0, 5), ribbit(1, 5, loudness: 300), ribbit(2, 5)]) == 1
  expect female.pick([ribbit(0, 5, loudness: 300), ribbit(1, 5, is_puffed: true)]) == 1
  expect female.pick([ribbit(0, 5, is_clear: false, is_puffed: true), ribbit(1, 6)]) == 1
  expect female.pick([ribbit(0, 5, is_clear: false, is_puffed: true), ribbit(1, 8)]) == 0
}

test "her taste falls by 3 for each key from her favorite, on either side, and stops at 2" {
  fern = Female { number: 0, profile: daughters.first_six[3] }
  tastes = List.filled_by(11, i => fern.appeal_of(ribbit(0, 6 + i)) / (4 * 450 * 8))
  expect tastes == [2, 2, 3, 6, 9, 12, 9, 6, 3, 2, 2]
}

// Her body is drawn 22 wide, and a far place may be pushed some way along the shore.
test "wherever a male sits, the six have places of their own in the water beside him" {
  set_time_limit(120s)
  for x in 0..=point.width by 8 {
    for y in 0..=point.height by 8 {
      male = Male {
        number: 0,
        frog: lineage.founders[0],
        place: pond.afloat(Point { x, y }),
        energy: 0,
      }

      spots = List.filled_by(
        6,
        number => Female { number, profile: daughters.first_six[number] }.spot_beside(male),
      )
      for i, spot in spots {
        expect pond.is_water(spot.toward(pond.deepest, -10))
          and 50 <= spot.distance(male.place) <= 120
        expect spots[..i].all(other => other.distance(spot) >= 22)
      }
    }
  }
}
