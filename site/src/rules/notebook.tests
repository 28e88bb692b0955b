import random
import ./daughters { first_six }
import ./female { Female }
import ./night { replace_females }
import ./samples { frogs_of, whole_night }
import ./scenery { Scenery }

test "a feat keeps the year in which it was first achieved" {
  var book = Notebook {}
  book.record(2, whole_night([84], 1))
  book.record(3, whole_night([], 1))
  book.record(4, whole_night([85], 1))
  expect book.feats.map((feat, year) => (feat, year)) == [(Feat.sweep, 2), (Feat.giant, 4)]
  expect book.champions.map(one => (one.year, one.size, one.mates)) == [(2, 84, 6), (4, 85, 6)]
}

test "a spread of sizes sings like clockwork, and a crowd of one size makes a racket" {
  spread = whole_night([23, 28, 34, 40, 46, 52, 58, 64, 70, 76, 83, 90], 1)
  crowd = whole_night(List.filled(12, 30), 1)
  feats = [Feat.quartet, Feat.clockwork, Feat.din, Feat.underdog]
  expect is_achieved(:variety, spread)
  expect feats.filter(feat => is_achieved(feat, spread)) == [:quartet, :clockwork]
  expect feats.filter(feat => is_achieved(feat, crowd)) == [:din]
}

test "the feats that take some luck can be achieved, but aren't every night" {
  set_time_limit(120s)
  crowded_boomers =
    List.filled_by(20, seed => whole_night([34, 80, 80, 80, 80, 80, 80, 80, 80, 80], u8(seed)))
  expect 0 < crowded_boomers.count(evening => is_achieved(:underdog, evening)) < 20

  wild = List.filled_by(20, seed => whole_night([24, 30, 41, 44, 49, 68, 75], u8(seed)))
  expect 0 < wild.count(evening => is_achieved(:variety, evening)) < 20
}

test "a male on each favorite can earn \"Made for each other\", and a night with no males doesn't" {
  nights = List.filled_by(8, seed => whole_night([68, 40, 84, 48, 72, 28], u8(seed)))
  expect 0 < nights.count(evening => is_achieved(:matched, evening)) < 8
  expect not is_achieved(:matched, whole_night([], 1))
}

test "six who each choose a male born to their favorite are made for each other, puffed or not" {
  // Each has a rival, and all are bold. Iris chooses the 72 mm male, the 68 mm one or nobody.
  var night = Night(frogs_of([68, 40, 84, 48, 72, 28, 24, 80], is_bold: true), first_six)
  var rng = random.new(1)
  night.begin()
  for _ in 0..40 { _ = night.step(Scenery {}, edit rng) }
  expect night.chorus.males[..6].any(male => male.mood == :puffed)

  iris: female.Interest = each(:chose(4), :chose(0), :approaching(4, 15), :listening)
  replace_females(edit night, List.filled_by(6, number => Female {
    number,
    profile: first_six[number],
    interest: if number == 4 { iris } else { :chose(number) },
  }))

  var book = Notebook {}
  book.record(1, night)
  expect book.feats.has(:matched) == (iris == :chose(4))
}
