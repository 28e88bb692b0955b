// The player's field notebook: things to try for, and each year's winner.
import ./daughters { female_count }
import ./night { Night }
import ./voice { Millimeters, Voice }

pub table Feat | title: Str             | challenge: Str {
  giant        | "Old Man River"        | "Have a male of 85 mm or more in the chorus."
  quartet      | "Four-part harmony"    | "Have at least two each of boomers, croakers, ribbiters and peepers."
  clockwork    | "Clockwork"            | "With twelve males, have under 5% of the calls sung over."
  din          | "What a racket"        | "Have more than half of the calls sung over."
  underdog     | "Small but mighty"     | "Help a peeper to win the night against a boomer."
  sweep        | "Heartthrob"           | "See one male win all six females."
  variety      | "Someone for everyone" | "See four different males win a mate."
  matched      | "Made for each other"  | "See all six females choose a male whose natural note is their favorite."
}

fn is_achieved(feat: Feat, evening: Night) -> Bool {
  males = evening.chorus.males
  voices = males.map(male => male.frog.voice())
  (clashes, calls) = (males.sum(male => male.clashes), males.sum(male => male.calls_made))
  match feat {
    :giant => males.any(male => male.frog.size >= 85)
    :quartet => Voice.all.all(kind => voices.count(other => other == kind) >= 2)
    :clockwork => males.size == 12 and 20 * clashes < calls
    :din => 2 * clashes > calls
    :underdog => evening.winner()?.frog.voice() == :peep and voices.has(:boom)
    :sweep => males.any(male => evening.mates_of(male) == female_count)
    :variety => males.count(male => evening.mates_of(male) > 0) >= 4
    :matched => evening.females.count(
      female => evening.mate_of(female.number)?.note() == female.profile.favorite
    ) == female_count
  }
}

pub data Champion { year: Int, name: Text, size: Millimeters, mates: Int }

// `feats` has the year in which each was first achieved.
pub data Notebook { feats: Map<Feat, Int> = Map(), champions: List<Champion> = [] }

pub fn Notebook.record(edit self, year: Int, evening: Night) {
  for feat in Feat.all {
    if not @feats.has(feat) and is_achieved(feat, evening) { @feats[feat] = year }
  }

  if evening.winner() is some(male) {
    @champions.push(Champion {
      year,
      name: male.frog.name,
      size: male.frog.size,
      mates: evening.mates_of(male),
    })
  }
}
