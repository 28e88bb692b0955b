import random
import test_tabs { BrowserTab, css, wait }
import ../helpers { SilentSpeaker, open_pond, open_saved, spring_of }
import ../rules/frog { Frog, Traits }
import ../rules/samples { frogs_of }
import ../sound/speaker { Speaker }
import ../rules/night
import ../rules/daughters
import ../rules/scenery

with test_tabs, Speaker = SilentSpeaker {}

test "the opening calls all clash, and then the males find their gaps" {
  set_time_limit(120s)
  tab = open_pond()
  expect tab.count(css(".mark")) == 0
  tab.click("Begin the chorus")
  wait(300ms)
  expect tab.texts(css(".summary")) == ["You hear 7 of 7 males, and 0% of the calls are clear."]
  expect tab.count(css(".mark.clashing")) == 7

  // Pip's peep is one beat of tonight's highest note, and Gus's boom is four of its lowest.
  expect tab.count(css(`.mark[x="0"][y="5"][width="12"]`)) == 1
  expect tab.count(css(`.mark[x="0"][y="113"][width="54"]`)) == 1

  wait(30s)
  expect tab.texts(css(".summary")) == ["You hear 7 of 7 males, and 100% of the calls are clear."]
  expect tab.count(css(".mark.clashing")) == 0
}

test "the score has just the calls that were played" {
  tab = open_pond()
  tab.click("Listen from lily pad 1")
  tab.click("Begin the chorus")
  wait(300ms)

  // Only Sedge, Gus and Pip are within their reach of this pad, and no two of them are rivals.
  expect tab.texts(css(".summary")) == ["You hear 3 of 7 males, and 100% of the calls are clear."]
  expect tab.count(css(".mark")) == 3 and Speaker.play.calls.size == 3
}

test "reeds in front of the player's pad take calls out of both the sound and the score" {
  tab = open_pond()
  tab.click("Listen from lily pad 1")

  // This puts the clump at (213, 377), in the way of Gus and Pip.
  for key in ["right", "right", "up", "up"] { tab.press_in("Reeds 2", key) }
  tab.click("Begin the chorus")
  wait(300ms)
  expect Speaker.play.calls.map(played => played.args.mixed.sound) == [:call(:ribbit, 13, false)]
  expect tab.count(css(".mark")) == 1
}

fn opening_chord(frogs: [Frog]) -> BrowserTab {
  tab = open_saved(spring_of(frogs))
  wait(8s)
  tab.click("Begin the chorus")
  wait(300ms)
  tab
}

test "a red mark stays red until it scrolls off, and the percentage goes by the marks" {
  set_time_limit(120s)
  tab = opening_chord(frogs_of([76, 76, 76, 76, 76]))
  wait(12s)

  // These are the calls of the second bar, which are about to scroll off.
  var reds = List.filled_by(16, i => tab.count(css(".mark.clashing[x='{(16 + i) * 14}']")))
  expect reds.sum() > 0
  for _ in 0..26 {
    wait(160ms)
    for i, edit red in reds {
      if red == 0 { continue }
      if tab.count(css(".mark[x='{(16 + i) * 14}']")) == 0 { red = 0 }
      expect tab.count(css(".mark.clashing[x='{(16 + i) * 14}']")) == red
    }

    percent = 100 * tab.count(css(".mark:not(.clashing)")) / tab.count(css(".mark"))
    expect tab.has_text(css(".summary"), " {percent}% of the calls are clear.")
  }

  expect reds.sum() == 0
}

test "the oldest call is red though the one that sang over it has gone, and 30% are clear" {
  var evening = night.Night(frogs_of([76, 76, 76, 76, 76]), daughters.first_six)
  var rng = random.new(1)
  evening.begin()
  for _ in 0..142 { _ = evening.step(scenery.Scenery {}, edit rng) }
  marks = evening.chorus.marks(scenery.pads[6], scenery.Scenery {}.reeds)
  expect marks.size == 20 and marks[0].call.start == 76 and not marks[0].is_clear
  expect summary(marks, evening.chorus) == "You hear 5 of 5 males, and 30% of the calls are clear."
}

fn marks_at(tab: BrowserTab, y: Int) -> Int { tab.count(css(".mark[y='{y - 3}']")) }

test "a brood of peepers is spread over the score's height" {
  tab = opening_chord(frogs_of([20, 24, 28, 32]))
  expect tab.texts(css(".score text")) == ["G5", "A5", "C6", "D6"]
  expect [8, 44, 80, 116].all(y => marks_at(tab, y) == 1)
}

test "a lone note is in the middle, unless he's bold and needs room to puff up" {
  is_bold = each(false, true)
  tab = opening_chord(frogs_of([90], is_bold: is_bold))
  expect tab.texts(css(".score text")).join(" ") == (if is_bold { "G2 A2" } else { "A2" })
  expect marks_at(tab, if is_bold { 8 } else { 62 }) == 1
}

type Brood = List<(voice.Millimeters, Bool)> where it.size <= 12

test "in any chorus, each call is inside the score, and its labels have room" (brood: Brood) {
  var frogs = frogs_of(brood.map(one => one.0)), rng = random.new(1)
  for i, edit one in frogs { one.traits.is_bold = brood[i].1 }
  var evening = night.Night(frogs, daughters.first_six)
  compass = compass_of(evening.chorus)
  evening.begin()
  for _ in 0..100 {
    for made in evening.step(scenery.Scenery {}, edit rng) {
      expect 8 <= compass.y_of(made.note) <= 116
    }
  }

  heights = compass.labeled().map(note => compass.y_of(note))
  for i in 1..heights.size { expect heights[i - 1] - heights[i] >= 16 }
}

test "on a phone, the score keeps its height, and its labels their size" {
  set_time_limit(120s)
  tab = opening_chord(frogs_of([20, 90]))
  tab.resize(390, 800)
  (top, bottom) = (tab.bounding_box(css(".mark[y='5']")), tab.bounding_box(css(".mark[y='113']")))
  expect (bottom.y - top.y).is_near(108.0, 0.5) and top.height >= 5.9 and top.width >= 4.0

  label = tab.bounding_box(css(".score text", text: "A2"))
  expect label.height >= 13.0 and label.x + label.width <= 382.0
  expect (label.y + label.height / 2.0).is_near(bottom.y + 3.0, 2.0)
}

test "pressing a name outlines just that male's marks, and pressing it again outlines none" {
  tab = open_saved(spring_of([
    Frog { id: 0, name: "Burl", traits: Traits {}, size: 88, emerged_on: 80 },
    Frog { id: 1, name: "Nib", traits: Traits {}, size: 48, emerged_on: 30 },
  ]))
  wait(8s)
  tab.click("Begin the chorus")
  wait(2s)
  tab.click("Pause")
  expect tab.count(css(".mark")) == 3

  (outlined, long) = (css(".mark.selected"), css(".mark.selected[width='54']"))
  tab.click("Burl")
  expect tab.count(outlined) == 1 and tab.count(long) == 1
  tab.click("Nib")
  expect tab.count(outlined) == 2 and tab.count(long) == 0 and tab.count(css(".earshot")) == 1
  tab.click("Nib")
  expect tab.count(outlined) == 0 and tab.count(css(".earshot")) == 0
  expect tab.has_text(css(".advice"), "Females come from downstream.")
}
