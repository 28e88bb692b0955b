import json
import test_tabs { BrowserTab, becomes_true, css, open_tab, wait }
import ../helpers {
  SilentSpeaker, click_all, coming, drag_on_pond, is_listening_from, open_pond, open_saved,
  position, press_pond, spring_of, tonight,
}
import ../rules/checkpoint { Checkpoint }
import ../rules/samples { frogs_of, stones_upstream }
import ../sound/speaker { Speaker }

with test_tabs, Speaker = SilentSpeaker {}

test "a new pond lists its six from dusk on, with whom each is approaching or has chosen" {
  set_time_limit(120s)
  tab = open_pond()
  expect tab.texts(tonight) == [
    "Ivy A3 on her way", "Wren D5 on her way", "Hazel C3 on her way", "Fern A4 on her way",
    "Iris G3 on her way", "Poppy A5 on her way",
  ]

  tab.click("Begin the chorus")
  wait(11s)
  expect tab.texts(tonight)[..2] == ["Ivy A3 approaching Bruno", "Wren D5 on her way"]
  expect becomes_true(30s, () => tab.count(css(".heart")) == 1)
  expect tab.texts(tonight)[0] == "Ivy A3 chose Bruno"
}

test "a spring that was saved before the females had names gets the same six" {
  tab = open_saved(`{"year": 4, "opening": {"spring": []}}`)
  expect tab.is_visible("Dusk, year 4") and tab.count(css(".toast")) == 0
  tab.click("Wait for dawn")
  expect tab.texts(tonight) == [
    "Ivy A3 didn't come", "Wren D5 didn't come", "Hazel C3 didn't come", "Fern A4 didn't come",
    "Iris G3 didn't come", "Poppy A5 didn't come",
  ]
}

// The name and the favorite in each row.
fn who(lines: [Text]) -> List<Text> { lines.map(row => row.words().list()[..2].join(" ")) }

const first_six: List<Text> = ["Ivy A3", "Wren D5", "Hazel C3", "Fern A4", "Iris G3", "Poppy A5"]

test "at dawn, each who chose has a daughter in her place, with a favorite halfway to her mate" {
  tab = open_saved(spring_of(frogs_of([68])))
  tab.click("Begin the chorus")
  expect tab.count(coming) == 0
  tab.click("Skip to dawn")
  expect who(tab.texts(tonight)) == first_six
  expect tab.texts(coming).map(row => row.cut(' ').1 else "") == [
    "A3 daughter of Ivy and Frog 0", "E4 daughter of Wren and Frog 0",
    "E3 daughter of Hazel and Frog 0", "D4 daughter of Fern and Frog 0",
    "A3 daughter of Iris and Frog 0", "A4 daughter of Poppy and Frog 0",
  ]
}

test "a night with no males gives six strangers, and shows nobody else even for a moment" {
  tab = open_saved(`{"opening": {"spring": []}}`)
  click_all(tab, ["Wait for dawn", "Pause"])
  expect tab.is_visible("Dawn, year 1") and tab.count(coming) == 0
  tab.click("Resume")
  wait(1s)
  expect tab.texts(coming).count(row => row.ends_with(" a stranger")) == 6
}

test "the six shown at dawn are those who come, through reloads, a second tab and a skipped summer" {
  set_time_limit(120s)

  // Twelve alike leave some of the places to strangers.
  first = open_saved(spring_of(frogs_of(List.filled(12, 56))))
  click_all(first, ["Begin the chorus", "Skip to dawn"])
  settled = first.texts(coming)
  expect 0 < settled.count(row => row.ends_with("a stranger")) < 6

  first.reload()
  second = open_tab("/")
  expect first.texts(coming) == settled and second.texts(coming) == settled
  click_all(second, ["Start the summer", "Skip to autumn"])
  expect second.texts(coming) == settled and who(first.texts(tonight)) == who(settled)

  second.reload()
  second.click("Begin the chorus")
  expect second.is_visible("Night, year 2") and who(second.texts(tonight)) == who(settled)
  second.click("Skip to dawn")
  expect second.count(css(".visitor")) == 6 and who(second.texts(tonight)) == who(settled)

  click_all(first, ["New pond", "Start over"])
  for tab in [first, second] { expect who(tab.texts(tonight)) == first_six }
}

test "two tabs that reach dawn together show the same six" {
  set_time_limit(120s)
  first = open_saved(`{"opening": {"spring": []}}`)
  second = open_tab("/")
  second.set_frame_rate(10)
  for tab in [first, second] { tab.click("Wait for dawn") }

  var shown = Set<List<Text>>()
  for _ in 0..50 {
    wait(10ms)
    for tab in [first, second] {
      if tab.count(coming) > 0 { shown.add(tab.texts(coming)) }
    }
  }

  first.reload()
  expect shown.size == 1 and shown.has(first.texts(coming))
}

test "the six shown at dawn still come where nothing can be saved" {
  tab = open_tab("/")
  tab.set_storage_full(true)
  click_all(tab, ["Begin the chorus", "Skip to dawn"])
  settled = who(tab.texts(coming))
  tab.press_in("Reeds 3", "down")
  click_all(tab, ["Raise the tadpoles", "Start the summer", "Skip to autumn", "On to spring"])
  expect who(tab.texts(tonight)) == settled and settled != first_six
}

fn mind(tab: BrowserTab) -> List<Text> { tab.texts(css(".mind p, .mind li")) }

const about_shares = "Each has his share of her liking for all she hears."

test "her mind shows her favorite, then whom she likes best, and then her daughter's favorite" {
  set_time_limit(120s)
  tab = open_pond()
  tab.click("Ivy")
  expect mind(tab) == ["Ivy likes A3 best.", "She hasn't arrived yet."]

  tab.click("Begin the chorus")
  wait(11s)
  expect mind(tab) == [
    "Ivy likes A3 best.",
    "Bruno 70% clear",
    "Otis 18% clear, puffed",
    "Wick 12% clear",
    about_shares,
  ]

  expect becomes_true(30s, () => tab.count(css(".heart")) == 1)
  as_she_chose = mind(tab)
  expect as_she_chose[1].starts_with("Bruno ") and as_she_chose.size == 5
  expect as_she_chose[4] == "She chose Bruno. Her daughter will like A3."

  click_all(tab, ["Skip to dawn", "Ivy"])
  expect mind(tab) == as_she_chose
}

test "a daughter's mind names her parents, and one who hears nobody says so" {
  var six: [Profile; 6] = daughters.first_six
  six[1] = Profile {
    name: "Lark",
    favorite: 9,
    parents: daughters.Parents { mother: "Wren", father: "Bruno" },
  }

  start = Checkpoint { opening: :spring(frogs_of([20])), layout: stones_upstream, females: six }

  tab = open_saved(json.encode(start))
  click_all(tab, ["Begin the chorus", "Skip to dawn", "Lark"])
  expect mind(tab) == ["Lark, daughter of Wren and Bruno, likes E4 best.", "She hears nobody."]
  expect tab.texts(tonight)[1] == "Lark E4 listening"
}

test "her mind says who was sung over, and who was puffed" {
  set_time_limit(120s)
  tab = open_saved(spring_of(frogs_of([88, 88], is_bold: true)))
  wait(8s)
  click_all(tab, ["Begin the chorus", "Ivy"])
  wait(11s)
  expect tab.texts(css(".mind li"))
    == ["Frog 0 66% sung over, puffed", "Frog 1 34% sung over, puffed"]
}

test "a female can be picked in the pond or the list by keys, in place of a male" {
  tab = open_pond()
  click_all(tab, ["Begin the chorus", "Skip to dawn", "Gus"])
  tab.press_in(each("Female Wren", "Wren"), each("enter", "space"))
  expect mind(tab)[0] == "Wren likes D5 best." and tab.texts(css(".name.selected")) == ["Wren"]
  expect tab.count(css(".earshot")) == 0

  tab.click("Gus")
  expect mind(tab).is_empty() and tab.texts(css(".name.selected")) == ["Gus"]
}

test "a press on a female shows her mind, unless a male, reeds or a stone is there too" {
  set_time_limit(120s)
  tab = open_pond()
  click_all(tab, ["Begin the chorus", "Skip to dawn"])
  wait(1s)

  // Ivy is at (728, 326), beside Bruno, whose foot is within her ring.
  press_pond(tab, (728.0, 326.0))
  expect mind(tab)[0] == "Ivy likes A3 best."
  expect is_listening_from(tab, 7)
  press_pond(tab, (699.0, 316.0))
  expect tab.texts(css(".name.selected")) == ["Bruno"]

  (label, start) = each(("Reeds 5", (695.0, 510.0)), ("Stone 3", (775.0, 205.0)))
  drag_on_pond(tab, start, (740.0, 326.0))
  expect position(tab, label) == "translate(740 326)"
  drag_on_pond(tab, (728.0, 340.0), (408.0, 274.0))
  expect position(tab, label) == "translate(420 260)" and mind(tab).is_empty()
}

// A page's own draws never reach this fake. But each tab's are made from a seed that's drawn from
// the test's `Random` as the page loads, so this gives every tab the same luck.
data SameLuck {}

SameLuck is Random {
  fn below(self, _n: Int) -> Int { 0 }
  fn bytes(self, n: Int) -> List<u8> { List.filled(n, u8(7)) }
}

// Plays a first night in each of two browsers, and returns their screens at dawn.
fn dawns_with_and_without_looking() -> (Text, Text) {
  (watched, ignored) = (open_tab("/"), open_tab("/", browser: "another"))
  for tab in [watched, ignored] { tab.set_frame_rate(10) }
  for tab in [watched, ignored] { tab.click("Begin the chorus") }
  wait(9s)
  click_all(watched, ["Ivy", "Wren"])
  watched.press_in("Female Ivy", "enter")
  wait(2s)
  for tab in [watched, ignored] { tab.click("Skip to dawn") }
  (watched.screen(), ignored.screen())
}

test "looking at the females changes nothing in the night" with Random = SameLuck {} {
  set_time_limit(120s)
  (watched, ignored) = dawns_with_and_without_looking()
  expect watched == ignored
}

test "without the same luck, those two dawns do differ" {
  set_time_limit(120s)
  (watched, ignored) = dawns_with_and_without_looking()
  expect watched != ignored
}
