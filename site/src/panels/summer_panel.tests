import test_tabs { BrowserTab, becomes_true, css, wait }
import ../helpers { SilentSpeaker, click_all, drag_on_pond, open_summer, press_pond, rows, water }
import ../sound/speaker { Speaker }

with test_tabs, Speaker = SilentSpeaker {}

// Takes the first tadpole from (135, 305) to the deepest water, and returns his name.
fn sink_first(tab: BrowserTab) -> Text {
  name = tab.texts(css(".wriggler .name"))[0]
  for _ in 0..18 { tab.press_in("Tadpole {name}", "right") }
  name
}

test "a tadpole who's fed in the deep comes back as the biggest, deepest voice" {
  set_time_limit(120s)
  tab = open_summer()
  name = sink_first(tab)
  tab.click("Start the summer")
  for _ in 0..11 {
    tab.press_in("Tadpole {name}", "enter")
    wait(4800ms)
  }

  expect tab.texts(css(".verdict")) == ["12 frogs will sing next spring."]
  expect Speaker.play.calls.all(played => played.args.mixed.sound is :bubble(_))
  names = tab.texts(css(".froglet .name")).sorted()

  tab.click("On to spring")
  wait(8s)
  expect tab.is_visible("Dusk, year 2") and tab.texts(css(".singer .name")).sorted() == names
  expect tab.texts(rows)[11] == "{name} 90 A2 71%"
  tab.click("Begin the chorus")
  wait(300ms)
  expect Speaker.play.calls.count(played => played.args.mixed.sound == :call(:boom, 1, false)) == 1
}

test "one who's left unfed there doesn't come back" {
  tab = open_summer()
  name = sink_first(tab)
  tab.click("Start the summer")
  tab.click("Skip to autumn")
  expect tab.texts(css(".verdict")) == ["11 frogs will sing next spring."]
  expect tab.has_text(css(".advice"), "too soon for 1 tadpole.") and tab.is_visible("Day 90 of 90")

  tab.click("On to spring")
  singers = tab.texts(css(".singer .name"))
  expect singers.size == 11 and not singers.has(name)
}

test "the days wait until the summer is started" {
  set_time_limit(120s)
  tab = open_summer()
  wait(5s)
  expect tab.is_visible("Day 0 of 90") and Speaker.hush.calls.size == 1
  tab.click("Start the summer")
  wait(6600ms)
  expect tab.is_visible("Day 10 of 90")
}

test "food goes only on water and only from the pouch, and dragging a tadpole drops none" {
  set_time_limit(120s)
  tab = open_summer()
  drag_on_pond(tab, (135.0, 305.0), (700.0, 250.0))
  press_pond(tab, (300.0, 20.0))
  expect tab.is_visible("That's dry land. Drop food on the water.")
    and tab.count(css(".crumb")) == 0
  expect tab.attribute(css(".pouch"), "aria-label") == "5 of 5 pinches of food"

  for _ in 0..6 { press_pond(tab, (600.0, 380.0)) }
  expect tab.count(css(".crumb")) == 20 and tab.count(css(".pouch .full")) == 0
  expect tab.is_visible("Your pouch is empty. It refills as the days pass.")

  tab.click("Start the summer")
  wait(4s)
  expect tab.count(css(".pouch .full")) == 1
}

fn expect_excuse(tab: BrowserTab, place: (F64, F64), excuse: Str) {
  expect becomes_true(5s, () => tab.count(css(".toast")) == 0)
  press_pond(tab, place)
  expect tab.is_visible(excuse) and tab.count(css(".toast")) == 1
}

test "a press on either stream says that it would carry the food off, and costs no pinch" {
  set_time_limit(120s)
  tab = open_summer()
  for (x, y, excuse) in [
    (915.0, 515.0, "The stream would carry it off. Drop food in the pond."),
    (74.0, 111.0, "The stream would carry it off. Drop food in the pond."),
    (300.0, 20.0, "That's dry land. Drop food on the water."),
  ] {
    expect_excuse(tab, (x, y), excuse)
  }

  expect tab.count(css(".pouch .full")) == 5 and tab.count(css(".crumb")) == 0
  press_pond(tab, (600.0, 380.0))
  expect tab.count(css(".pouch .full")) == 4
}

test "the table follows each tadpole's growth, and one who's late has no note" {
  set_time_limit(120s)
  tab = open_summer()
  for i, note in ["C6", "C6", "C6", "C6", "A5", "A5", "A5", "G5", "G5", "E5", "D5", "D5"] {
    expect tab.texts(rows)[i].ends_with(" 20 {note} 0% on time")
  }

  name = sink_first(tab)
  expect tab.texts(rows)[0] == "{name} 20 none 0% late"
  expect tab.has_text(css(".portrait"), "in the cold deep, and needs food or warmer water")

  // Unfed in the deepest water, he gains 0.08 mm and 0.24% in each beat. This is 106 of them.
  tab.click("Start the summer")
  wait(17s)
  expect tab.texts(rows)[0] == "{name} 28 none 25% late"

  tab.click("Skip to autumn")
  expect tab.texts(rows)[0] == "{name} 48 none 86% lost"
  expect tab.count(css(".bead")) == 11 and tab.count(css(".bead.grown")) == 11
  expect tab.texts(css(".late span")) == ["Lost to the frost:", name]
}

test "the place is refused before the empty pouch is, and autumn before either" {
  set_time_limit(120s)
  tab = open_summer()
  stream = (915.0, 515.0)
  land = (300.0, 20.0)
  pool = (600.0, 380.0)
  for _ in 0..5 { press_pond(tab, pool) }
  expect_excuse(tab, stream, "The stream would carry it off. Drop food in the pond.")
  expect_excuse(tab, land, "That's dry land. Drop food on the water.")
  expect_excuse(tab, pool, "Your pouch is empty. It refills as the days pass.")

  click_all(tab, ["Start the summer", "Skip to autumn"])
  for place in [stream, land, pool] { expect_excuse(tab, place, "The summer is over.") }
}

test "an untouched twelve are all grown by day 80, and a frog on the bank can't be dragged" {
  set_time_limit(120s)
  tab = open_summer()
  click_all(tab, ["Start the summer", "Skip to autumn"])
  expect tab.is_visible("All grown by day 80")
  expect tab.texts(rows).map(row => row.words().list()[1]).join(" ")
    == "24 25 26 27 28 29 31 32 34 37 40 43"

  wait(8s)
  bank = nursery.spot_on_bank(0)
  on_bank = css(".froglet[style*='{bank.x}px {bank.y}px']")
  drag_on_pond(tab, (F64(bank.x), F64(bank.y)), (575.0, 305.0))
  expect tab.count(on_bank) == 1
  expect tab.texts(css(".portrait"))[0].ends_with("He left the water on day 34.")
}
