import json
import test_tabs { BrowserTab, css, open_tab, wait }
import ../helpers { SilentSpeaker, click_all, open_saved, position, rows }
import ../rules/checkpoint { Checkpoint }
import ../rules/notebook { Champion }
import ../rules/point { Point }
import ../rules/samples { frogs_of }
import ../rules/scenery { Scenery }
import ../sound/speaker { Speaker }

with test_tabs, Speaker = SilentSpeaker {}

const unreadable = "Your saved pond couldn't be read, so this is a new pond."
const put_back = "Your saved pond had a stone out of place, so all three stones were put back."
const cut_short = `{"year": 4, "opening": {"spr`

fn notices(tab: BrowserTab) -> List<Text> {
  words: List<Text> = [unreadable, put_back]
  words.filter(notice => tab.is_visible(notice))
}

fn expect_layout(tab: BrowserTab, expected: Scenery) {
  for i, place in expected.stones {
    expect position(tab, "Stone {i + 1}") == "translate({place.x} {place.y})"
  }

  for i, place in expected.reeds {
    expect position(tab, "Reeds {i + 1}") == "translate({place.x} {place.y})"
  }
}

const first_stones = [Point { x: 300, y: 165 }, Point { x: 505, y: 520 }, Point { x: 775, y: 205 }]
const piled = [Point { x: 775, y: 205 }; 3]

fn fourth_year(stones: [Point; 3]) -> Checkpoint {
  var start = Checkpoint { year: 4, opening: :spring(frogs_of([30, 50, 80])) }
  start.layout.stones = stones
  start.layout.reeds[2] = Point { x: 420, y: 260 }
  start.book.feats[:giant] = 2
  start.book.feats[:din] = 3
  start.book.champions.push(Champion { year: 3, name: "Burl", size: 88, mates: 4 })
  start
}

test "a save that can't be read gives a new pond" {
  tab = open_saved(`{"year": "many"}`)
  expect tab.is_visible("Dusk, year 1") and tab.count(rows) == 7
}

test "a save that's cut short has a notice until the chorus begins" {
  tab = open_saved(cut_short)
  expect tab.is_visible("Dusk, year 1") and notices(tab) == [unreadable]
  tab.press_in("Reeds 3", "down")
  wait(1m)
  expect notices(tab) == [unreadable]
  tab.click("Begin the chorus")
  expect notices(tab).is_empty()
}

test "three stones on one spot are put back, with a notice, and the rest is kept" {
  tab = open_saved(json.encode(fourth_year(piled)))
  expect tab.is_visible("Dusk, year 4") and tab.is_visible("Notebook 2/8")
  expect tab.texts(css(".singer .name")) == ["Frog 2", "Frog 1", "Frog 0"]
  expect_layout(tab, fourth_year(first_stones).layout)
  expect notices(tab) == [put_back]
}

test "any save that can't be read has a notice as it's opened, but a page that's open plays on" {
  set_time_limit(120s)
  whole = json.encode(fourth_year(first_stones))
  tab = open_saved(whole)
  tab.store(:local, "pond", each("", "frogs", "[]", `{"year": 0}`, whole[..whole.size - 1]))
  expect tab.is_visible("Dusk, year 4") and notices(tab).is_empty()
  tab.reload()
  expect tab.is_visible("Dusk, year 1") and notices(tab) == [unreadable]
}

// A save reaches a page as that opens, or else is stored while it's open.
fn given_save(save: Str) -> BrowserTab {
  if each(true, false) { return open_saved(save) }

  tab = open_saved(`{"year": 2}`)
  tab.store(:local, "pond", save)
  tab
}

test "a save's stones are put back, with a notice, just if one is ashore or within 64 of a perch" {
  set_time_limit(120s)
  (x, y, is_misplaced) = each(
    (60, 305, false),
    (45, 305, true),
    (420, 314, false),
    (420, 313, true),
    (554, 345, false),
    (553, 345, true),
  )

  var stones = [Point { x, y }, Point { x: 420, y: 250 }, Point { x: 775, y: 205 }]
  stones.swap(0, each(0, 2))
  tab = given_save(json.encode(fourth_year(stones)))
  expected = fourth_year(if is_misplaced { first_stones } else { stones })
  expect notices(tab) == (if is_misplaced { [put_back] } else { [] })
  expect_layout(tab, expected.layout)
  expect tab.is_visible("Dusk, year 4") and tab.stored(:local, "pond") == json.encode(expected)
}

test "a notice can be dismissed, and doesn't outlast the pond that it's about" {
  tab = open_saved(each(Text(cut_short), json.encode(fourth_year(piled))))
  expect notices(tab).size == 1
  ways: List<List<Str>> = [["OK"], ["Dismiss"], ["New pond", "Start over"]]
  click_all(tab, ways[each(0..3)])
  wait(1s)
  expect notices(tab).is_empty()
}

test "a first visit has no notice, and nor has any save that the page wrote" {
  set_time_limit(120s)
  (tab, other) = (open_tab("/"), open_tab("/"))
  expect notices(tab).is_empty()

  // This pushes a stone against the shore.
  for _ in 0..6 { tab.press_in("Stone 3", "right") }
  visits: List<List<Str>> = [
    ["Begin the chorus"],
    ["Begin the chorus", "Skip to dawn"],
    ["Start the summer", "Skip to autumn"],
  ]
  for presses in visits {
    click_all(tab, presses)
    tab.reload()
    expect notices(tab).is_empty() and notices(other).is_empty()
  }

  expect tab.is_visible("Dusk, year 2")
  expect position(tab, "Stone 3") != "translate(775 205)"
}

test "stones are put back, with a notice, even where that can't be saved" {
  tab = open_saved(json.encode(fourth_year(piled)), is_storage_full: true)
  expect tab.is_visible("Dusk, year 4") and notices(tab) == [put_back]
  expect_layout(tab, fourth_year(first_stones).layout)
}

// As the page wrote it before the females had names, but with a shorter clutch.
const old_summer = `{"year":4,"opening":{"summer":[`
  + `{"name":"Lento","traits":{"hue":171,"is_bold":false},"father":"Burl"},`
  + `{"name":"Hob","traits":{"hue":179,"is_bold":true},"father":"Burl"}]},`
  + `"layout":{"stones":[{"x":420,"y":250},{"x":505,"y":520},{"x":775,"y":205}],`
  + `"reeds":[{"x":125,"y":250},{"x":165,"y":425},{"x":420,"y":260},{"x":570,"y":105},{"x":695,"y":510}]},`
  + `"book":{"feats":[["giant",2],["din",3]],"champions":[{"year":3,"name":"Burl","size":88,"mates":4}]}}`

test "an older summer's save loses nothing, has no notice, and brings Ivy and the other five" {
  tab = open_saved(old_summer)
  expect tab.is_visible("Summer, year 4") and tab.is_visible("Notebook 2/8")
  expect tab.texts(css(".wriggler .name")) == ["Lento", "Hob"] and notices(tab).is_empty()
  six: List<Text> = ["Ivy", "Wren", "Hazel", "Fern", "Iris", "Poppy"]
  expect tab.texts(css(".whose")) == six

  click_all(tab, ["Start the summer", "Skip to autumn", "On to spring"])
  expect tab.is_visible("Dusk, year 5") and tab.texts(css(".tonight td button")) == six
  expect_layout(
    tab,
    fourth_year([Point { x: 420, y: 250 }, first_stones[1], first_stones[2]]).layout,
  )
  tab.click("Notebook 2/8")
  expect tab.texts(css(".champions li")) == ["Burl 88 mm, chosen by 4 females Year 3"]
}
