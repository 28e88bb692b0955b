import json
import random
import test_tabs { BrowserTab, css, wait }
import ../helpers { SilentSpeaker, click_all, coming, drag_on_pond, open_saved, open_summer, rows }
import ../rules/checkpoint { Checkpoint }
import ../rules/lineage
import ../sound/speaker { Speaker }

with test_tabs, Speaker = SilentSpeaker {}

// The label of the key that something is drawn over or under.
fn key_at(tab: BrowserTab, selector: Str) -> Text {
  box = tab.bounding_box(css(selector))
  keyboard = tab.bounding_box(css(".strip > svg"))
  share = (box.x + box.width / 2.0 - keyboard.x) / keyboard.width
  label = tab.texts(css(".key + text"))[(18.0 * share).to_int_clamped(0, 17)]
  drawn = tab.bounding_box(css(".key + text", text: label))
  expect (drawn.x + drawn.width / 2.0).is_near(box.x + box.width / 2.0, 2.0)
  label
}

fn beads(tab: BrowserTab) -> Text {
  List.filled_by(tab.count(css(".bead")), i => key_at(tab, ".bead:nth-of-type({i + 1})")).join(" ")
}

fn promised(tab: BrowserTab) -> Text {
  tab.texts(css(".summary"))[0].replace("Next spring, if they're left alone: ", "")
}

test "in an untouched summer, the keyboard promises the same from day 0 to autumn" {
  set_time_limit(180s)
  tab = open_summer()
  for label in ["Start the summer", "Pause", "Skip to autumn"] {
    expect beads(tab) == "C6 C6 C6 C6 A5 A5 A5 G5 G5 E5 D5 D5"
    expect promised(tab) == "3 ribbiters, 9 peepers." and tab.count(css(".late")) == 0
    tab.click(label)
    wait(3s)
  }

  expect beads(tab) == "C6 C6 C6 C6 A5 A5 A5 G5 G5 E5 D5 D5"
  expect promised(tab) == "3 ribbiters, 9 peepers."
}

test "a bead follows a move at once, before the start or in a pause, and then a bite" {
  set_time_limit(180s)
  tab = open_summer()
  name = tab.texts(css(".wriggler .name"))[0]
  if each(false, true) { click_all(tab, ["Start the summer", "Pause"]) }

  drag_on_pond(tab, (135.0, 305.0), (575.0, 305.0))
  expect tab.texts(css(".late span")) == ["The frost would catch:", name]
  expect promised(tab) == "3 ribbiters, 8 peepers." and tab.count(css(".bead")) == 11

  drag_on_pond(tab, (575.0, 305.0), (400.0, 305.0))
  expect key_at(tab, ".bead.selected") == "D5" and tab.texts(rows)[0] == "{name} 20 D5 0% on time"
  expect promised(tab) == "4 ribbiters, 8 peepers." and tab.count(css(".late")) == 0

  tab.press_in("Tadpole {name}", "enter")
  tab.click(css(".primary"))
  wait(1s)
  expect key_at(tab, ".bead.selected") == "C5"
}

// Each female's name, and the key that her mark points to.
fn wishes(tab: BrowserTab) -> List<Text> {
  names = tab.texts(css(".whose"))
  List.filled_by(names.size, i => "{names[i]} {key_at(tab, ".wish:nth-child({i + 1}) .pointer")}")
}

fn summer_for(females: Six) -> BrowserTab {
  var rng = random.new(1)
  open_saved(json.encode(Checkpoint { opening: :summer(lineage.spawn([], edit rng)), females }))
}

test "the keyboard marks each favorite by name, and shows who has nobody heading for hers" {
  set_time_limit(120s)
  tab = summer_for(daughters.first_six)
  expect wishes(tab) == ["Ivy A3", "Wren D5", "Hazel C3", "Fern A4", "Iris G3", "Poppy A5"]
  expect tab.texts(css(".unmatched .whose")) == ["Ivy", "Hazel", "Fern", "Iris"]
  expect tab.texts(css(".outlook")) == ["△ Nobody is heading for her note: Ivy, Hazel, Fern, Iris."]

  // One whom the frost would catch at 48 mm doesn't count for Fern, and those who have grown do
  // count.
  drag_on_pond(tab, (135.0, 305.0), (575.0, 305.0))
  click_all(tab, ["Start the summer", "Skip to autumn"])
  expect tab.texts(css(".unmatched .whose")) == ["Ivy", "Hazel", "Fern", "Iris"]
}

test "after a night, the marks are those of the six who were shown at dawn" {
  set_time_limit(120s)
  tab = open_saved("\{}")
  click_all(tab, ["Begin the chorus", "Skip to dawn"])
  settled = tab.texts(coming).map(row => row.words().list()[..2].join(" "))
  tab.click("Raise the tadpoles")
  expect wishes(tab) == settled and settled.size == 6
}

fn six_who_like(favorites: [voice.Key; 6]) -> Six {
  var six: [Profile; 6] = daughters.first_six
  for i, name in ["Willow", "Bryony", "Myrtle", "Dahlia", "Clover", "Zinnia"] {
    six[i] = Profile { name, favorite: favorites[i] }
  }

  six
}

test "the keyboard says so when every female has somebody" {
  tab = summer_for(six_who_like([13, 14, 15, 16, 17, 17]))
  expect tab.texts(css(".outlook")) == ["Each female has somebody heading for her note."]
  expect tab.count(css(".unmatched")) == 0
}

test "on a phone or a desk, the keys and marks are at full size, and no two overlap" {
  set_time_limit(180s)
  six = six_who_like(each([1, 1, 2, 3, 5, 9], [12, 14, 15, 16, 18, 18]))
  tab = summer_for(six)
  for width in [390, 1000, 1280] {
    tab.resize(width, 800)
    expect wishes(tab) == six.map(one => "{one.name} {voice.note_name(one.favorite)}")

    strip = tab.bounding_box(css(".strip"))
    boxes = (
      tab.texts(css(".key + text")).map(label => css(".key + text", text: label))
        + six.map(one => css(".whose", text: one.name))
        + List.filled_by(6, i => css(".wish:nth-child({i + 1}) .pointer"))
    ).map(target => tab.bounding_box(target))
    for i, box in boxes {
      expect box.height >= 12.0 and strip.x <= box.x and box.x + box.width <= strip.x + strip.width
      expect not boxes[..i].any(other => other.overlaps(box))
    }
  }
}
