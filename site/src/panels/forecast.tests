import test_tabs { BrowserTab, css, wait }
import ../helpers { SilentSpeaker, drag_on_pond, open_summer, rows }
import ../sound/speaker { Speaker }

with test_tabs, Speaker = SilentSpeaker {}

// The label of the key that something is drawn over or under.
fn key_at(tab: BrowserTab, selector: Str) -> Text {
  box = tab.bounding_box(css(selector))
  keyboard = tab.bounding_box(css(".strip > svg"))
  share = (box.x + box.width / 2.0 - keyboard.x) / keyboard.width
  label = tab.texts(css(".key + text"))[(18.0 * share).to_int_clamped(0, 17)]
  drawn = tab.bounding_box(css(".key + text", text: label))
  expect (drawn.x + drawn.width / 2.0).is_near(box.x + box.width / 2.0, 2.0)
  label
}

fn beads(tab: BrowserTab) -> Text {
  List.filled_by(tab.count(css(".bead")), i => key_at(tab, ".bead:nth-of-type({i + 1})")).join(" ")
}

fn promised(tab: BrowserTab) -> Text {
  tab.texts(css(".summary"))[0].replace("Next spring, if they're left alone: ", "")
}

test "in an untouched summer, the keyboard promises the same from day 0 to autumn" {
  set_time_limit(180s)
  tab = open_summer()
  for label in ["Start the summer", "Pause", "Skip to autumn"] {
    expect beads(tab) == "C6 C6 C6 C6 A5 A5 A5 G5 G5 E5 D5 D5"
    expect promised(tab) == "3 ribbiters, 9 peepers." and tab.count(css(".late")) == 0
    tab.click(label)
    wait(3s)
  }

  expect beads(tab) == "C6 C6 C6 C6 A5 A5 A5 G5 G5 E5 D5 D5"
  expect promised(tab) == "3 ribbiters, 9 peepers."
}

test "a bead follows a move at once, before the start or in a pause, and then a bite" {
  set_time_limit(180s)
  tab = open_summer()
  name = tab.texts(css(".wriggler .name"))[0]
  if each(false, true) {
    for label in ["Start the summer", "Pause"] { tab.click(label) }
  }

  drag_on_pond(tab, (135.0, 305.0), (575.0, 305.0))
  expect tab.texts(css(".late span")) == ["The frost would catch:", name]
  expect promised(tab) == "3 ribbiters, 8 peepers." and tab.count(css(".bead")) == 11

  drag_on_pond(tab, (575.0, 305.0), (400.0, 305.0))
  expect key_at(tab, ".bead.followed") == "D5" and tab.texts(rows)[0] == "{name} 20 D5 0% on time"
  expect promised(tab) == "4 ribbiters, 8 peepers." and tab.count(css(".late")) == 0

  tab.press_in("Tadpole {name}", "enter")
  tab.click(css(".primary"))
  wait(1s)
  expect key_at(tab, ".bead.followed") == "C5"
}
