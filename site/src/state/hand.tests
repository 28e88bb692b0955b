import test_tabs { css }
import ../helpers { SilentSpeaker, click_all, drag_on_pond, open_pond, position, water }
import ../sound/speaker { Speaker }

with test_tabs, Speaker = SilentSpeaker {}

test "reeds follow the pointer from where they were picked up, until they're let go" {
  set_time_limit(120s)
  tab = open_pond()
  drag_on_pond(tab, (490.0, 120.0), (430.0, 270.0))
  tab.point_at(water, 600.0, 380.0)
  expect position(tab, "Reeds 3") == "translate(420 260)"
}

test "reeds and stones follow even the least drag" {
  set_time_limit(120s)
  tab = open_pond()
  drag_on_pond(tab, (480.0, 110.0), (480.0, 112.0))
  drag_on_pond(tab, (775.0, 205.0), (773.0, 205.0))
  expect position(tab, "Reeds 3") == "translate(480 112)"
  expect position(tab, "Stone 3") == "translate(773 205)"
}

test "a male rides his stone, even if it's he who is grabbed" {
  set_time_limit(120s)
  tab = open_pond()
  before = tab.bounding_box(css(".name", text: "Wick"))
  drag_on_pond(tab, (775.0, 195.0), (420.0, 250.0))
  expect position(tab, "Stone 3") == "translate(420 260)"
  after = tab.bounding_box(css(".name", text: "Wick"))
  expect after.overlaps(tab.bounding_box("Stone 3")) and not after.overlaps(before)
}

test "a second finger doesn't move what the first one holds, and an interruption drops it" {
  set_time_limit(120s)
  tab = open_pond()
  tab.finger_down(water, 480.0, 110.0)
  tab.finger_down(water, 600.0, 380.0, finger: 2)
  tab.finger_move(water, 560.0, 380.0, finger: 2)
  tab.finger_up(finger: 2)
  expect position(tab, "Reeds 3") == "translate(480 110)" and tab.count(css(".held")) == 1

  tab.finger_move(water, 420.0, 260.0)
  tab.cancel_touch()
  expect position(tab, "Reeds 3") == "translate(420 260)" and tab.count(css(".held")) == 0
}

test "the arrow keys move a stone" {
  tab = open_pond()
  tab.press_in("Stone 3", "left")
  tab.press("down")
  expect position(tab, "Stone 3") == "translate(751 229)"
}

test "reeds that were held as the season changed aren't still held the next spring" {
  set_time_limit(120s)
  tab = open_pond()
  click_all(tab, ["Begin the chorus", "Skip to dawn"])
  tab.point_at(water, 480.0, 110.0)
  tab.pointer_down()
  tab.press_in("Raise the tadpoles", "enter")
  tab.point_at(water, 480.0, 650.0)
  tab.pointer_up()

  click_all(tab, ["Start the summer", "Skip to autumn", "On to spring"])
  tab.point_at(water, 600.0, 380.0)
  expect position(tab, "Reeds 3") == "translate(480 110)"
}

test "the arrow keys take a stone past the lily pads to the outlet" {
  tab = open_pond()
  for key in ["right", "right", "down", "down", "down"] { tab.press_in("Stone 3", key) }

  // The second press downward has to clear the pad at (825, 305).
  expect position(tab, "Stone 3") == "translate(823 397)"
}
