import json
import math { tau }
import random
import test_tabs { BrowserTab, becomes_true, css, wait }
import ../helpers { SilentSpeaker, click_all, drag_on_pond, open_saved, press_pond, rows, water }
import ../rules/checkpoint { Checkpoint }
import ../rules/frog { Traits }
import ../rules/tadpole { Egg }
import ../sound/speaker { Speaker }

with test_tabs, Speaker = SilentSpeaker {}

// A summer that hasn't been started, in which Pip is the first tadpole and Moss is far off.
fn open_with_two() -> BrowserTab {
  eggs = ["Pip", "Moss"].map(name => Egg { name, traits: Traits {} })
  open_saved(json.encode(Checkpoint { opening: :summer(eggs) }))
}

// The same, once Pip lives at (400, 305).
fn open_with_pip() -> BrowserTab {
  tab = open_with_two()
  drag_on_pond(tab, drawn_at(tab), (400.0, 305.0))
  tab
}

// Pip has swum off to eat at (520, 305), and it's Moss who is picked out.
fn pause_after_meal() -> BrowserTab {
  tab = open_with_pip()
  press_pond(tab, (520.0, 305.0))
  tab.click("Start the summer")
  expect becomes_true(5s, () => tab.count(css(".crumb")) == 3)
  click_all(tab, ["Pause", "Moss"])
  tab
}

fn drawn_at(tab: BrowserTab) -> (F64, F64) {
  style = tab.attribute(css(".wriggler", text: "Pip"), "style") else panic("he isn't drawn")
  numbers = style.words().list().filter_map(word => word.cut('p').0.to_float())
  (numbers[0], numbers[1])
}

// Once he has glided to a stop, this presses him, moves the pointer by each of these from there, in
// screen pixels, and lets go.
fn press_pip(tab: BrowserTab, path: [(F64, F64)], is_finger: Bool = false) {
  wait(200ms)
  (x, y) = drawn_at(tab)
  scale = 960.0 / tab.bounding_box(water).width
  if is_finger {
    tab.finger_down(water, x, y)
    for (across, down) in path { tab.finger_move(water, x + across * scale, y + down * scale) }
    tab.finger_up()
  } else {
    tab.point_at(water, x, y)
    tab.pointer_down()
    for (across, down) in path { tab.point_at(water, x + across * scale, y + down * scale) }
    tab.pointer_up()
  }
}

test "a press that slips a little picks a tadpole out, and he's the same frog as after a steady one" {
  set_time_limit(180s)
  (tab, slip, is_finger) = (pause_after_meal(), each(0.0, 1.0, 7.0), each(false, true))
  if is_finger { tab.resize(390, 800) }
  place = drawn_at(tab)
  expect tab.texts(rows)[0] == "Pip 20 C5 2% on time"
    and tab.texts(css(".name.selected")) == ["Moss"]

  press_pip(tab, if slip == 0.0 { [] } else { [(-slip, 0.0)] }, is_finger: is_finger)
  expect tab.texts(rows)[0] == "Pip 20 C5 2% on time" and drawn_at(tab) == place
  expect tab.texts(css(".name.selected")) == ["Pip"]
  expect tab.count(css(".crumb")) == 3 and tab.count(css(".pouch .full")) == 4

  tab.click("Skip to autumn")
  expect tab.texts(rows)[0] == "Pip 47 C5 100% frog"
}

test "a finger that rests on him as he swims off picks him out, and doesn't move his home" {
  set_time_limit(120s)
  tab = open_with_pip()
  press_pond(tab, (520.0, 305.0))
  tab.click("Moss")
  tab.finger_down(water, 400.0, 305.0)
  tab.press_in("Start the summer", "enter")
  expect becomes_true(5s, () => tab.count(css(".crumb")) == 3)
  tab.finger_move(water, 403.0, 305.0)
  tab.finger_up()
  expect tab.texts(css(".name.selected")) == ["Pip"] and drawn_at(tab).0 > 490.0
  expect tab.texts(rows)[0] == "Pip 20 C5 2% on time"
}

test "a drag that comes back to where it began still gives him a home there" {
  set_time_limit(120s)
  tab = pause_after_meal()
  place = drawn_at(tab)
  press_pip(tab, [(30.0, 0.0), (0.0, 0.0)])
  expect tab.texts(rows)[0] == "Pip 20 none 2% late" and drawn_at(tab) == place
  expect tab.has_text(css(".portrait"), "He lives in the cold deep")
}

test "an arrow key moves his home from where it was, and not from where he has swum" {
  set_time_limit(120s)
  tab = pause_after_meal()
  tab.press_in("Tadpole Pip", "left")
  expect drawn_at(tab) == (376.0, 305.0) and tab.texts(rows)[0].ends_with(" on time")
  tab.press("right")
  expect drawn_at(tab) == (400.0, 305.0) and tab.texts(rows)[0] == "Pip 20 C5 2% on time"
}

// The test keeps his home by the rules, and an arrow key after each press shows where it really is.
test "whatever the press and wherever he has swum, only a drag or an arrow key changes his home" {
  set_time_limit(180s)
  (tab, (width, is_finger)) = (open_with_pip(), each((1280, false), (390, false), (390, true)))
  tab.resize(width, 800)
  scale = 960.0 / tab.bounding_box(water).width
  var rng = random.new(width), home = (400.0, 305.0)
  tab.click("Start the summer")
  for _ in 0..16 {
    wait(800ms)
    tab.click("Pause")

    // The pointer visits up to three places, and one that's outside the 8 pixels makes it a drag.
    reaches = List.filled_by(rng.below(4), _ => [0.0, 2.0, 5.0, 7.9, 7.9, 8.1, 12.0][rng.below(7)])
    path = reaches.map(reach => {
      angle = tau * rng.float()
      (reach * angle.cos(), reach * angle.sin())
    })

    (was, row) = (drawn_at(tab), tab.texts(rows)[0])
    press_pip(tab, path, is_finger: is_finger)
    if reaches.any(reach => reach > 8.0) {
      home = drawn_at(tab)
      (across, down) = path[path.size - 1]
      expect home.0.is_near(was.0 + across * scale, 1.0)
      expect home.1.is_near(was.1 + down * scale, 1.0)
    } else {
      expect drawn_at(tab) == was and tab.texts(rows)[0] == row
    }

    // The key leads back toward where he began, which keeps him away from the bank.
    (key, step) = if rng.chance(0.5) {
      if home.0 > 400.0 { ("left", (-24.0, 0.0)) } else { ("right", (24.0, 0.0)) }
    } else {
      if home.1 > 305.0 { ("up", (0.0, -24.0)) } else { ("down", (0.0, 24.0)) }
    }

    tab.press_in("Tadpole Pip", key)
    home = (home.0 + step.0, home.1 + step.1)
    expect drawn_at(tab) == home
    tab.click("Resume")
  }
}

test "a tadpole who's dragged onto the bank, or nudged toward it, lives in the water beside it" {
  set_time_limit(120s)
  tab = open_with_two()
  drag_on_pond(tab, (135.0, 305.0), (20.0, 305.0))
  expect drawn_at(tab) == (86.0, 305.0) and tab.texts(rows)[0] == "Pip 20 D6 0% on time"
  expect tab.has_text(css(".portrait"), "He lives in the warm shallows.")

  tab.press_in("Tadpole Pip", "left")
  expect drawn_at(tab) == (86.0, 305.0)
  tab.press("right")
  expect drawn_at(tab) == (110.0, 305.0)
}
