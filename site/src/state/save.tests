import test_tabs { css, open_tab, wait }
import ../helpers {
  SilentSpeaker, arrangement, click_all, drag_on_pond, open_summer, position, rows,
}
import ../sound/speaker { Speaker }

with test_tabs, Speaker = SilentSpeaker {}

test "a reload starts the same season again, with the same animals" {
  tab = open_summer()
  hatchlings = tab.texts(rows)
  tab.click("Start the summer")
  wait(2s)
  tab.reload()
  expect tab.is_visible("Summer, year 1") and tab.texts(rows) == hatchlings

  tab.click("Start the summer")
  tab.click("Skip to autumn")
  wait(1s)
  names = tab.texts(css(".froglet .name")).sorted()
  tab.reload()
  expect tab.is_visible("Dusk, year 2") and tab.texts(css(".singer .name")).sorted() == names
}

test "the reeds stay where they were put from one year to the next" {
  tab = open_tab("/")
  click_all(tab, ["Begin the chorus", "Skip to dawn"])
  tab.press_in("Reeds 3", "down")
  click_all(tab, ["Raise the tadpoles", "Start the summer", "Skip to autumn", "On to spring"])

  tab.reload()
  expect position(tab, "Reeds 3") == "translate(480 134)"
}

test "the game goes on where nothing can be saved" {
  tab = open_summer()
  tab.set_storage_full(true)
  click_all(tab, ["Start the summer", "Skip to autumn", "On to spring"])
  expect tab.is_visible("Dusk, year 2") and tab.count(rows) == 12
}

test "reeds that were moved at dawn are still there after a reload in the summer" {
  tab = open_tab("/")
  click_all(tab, ["Begin the chorus", "Skip to dawn"])
  tab.press_in("Reeds 3", "down")
  tab.click("Raise the tadpoles")
  tab.reload()
  click_all(tab, ["Start the summer", "Skip to autumn", "On to spring"])
  expect position(tab, "Reeds 3") == "translate(480 134)"
}

test "moving reeds doesn't undo a season that couldn't be saved" {
  tab = open_summer()
  tab.set_storage_full(true)
  click_all(tab, ["Start the summer", "Skip to autumn", "On to spring"])
  tab.set_storage_full(each(true, false))
  for _ in 0..2 { tab.press_in("Reeds 3", "down") }
  wait(1s)
  expect tab.is_visible("Dusk, year 2")
  expect position(tab, "Reeds 3") == "translate(480 158)"
}

test "however and whenever the pond is arranged, a reload finds it as it was left" {
  set_time_limit(180s)
  tab = open_tab("/")
  tab.set_frame_rate(4)
  presses = ["Begin the chorus", "Pause", "Skip to dawn"][..each(0..=3)]
  click_all(tab, presses)

  at_first = arrangement(tab)
  if each(false, true) {
    tab.press_in("Reeds 3", "down")
  } else {
    drag_on_pond(tab, (775.0, 215.0), (420.0, 270.0))
  }

  as_left = arrangement(tab)
  tab.reload()
  if presses.has("Skip to dawn") {
    click_all(tab, ["Start the summer", "Skip to autumn", "On to spring"])
  }

  expect as_left != at_first
  expect arrangement(tab) == as_left
}
