import json
import test_tabs { css, open_tab }
import ../helpers { SilentSpeaker, click_all, open_pond, open_summer, position, rows }
import ../rules/scenery { Scenery }
import ../sound/speaker { Speaker }

with test_tabs, Speaker = SilentSpeaker {}

test "a second tab follows the first, so a clutch isn't raised twice" {
  first = open_summer()
  second = open_tab("/")
  second.click("Start the summer")
  click_all(first, ["Start the summer", "Skip to autumn"])
  expect second.is_visible("Dusk, year 2") and second.count(rows) == 12
}

test "two tabs share what each of them moves, and neither loses its night" {
  (first, second) = (open_pond(), open_pond())
  for tab in [first, second] { tab.click("Begin the chorus") }
  first.press_in("Stone 3", "left")
  second.press_in("Reeds 3", "down")
  for tab in [first, second] {
    expect position(tab, "Stone 3") == "translate(751 205)"
    expect position(tab, "Reeds 3") == "translate(480 134)"
    expect tab.count(css(".singer[style*='751px 205px']")) == 1
    expect tab.is_visible("Night, year 1")
  }
}

test "a hidden tab keeps up with each save, though it has no frames" {
  (first, second) = (open_pond(), open_pond())
  second.hide()
  first.press_in("Reeds 3", "down")
  click_all(first, ["Begin the chorus", "Skip to dawn", "Raise the tadpoles"])
  expect second.is_visible("Summer, year 1")
  click_all(first, ["Start the summer", "Skip to autumn"])
  expect second.is_visible("Dusk, year 2") and position(second, "Reeds 3") == "translate(480 134)"
}

test "a tab that missed a damaged save catches up, with a notice, as it saves its reeds" {
  tab = open_pond()
  piled = Scenery { stones: [Scenery {}.stones[0]; 3] }
  tab.store(:local, "pond", json.encode(Checkpoint { year: 3, layout: piled }), is_heard: false)
  expect tab.is_visible("Dusk, year 1")
  tab.press_in("Reeds 3", "down")
  expect tab.is_visible("Dusk, year 3") and tab.has_text(css(".toast"), "a stone out of place")
}
