import test_tabs { BrowserTab }
import ../helpers { SilentSpeaker, open_pond, water }
import ../sound/speaker { Speaker }

with test_tabs, Speaker = SilentSpeaker {}

// Layout is in fractions of a pixel and scrolling isn't, so this allows one pixel at the top.
fn expect_pond_in_sight(tab: BrowserTab, width: Int, height: Int) {
  box = tab.bounding_box(water)
  expect box.x >= 0.0 and box.x + box.width <= F64(width)
  expect box.y > -1.0 and box.y + box.height <= F64(height)
}

test "on a phone that's held sideways, the frogs are in sight as the chorus begins" {
  set_time_limit(120s)
  tab = open_pond()
  tab.resize(844, 390)
  tab.click("Begin the chorus")
  expect_pond_in_sight(tab, 844, 390)
}
