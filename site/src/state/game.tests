import test_tabs { css, wait }
import ../helpers { SilentSpeaker, click_all, open_pond, open_saved, open_summer, rows }
import ../sound/speaker { Speaker }

with test_tabs, Speaker = SilentSpeaker {}

test "a new pond is started only once that's confirmed" {
  tab = open_summer()
  click_all(tab, ["New pond", "Cancel"])
  expect tab.is_visible("Summer, year 1")

  click_all(tab, ["New pond", "Start over"])
  expect tab.is_visible("Dusk, year 1") and tab.count(rows) == 7
  tab.reload()
  expect tab.is_visible("Dusk, year 1")
}

test "a year with no frogs is silent, and then wild spawn drifts in" {
  tab = open_saved(`{"year": 4, "opening": {"spring": []}}`)
  expect tab.is_visible("No frogs came back this year.")
  tab.click("Wait for dawn")
  wait(1s)
  expect tab.is_visible("No female found a mate.") and Speaker.play.calls.size == 0

  tab.click("Raise the tadpoles")
  tab.click(css(".roster tbody tr:first-child button"))
  expect tab.count(rows) == 12 and tab.has_text(css(".portrait"), "drifted in from upstream")
}

test "no call is heard while a dialog hides the frogs" {
  tab = open_pond()
  tab.click("Begin the chorus")
  wait(300ms)
  tab.click(each("Notebook 0/8", "New pond"))
  expect Speaker.hush.calls.size == 1
  wait(3s)
  expect Speaker.play.calls.size == 7
}

test "a double click on Skip ends just one season" {
  tab = open_summer()
  tab.click("Start the summer")
  tab.double_click("Skip to autumn")
  tab.click("On to spring")
  expect tab.is_visible("Dusk, year 2")
}
