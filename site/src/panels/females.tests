import test_tabs { becomes_true, css, wait }
import ../helpers { SilentSpeaker, open_pond, open_saved, tonight }
import ../sound/speaker { Speaker }

with test_tabs, Speaker = SilentSpeaker {}

test "a new pond lists its six from dusk on, with whom each is approaching or has chosen" {
  set_time_limit(120s)
  tab = open_pond()
  expect tab.texts(tonight) == [
    "Ivy A3 on her way", "Wren D5 on her way", "Hazel C3 on her way", "Fern A4 on her way",
    "Iris G3 on her way", "Poppy A5 on her way",
  ]

  tab.click("Begin the chorus")
  wait(11s)
  expect tab.texts(tonight)[..2] == ["Ivy A3 approaching Bruno", "Wren D5 on her way"]
  expect becomes_true(30s, () => tab.count(css(".heart")) == 1)
  expect tab.texts(tonight)[0] == "Ivy A3 chose Bruno"
}

test "a spring that was saved before the females had names gets the same six" {
  tab = open_saved(`{"year": 4, "opening": {"spring": []}}`)
  expect tab.is_visible("Dusk, year 4") and tab.count(css(".toast")) == 0
  tab.click("Wait for dawn")
  expect tab.texts(tonight) == [
    "Ivy A3 didn't come", "Wren D5 didn't come", "Hazel C3 didn't come", "Fern A4 didn't come",
    "Iris G3 didn't come", "Poppy A5 didn't come",
  ]
}
