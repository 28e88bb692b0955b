import test_tabs { BrowserTab, css, wait }
import ../helpers { click_all, open_pond }
import ../sound/mix { Mixed }

with test_tabs, Speaker = SlowSpeaker {}

// Its sound never starts, unless a test answers for it.
data SlowSpeaker {}

SlowSpeaker is Speaker {
  fn wake(self) {}
  fn is_starting(self) -> Bool { true }
  fn play(self, _mixed: Mixed, _late_ms: F64) {}
  fn hush(self) {}
}

fn begin_chorus(tab: BrowserTab) {
  tab.set_frame_rate(100)
  tab.click("Begin the chorus")
}

fn expect_nobody_has_called(tab: BrowserTab) {
  expect Speaker.play.calls.size == 0 and tab.count(css(".throat")) == 0
  expect tab.texts(css(".gauge")) == ["100%", "98%", "92%", "91%", "89%", "80%", "76%"]
}

fn expect_chord_within(tab: BrowserTab, time: Duration) {
  expect_nobody_has_called(tab)
  wait(time)
  expect Speaker.play.calls.size == 7 and tab.is_visible("Night, year 1")

  // No beat is made up for, so three beats later, every call played is from one of the first four.
  wait(560ms)
  marks = [0, 14, 28, 42].map(x => tab.count(css(".mark[x='{x}']")))
  expect marks[0] == 7 and Speaker.play.calls.size == marks.sum()
}

test "however slow the sound is, the night begins as it starts" {
  set_time_limit(120s)
  tab = open_pond()
  begin_chorus(tab)
  wait(each(30ms, 170ms, 400ms, 1130ms, 1950ms))
  Speaker.is_starting.answer_next(false)
  expect_chord_within(tab, 20ms)
}

test "if the sound never starts, the wait is two seconds" {
  tab = open_pond()
  begin_chorus(tab)
  wait(500ms)
  if each(false, true) { click_all(tab, ["Pause", "Resume"]) }

  wait(1490ms)
  expect_chord_within(tab, 20ms)
}

test "a muted page doesn't wait, and Mute ends a wait" {
  tab = open_pond()
  tab.set_frame_rate(100)
  click_all(tab, each(["Mute", "Begin the chorus"], ["Begin the chorus", "Mute"]))
  wait(170ms)
  expect tab.is_visible("Night, year 1") and tab.count(css(".throat")) == 7
}

test "a pause in the wait holds the chord until Resume" {
  tab = open_pond()
  begin_chorus(tab)
  tab.click("Pause")
  wait(5s)
  expect_nobody_has_called(tab)

  tab.click("Resume")
  wait(170ms)
  expect Speaker.play.calls.size == 7
}

test "Skip in the wait plays out the whole night" {
  tab = open_pond()
  tab.click("Begin the chorus")
  if each(false, true) { tab.click("Pause") }
  tab.click("Skip to dawn")
  wait(3s)
  expect tab.is_visible("Dawn, year 1") and tab.is_visible("6 of 6 females paired")
  expect Speaker.play.calls.size == 0
}

test "a wait doesn't carry over to a new pond" {
  tab = open_pond()
  click_all(tab, ["Begin the chorus", "New pond", "Start over"])
  wait(3s)
  expect tab.is_visible("Dusk, year 1")
  expect_nobody_has_called(tab)
}
