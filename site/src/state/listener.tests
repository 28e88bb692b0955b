import json
import test_tabs { BrowserTab, css, open_blank_tab, wait }
import ../helpers { SilentSpeaker, open_pond }
import ../rules/checkpoint { Checkpoint }
import ../rules/samples { frogs_of }
import ../sound/mix { Mixed }

with test_tabs, Speaker = SilentSpeaker {}

test "every call of a whole night is played, and has its ring" {
  set_time_limit(180s)
  tab = open_blank_tab()
  tab.store(:local, "pond", json.encode(Checkpoint {
    opening: :spring(frogs_of([35, 48, 60, 88])),
  }))

  tab.visit("/")
  tab.set_frame_rate(10)
  wait(8s)
  tab.click("Begin the chorus")
  wait(200ms)

  // None is another's rival. As a bar begins, there are rings from three peeps, two ribbits, a
  // croak and a boom.
  for _ in 0..30 {
    wait(2560ms)
    expect tab.count(css(".ripple")) == 7
  }

  wait(10s)
  expect tab.is_visible("Dawn, year 1")

  // Each has 1000 to spend, at 8 a beat. Only the croaker could have afforded another call.
  sounds = Speaker.play.calls.map(played => played.args.mixed.sound)
  expected: List<(Sound, Int)> = [
    (:call(:peep, 15, false), 125),
    (:call(:ribbit, 11, false), 62),
    (:call(:croak, 8, false), 32),
    (:call(:boom, 1, false), 31),
  ]
  for (sound, times) in expected { expect sounds.count(one => one == sound) == times }
  expect sounds.size == 250
}

test "the speaker is woken before the first call, and again on resuming" {
  tab = open_pond()
  expect Speaker.wake.calls.size == 0
  tab.click("Begin the chorus")
  expect Speaker.wake.calls.size == 1 and Speaker.play.calls.size == 0

  tab.click("Pause")
  woken = Speaker.wake.calls.size
  tab.click("Resume")
  expect Speaker.wake.calls.size == woken + 1
}

test "Mute hushes the speaker, and Unmute wakes it" {
  tab = open_pond()
  tab.click("Mute")
  expect Speaker.hush.calls.size == 1 and Speaker.wake.calls.size == 0
  tab.click("Unmute")
  expect Speaker.hush.calls.size == 1 and Speaker.wake.calls.size == 1
}

// Its sound starts `delay` after it's first woken. A call before then would be lost.
data SlowSpeaker { delay: Duration, woken: Moment? = none }

SlowSpeaker is Speaker {
  fn wake(edit self) { @woken = @woken else Clock.now() }
  fn is_starting(self) -> Bool { @woken is some(moment) and Clock.now() < moment + @delay }
  fn play(self, _mixed: Mixed, _late_ms: F64) {}
  fn hush(self) {}
}

fn begin_chorus(tab: BrowserTab) {
  tab.set_frame_rate(100)
  tab.click("Begin the chorus")
}

fn expect_nobody_has_called(tab: BrowserTab) {
  expect Speaker.play.calls.size == 0 and tab.count(css(".throat")) == 0
  expect tab.texts(css(".gauge")) == ["100%", "98%", "92%", "91%", "89%", "80%", "76%"]
}

// The opening chord comes after this long, give or take two frames.
fn expect_chord_after(tab: BrowserTab, time: Duration) {
  wait(time - 20ms)
  expect_nobody_has_called(tab)
  wait(40ms)
  expect Speaker.play.calls.size == 7 and tab.is_visible("Night, year 1")
}

type Delay = Int where 30 <= it <= 3000

test "however slow the sound is, the night begins as it starts, or else after two seconds" (
  ms: Delay,
) with Speaker = SlowSpeaker { delay: Duration.from_ms(ms) } {
  set_time_limit(120s)
  tab = open_pond()
  begin_chorus(tab)
  expect_chord_after(tab, min(Duration.from_ms(ms), 2s))

  // No beat is made up for, and no call is played late. The next are four beats on.
  wait(560ms)
  expect Speaker.play.calls.size == 7
}
