import test_tabs { css, wait }
import ../helpers { SilentSpeaker, open_pond, open_saved, spring_of }
import ../rules/samples { frogs_of }

with test_tabs, Speaker = SilentSpeaker {}

test "every call of a whole night is played, and has its ring" {
  set_time_limit(180s)
  tab = open_saved(spring_of(frogs_of([35, 48, 60, 88])))
  wait(8s)
  tab.click("Begin the chorus")
  wait(200ms)

  // None is another's rival. As a bar begins, there are rings from three peeps, two ribbits, a
  // croak and a boom.
  for _ in 0..30 {
    wait(2560ms)
    expect tab.count(css(".ripple")) == 7
  }

  wait(10s)
  expect tab.is_visible("Dawn, year 1")

  // Each has 1000 to spend, at 8 a beat. Only the croaker could have afforded another call.
  sounds = Speaker.play.calls.map(played => played.args.mixed.sound)
  expected: List<(Sound, Int)> = [
    (:call(:peep, 15, false), 125),
    (:call(:ribbit, 11, false), 62),
    (:call(:croak, 8, false), 32),
    (:call(:boom, 1, false), 31),
  ]
  for (sound, times) in expected { expect sounds.count(one => one == sound) == times }
  expect sounds.size == 250
}

test "the speaker is woken before the first call, and again on resuming" {
  tab = open_pond()
  expect Speaker.wake.calls.size == 0
  tab.click("Begin the chorus")
  expect Speaker.wake.calls.size == 1 and Speaker.play.calls.size == 0

  tab.click("Pause")
  woken = Speaker.wake.calls.size
  tab.click("Resume")
  expect Speaker.wake.calls.size == woken + 1
}

test "Mute hushes the speaker, and Unmute wakes it" {
  tab = open_pond()
  tab.click("Mute")
  expect Speaker.hush.calls.size == 1 and Speaker.wake.calls.size == 0
  tab.click("Unmute")
  expect Speaker.hush.calls.size == 1 and Speaker.wake.calls.size == 1
}
