import test_tabs { css, open_tab, wait }
import ./helpers { SilentSpeaker, open_pond }

with test_tabs, Speaker = SilentSpeaker {}

test "the wild males take their places at dusk, and sing when they're asked" {
  tab = open_pond()
  expect tab.texts(css(".singer .name")) == ["Pip", "Wick", "Sedge", "Otis", "Moss", "Bruno", "Gus"]
  expect tab.count(css(".hopping")) == 0 and tab.count(css(".ripple")) == 0
  expect Speaker.play.calls.size == 0

  tab.click("Begin the chorus")
  wait(300ms)
  expect tab.count(css(".ripple")) == 7 and tab.count(css(".throat")) == 7
  expect Speaker.play.calls.map(played => played.args.mixed.sound) == [
    :call(:peep, 17, false),
    :call(:peep, 16, false),
    :call(:ribbit, 13, false),
    :call(:ribbit, 12, false),
    :call(:ribbit, 11, false),
    :call(:croak, 6, false),
    :call(:boom, 5, false),
  ]
}

test "from the far left pad, fewer males are heard, and all on the right" {
  tab = open_pond()
  tab.click("Listen from lily pad 1")
  tab.click("Begin the chorus")
  wait(300ms)
  expect 0 < Speaker.play.calls.size < 7
  expect Speaker.play.calls.all(played => played.args.mixed.pan > 0.0)
}

test "nothing is played while the page is muted or hidden" {
  tab = open_pond()
  tab.click("Mute")
  tab.click("Begin the chorus")
  wait(3s)
  tab.click("Unmute")
  tab.hide()
  wait(30s)
  expect Speaker.play.calls.size == 0

  tab.show()
  wait(1s)
  expect 0 < Speaker.play.calls.size < 12
}
