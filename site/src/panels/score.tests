import test_tabs { css, wait }
import ../helpers { SilentSpeaker, open_pond }
import ../sound/speaker { Speaker }

with test_tabs, Speaker = SilentSpeaker {}

test "the opening calls all clash, and then the males find their gaps" {
  set_time_limit(120s)
  tab = open_pond()
  expect tab.count(css(".mark")) == 0
  tab.click("Begin the chorus")
  wait(300ms)
  expect tab.texts(css(".summary")) == ["You hear 7 of 7 males, and 0% of the calls are clear."]
  expect tab.count(css(".mark.clashing")) == 7

  // Pip's peep is one beat of note 17, and Gus's boom is four of note 5.
  expect tab.count(css(`.mark[x="0"][y="11"][width="12"]`)) == 1
  expect tab.count(css(`.mark[x="0"][y="83"][width="54"]`)) == 1

  wait(30s)
  expect tab.texts(css(".summary")) == ["You hear 7 of 7 males, and 100% of the calls are clear."]
  expect tab.count(css(".mark.clashing")) == 0
}

test "the score has just the calls that were played" {
  tab = open_pond()
  tab.click("Listen from lily pad 1")
  tab.click("Begin the chorus")
  wait(300ms)

  // Only Sedge, Gus and Pip are within their reach of this pad, and no two of them are rivals.
  expect tab.texts(css(".summary")) == ["You hear 3 of 7 males, and 100% of the calls are clear."]
  expect tab.count(css(".mark")) == 3 and Speaker.play.calls.size == 3
}

test "reeds in front of the player's pad take calls out of both the sound and the score" {
  tab = open_pond()
  tab.click("Listen from lily pad 1")

  // This puts the clump at (213, 377), in the way of Gus and Pip.
  for key in ["right", "right", "up", "up"] { tab.press_in("Reeds 2", key) }
  tab.click("Begin the chorus")
  wait(300ms)
  expect Speaker.play.calls.map(played => played.args.mixed.sound) == [:call(:ribbit, 13, false)]
  expect tab.count(css(".mark")) == 1
}
