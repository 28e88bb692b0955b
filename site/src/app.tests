import test_tabs { becomes_true, css, wait }
import ./helpers {
  SilentSpeaker, click_all, drag_on_pond, is_listening_from, open_pond, position, press_pond, rows,
}

with test_tabs, Speaker = SilentSpeaker {}

test "the wild males take their places at dusk, and sing when they're asked" {
  tab = open_pond()
  expect tab.texts(css(".singer .name")) == ["Gus", "Bruno", "Moss", "Otis", "Sedge", "Wick", "Pip"]
  expect tab.count(css(".hopping")) == 0 and tab.count(css(".ripple")) == 0
  expect Speaker.play.calls.size == 0

  tab.click("Begin the chorus")
  wait(300ms)
  expect tab.count(css(".ripple")) == 7 and tab.count(css(".throat")) == 7
  expect Speaker.play.calls.map(played => played.args.mixed.sound) == [
    :call(:peep, 17, false),
    :call(:peep, 16, false),
    :call(:ribbit, 13, false),
    :call(:ribbit, 12, false),
    :call(:ribbit, 11, false),
    :call(:croak, 6, false),
    :call(:boom, 5, false),
  ]
}

test "from the far left pad, fewer males are heard, and all on the right" {
  tab = open_pond()
  tab.click("Listen from lily pad 1")
  tab.click("Begin the chorus")
  wait(300ms)
  expect 0 < Speaker.play.calls.size < 7
  expect Speaker.play.calls.all(played => played.args.mixed.pan > 0.0)
}

test "nothing is played while the page is muted or hidden" {
  tab = open_pond()
  tab.click("Mute")
  tab.click("Begin the chorus")
  wait(3s)
  tab.click("Unmute")
  tab.hide()
  wait(30s)
  expect Speaker.play.calls.size == 0

  tab.show()
  wait(1s)
  expect 0 < Speaker.play.calls.size < 12
}

test "pressing a male shows his earshot and his rivals, until open water is pressed" {
  tab = open_pond()
  tab.click("Begin the chorus")
  wait(300ms)
  tab.click(css(".name", text: "Gus"))
  expect tab.count(css(".earshot")) == 1

  // Gus is on the sixth pad, and Bruno, the only other deep voice, is on the eleventh.
  expect tab.attribute(css(".rivalry"), "d") == "M 410 490 L 670 310"
  expect is_listening_from(tab, 6)

  tab.click(css(".pond > rect"))
  expect tab.count(css(".earshot")) == 0
}

test "a female arrives, makes for a male, and chooses him" {
  set_time_limit(120s)
  tab = open_pond()
  tab.click("Begin the chorus")
  wait(7s)
  expect tab.count(css(".visitor")) == 0
  wait(4s)
  expect tab.count(css(".visitor")) == 1 and tab.count(css(".wake")) == 1

  // Her line leads to Bruno's pad.
  expect tab.attribute(css(".wake"), "d")?.ends_with("L 670 310") == true
  expect becomes_true(30s, () => tab.count(css(".heart")) == 1)
  expect tab.has_text(css(".roster tr", showing: "Bruno"), "♥")
}

test "each call's ring spreads from its own frog" {
  tab = open_pond()
  tab.click("Begin the chorus")
  wait(300ms)
  for (name, x, y) in [
    ("Pip", 505, 520), ("Wick", 775, 205), ("Bruno", 670, 310), ("Gus", 410, 490),
  ] {
    expect tab.texts(css(".singer[style*='{x}px {y}px']")) == [name]
    expect tab.count(css("[transform='translate({x} {y})'] > .ripple")) == 1
  }
}

test "reeds that are dropped on Gus change his sound, his glow, his rivals and the score" {
  set_time_limit(120s)
  tab = open_pond()
  drag_on_pond(tab, (695.0, 510.0), (410.0, 490.0))
  tab.press_in("Listen from lily pad 11", "enter")
  click_all(tab, ["Gus", "Begin the chorus"])
  wait(300ms)
  expect position(tab, "Reeds 5") == "translate(410 490)"
  expect tab.texts(css(".rivals")) == ["He hears no rival."]
  expect tab.has_text(css(".summary"), "You hear 6 of 7 males")

  sounds = Speaker.play.calls.map(played => played.args.mixed.sound)
  expect sounds.size == 6 and not sounds.has(:call(:boom, 5, false))

  // He has 185 of his reach left, on every side.
  scale = tab.bounding_box(css("svg.pond")).width / 960.0
  expect (tab.bounding_box(css(".earshot")).width / scale).is_near(370.0, 4.0)
}

test "the first year plays as README.md tells it, with three kinds of luck" {
  set_time_limit(180s)

  // Each load of the page has new luck.
  tab = open_pond()
  for _ in 0..each(0..3) { tab.reload() }
  click_all(tab, ["Begin the chorus", "Gus", "Ivy", "Skip to dawn", "Raise the tadpoles"])
  expect tab.texts(css(".summary"))
    == ["Next spring, if they're left alone: 3 ribbiters, 9 peepers."]

  leftmost = tab.bounding_boxes(css(".reach")).min_by(box => box.x)
  expect leftmost == tab.bounding_boxes(css(".reach"))[0] and tab.texts(rows)[0].contains(" C6 ")
  press_pond(tab, (135.0, 305.0))
  for _ in 0..11 { tab.press("right") }
  expect tab.texts(rows)[0].contains(" D5 ")

  tab.press("enter")
  tab.click("Start the summer")
  wait(1s)
  expect tab.texts(rows)[0].contains(" C5 ")

  tab.click("Skip to autumn")
  expect tab.texts(css(".verdict")) == ["12 frogs will sing next spring."]
  tab.click("On to spring")
  expect tab.is_visible("Dusk, year 2") and tab.count(rows) == 12
}
