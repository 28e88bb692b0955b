import test_tabs { BrowserTab, becomes_true, css, wait }
import ../helpers {
  SilentSpeaker, click_all, coming, is_listening_from, open_pond, open_saved, position, press_pond,
  rows, spring_of, tonight, water,
}
import ../rules/frog { Frog }
import ../rules/lineage { founders }
import ../rules/point { Point }
import ../rules/scenery { Scenery, pads }
import ../sound/speaker { Speaker }

with test_tabs, Speaker = SilentSpeaker {}

const button = "Call him over"
const hint = css(".summons p")

fn wild(name: Str) -> Frog {
  founders.first_where(one => one.name == name) else panic("no {name}")
}

// Pads are numbered from 1 in these tests, as they are on the page.
fn listen_from(tab: BrowserTab, pad: Int) { tab.click("Listen from lily pad {pad}") }

fn summon_to(tab: BrowserTab, pad: Int) {
  listen_from(tab, pad)
  tab.click(button)
}

fn is_at(tab: BrowserTab, name: Str, place: Point) -> Bool {
  tab.texts(css(".singer[style*=' {place.x}px {place.y}px'] .name")) == [name]
}

fn is_on(tab: BrowserTab, name: Str, pad: Int) -> Bool { is_at(tab, name, pads[pad - 1]) }

// The night has just begun, and its only male is on this pad, and pressed.
fn alone_on(pad: Int, frog: Frog) -> BrowserTab {
  tab = open_saved(spring_of([frog]))
  tab.click(frog.name)
  summon_to(tab, pad)
  wait(5s)
  tab.click("Begin the chorus")
  wait(300ms)
  tab
}

test "Gus takes three seconds to cross, in silence and for nothing, and sings his G3 on pad 12" {
  set_time_limit(120s)
  tab = alone_on(1, wild("Gus"))
  expect tab.is_disabled(button) and Speaker.play.calls.size == 1
  expect tab.texts(hint) == ["He's on lily pad 1. Press another to call him there."]
  listen_from(tab, 12)
  expect tab.texts(hint) == ["He'll come to lily pad 12, where you're listening."]

  tab.click(button)
  for _ in 0..28 {
    expect tab.is_disabled(button) and tab.texts(hint) == ["He's on his way to lily pad 12."]
    wait(100ms)
  }

  expect becomes_true(400ms, () => is_on(tab, "Gus", 12))
  expect tab.texts(rows) == ["Gus 75 G3 72%"] and Speaker.play.calls.size == 1

  wait(2s)
  expect Speaker.play.calls.map(played => played.args.mixed.sound)[1..] == [:call(:boom, 5, false)]
  expect tab.count(css("[transform='translate(745 415)'] > .ripple")) == 1
  expect tab.is_disabled(button)
}

// Gus covers this part of the pad a second after he leaves pad 1 for pad 12.
const on_pad_4 = (335.0, 330.0)

// A second into that trip, the player is listening from pad 4.
fn gus_on_his_way() -> BrowserTab {
  tab = alone_on(1, wild("Gus"))
  summon_to(tab, 12)
  wait(1s)
  press_pond(tab, on_pad_4)
  expect is_listening_from(tab, 4)
  tab
}

test "a press on pad 4 counts even if he hops under the pointer before it's let go" {
  set_time_limit(120s)
  tab = alone_on(1, wild("Gus"))
  summon_to(tab, 12)
  wait(500ms)
  tab.point_at(water, on_pad_4.0, on_pad_4.1)
  tab.pointer_down()
  wait(500ms)
  tab.pointer_up()
  expect is_listening_from(tab, 4)
}

test "a first press on a hopping male only picks him, and so does another over open water" {
  set_time_limit(120s)
  tab = alone_on(1, wild("Gus"))
  summon_to(tab, 12)
  tab.click("Gus")
  wait(1s)
  press_pond(tab, on_pad_4)
  expect tab.texts(hint) == ["He's on his way to lily pad 12."]

  wait(1500ms)
  tab.click(css(".singer .name"))
  expect tab.texts(hint) == ["He's on his way to lily pad 12."]
}

test "listening from another pad doesn't turn him" {
  tab = gus_on_his_way()
  wait(2500ms)
  expect is_on(tab, "Gus", 12) and not tab.is_disabled(button)
}

test "calling him again turns him where he is" {
  tab = gus_on_his_way()
  tab.click(button)

  // He's two hops from pad 4, which is seven from the pad that he left.
  wait(500ms)
  expect is_on(tab, "Gus", 4)
  wait(5s)
  expect is_on(tab, "Gus", 4)
}

test "after a skip he's on the pad that he was called to, and dawn has no button" {
  tab = gus_on_his_way()
  expect tab.is_visible(button)
  tab.click("Skip to dawn")
  expect is_on(tab, "Gus", 12)
  tab.click("Gus")
  expect tab.has_text(css(".advice"), "Gus is a boomer") and not tab.is_visible(button)
}

test "a male who's called in a pause goes there even if the night is skipped, and never resumed" {
  tab = alone_on(1, wild("Gus"))
  tab.click("Pause")
  summon_to(tab, 4)
  summon_to(tab, 12)
  listen_from(tab, 7)
  tab.click("Skip to dawn")
  expect is_on(tab, "Gus", 12)
}

test "Wick keeps his stone until the night is resumed, and then leaves it and its help behind" {
  tab = open_saved(spring_of([wild("Wick")]))
  wait(6s)
  click_all(tab, ["Wick", "Begin the chorus"])
  wait(300ms)
  tab.click("Pause")
  glow = tab.attribute(css(".earshot"), "d")
  summon_to(tab, 7)
  wait(5s)
  expect tab.texts(hint) == ["He'll go to lily pad 7 when you resume."] and tab.is_disabled(button)
  expect is_at(tab, "Wick", Scenery {}.stones[2]) and tab.count(css(".hopping")) == 0

  // A ring's radius is a quarter of its call's reach.
  expect tab.attribute(css(".ripple"), "rx") == "130"
    and tab.attribute(css(".earshot"), "d") == glow
  tab.press_in("Stone 3", "left")
  expect is_at(tab, "Wick", Point { x: 751, y: 205 })

  tab.click("Resume")
  wait(5s)
  expect is_on(tab, "Wick", 7) and position(tab, "Stone 3") == "translate(751 205)"
  expect tab.count(css(".ripple[rx='95']")) == tab.count(css(".ripple")) > 0

  tab.press_in("Stone 3", "left")
  wait(1s)
  expect is_on(tab, "Wick", 7) and position(tab, "Stone 3") == "translate(727 205)"
}

fn press_with_keys(tab: BrowserTab, label: Str, key: Str) {
  for _ in 0..60 {
    if not tab.is_focused(label) { tab.press(key) }
  }

  expect tab.is_focused(label)
  tab.press("enter")
}

test "keys alone call Gus to pad 13 at dusk, and a reload forgets it" {
  set_time_limit(120s)
  tab = open_saved(spring_of([wild("Gus")]))
  wait(each(0ms, 500ms))
  expect tab.count(css(".hopping")) == 1
  press_with_keys(tab, "Gus", "tab")
  press_with_keys(tab, "Listen from lily pad 13", "shift+tab")
  press_with_keys(tab, button, "tab")
  wait(5s)
  expect is_on(tab, "Gus", 13) and Speaker.play.calls.size == 0

  press_with_keys(tab, "Begin the chorus", "shift+tab")
  wait(300ms)
  expect tab.count(css("[transform='translate(825 305)'] > .ripple")) == 1

  tab.reload()
  wait(6s)
  expect tab.is_visible("Dusk, year 1") and Scenery {}.stones.any(stone => is_at(tab, "Gus", stone))
}

test "Ivy stays where she is when her Bruno is called away, and he's still her daughter's father" {
  set_time_limit(120s)
  tab = alone_on(12, wild("Bruno"))
  expect becomes_true(30s, () => tab.texts(tonight)[0] == "Ivy A3 chose Bruno")
  tab.click("Ivy")
  (place, mind) = (tab.attribute("Female Ivy", "style"), tab.texts(css(".mind")))
  tab.click("Bruno")
  summon_to(tab, 1)
  wait(8s)
  tab.click("Ivy")
  expect is_on(tab, "Bruno", 1) and tab.texts(css(".mind")) == mind

  tab.click("Skip to dawn")
  expect place is not none and tab.attribute("Female Ivy", "style") == place
  expect tab.texts(coming)[0].ends_with(" A3 daughter of Ivy and Bruno")
}

test "a pad that Bruno has is refused, with the reason, until he's called away" {
  tab = open_pond()
  tab.click("Gus")
  tab.press_in("Listen from lily pad 11", "enter")
  expect tab.is_disabled(button)
  expect tab.texts(hint) == ["Bruno has taken lily pad 11. Press a free one."]

  tab.click("Bruno")
  summon_to(tab, 1)
  tab.click("Gus")
  expect tab.is_disabled(button)
  tab.press_in("Listen from lily pad 11", "enter")
  tab.click(button)
  wait(4s)
  expect is_on(tab, "Gus", 11) and is_on(tab, "Bruno", 1)
}

test "a mouse or a finger presses a male, a pad and the button, and the tables don't jump" {
  set_time_limit(120s)
  is_phone = each(false, true)
  tab = open_saved(spring_of([wild("Otis")]), has_touch_screen: is_phone)
  tab.resize(if is_phone { 390 } else { 1280 }, 800)
  wait(5s)
  tab.click("Begin the chorus")
  expect tab.has_text(css(".advice"), "call him over")

  table = tab.bounding_box(css(".tonight"))
  for target in [
    css(".name", text: "Otis"),
    css(".pad[aria-label$=' 12']"),
    css(".summons button"),
  ] {
    if is_phone { tab.tap(target) } else { tab.click(target) }
    expect tab.bounding_box(css(".tonight")) == table
  }

  wait(3s)
  expect is_on(tab, "Otis", 12)
}
