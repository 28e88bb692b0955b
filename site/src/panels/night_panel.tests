import json
import test_tabs { BrowserTab, becomes_true, css, wait }
import ../helpers { SilentSpeaker, click_all, open_pond, open_saved, rows }
import ../rules/checkpoint { Checkpoint }
import ../rules/samples { frogs_of, stones_upstream }
import ../sound/speaker { Speaker }

with test_tabs, Speaker = SilentSpeaker {}

test "the table shows what the first call cost each male" {
  tab = open_pond()
  expect tab.texts(rows) == [
    "Pip 24 C6 100%", "Wick 30 A5 98%", "Sedge 41 D5 92%", "Otis 44 C5 91%", "Moss 49 A4 89%",
    "Bruno 68 A3 80%", "Gus 75 G3 76%",
  ]
  tab.click("Begin the chorus")
  wait(200ms)
  expect tab.texts(css(".gauge")) == ["99%", "97%", "91%", "89%", "87%", "78%", "72%"]
}

// Takes a clump from (695, 510) to (575, 366).
fn screen_gus_from_bruno(tab: BrowserTab) {
  for _ in 0..5 { tab.press_in("Reeds 5", "left") }
  for _ in 0..6 { tab.press("up") }
}

test "reeds between two rivals stop them from hearing each other" {
  tab = open_pond()
  tab.click("Begin the chorus")
  wait(200ms)
  tab.click("Gus")
  expect tab.texts(css(".rivals")) == ["Rivals that he hears: Bruno."]

  screen_gus_from_bruno(tab)
  expect tab.texts(css(".rivals")) == ["He hears no rival."]
}

test "a screened male never notices his rival, whether the night is played or skipped" {
  tab = open_pond()
  screen_gus_from_bruno(tab)
  click_all(tab, ["Begin the chorus", "Gus"])
  wait(4s)
  expect tab.has_text(css(".advice"), "Sung over in 0 of 2 calls.")

  click_all(tab, ["Skip to dawn", "Gus"])
  expect tab.has_text(css(".advice"), "Sung over in 0 of 27 calls.")
}

test "a male's portrait counts his calls, and those that were sung over" {
  tab = open_pond()
  click_all(tab, ["Begin the chorus", "Gus"])
  wait(300ms)
  expect tab.has_text(css(".advice"), "Sung over in 0 of 1 call.")
  wait(600ms)
  expect tab.has_text(css(".advice"), "Sung over in 1 of 1 call.")
}

test "bold Otis puffs up, drops a step, and tires" {
  set_time_limit(120s)
  tab = open_pond()
  tab.click("Begin the chorus")
  tab.click("Otis")
  expect becomes_true(10s, () => tab.has_text(css(".advice"), "He's puffed up"))
  expect tab.texts(rows)[3].starts_with("Otis 44 A4") and tab.count(css(".frog.puffed")) == 1
  expect becomes_true(40s, () => tab.has_text(css(".advice"), "He's worn out"))
  expect tab.texts(rows)[3].starts_with("Otis 44 C5") and tab.count(css(".frog.resting")) == 1
}

test "a pause stops the calls and their cost, and a double click on Begin isn't one" {
  tab = open_pond()
  tab.double_click("Begin the chorus")
  wait(1s)
  tab.click("Pause")
  (played, table) = (Speaker.play.calls.size, tab.texts(rows))
  wait(5s)
  expect Speaker.play.calls.size == played and tab.texts(rows) == table

  tab.click("Resume")
  wait(2s)
  expect Speaker.play.calls.size > played
}

test "skipping to dawn is silent, and names the male with the most hearts" {
  tab = open_pond()
  tab.click("Begin the chorus")
  tab.click("Pip")
  tab.click("Skip to dawn")
  wait(2s)
  expect Speaker.play.calls.size == 0 and tab.is_disabled("Skip to dawn")

  hearts = tab.texts(rows).map(row => (row.split_text("♥").list().size - 1, row))
  most = hearts.map(entry => entry.0).max()
  (_, best_row) = hearts.last_where(entry => entry.0 == most) else panic("there are no rows")
  expect tab.texts(css(".verdict")) == ["{best_row.cut(' ').0} is the biggest voice downstream."]
  expect tab.is_visible("{hearts.sum(entry => entry.0)} of 6 females paired")
  expect tab.count(css(".heart")) == hearts.sum(entry => entry.0)
}

fn dawn_after(start: Checkpoint) -> BrowserTab {
  tab = open_saved(json.encode(start))
  tab.click(css(".primary"))
  tab.click("Skip to dawn")
  tab
}

// Many alike leave all six undecided only on some nights. These do, with a page test's luck.
const racket = frogs_of(List.filled(11, 70))

test "when a racket leaves the females undecided, the verdict doesn't ask for a bigger frog" {
  tab = dawn_after(Checkpoint { opening: :spring(racket) })
  expect tab.is_visible("No female found a mate.") and tab.count(css(".wake")) == 6
  expect not tab.has_text(css(".advice"), "Try a bigger frog")
}

test "each way for a night to end with no pairs has its own verdict" {
  nights = [
    (Checkpoint { opening: :spring([]) }, "no male to sing"),
    (Checkpoint { opening: :spring(frogs_of([20])), layout: stones_upstream }, "Try a bigger frog"),
    (Checkpoint { opening: :spring(racket) }, "still making up their minds"),
  ]

  chosen = each(0..3)
  tab = dawn_after(nights[chosen].0)
  expect tab.is_visible("No female found a mate.")
  for i, (_, advice) in nights { expect tab.has_text(css(".advice"), advice) == (i == chosen) }
}

test "the males can be sorted by name, either way, but the females can't be sorted" {
  tab = open_pond()
  by_name: List<Text> = ["Bruno", "Gus", "Moss", "Otis", "Pip", "Sedge", "Wick"]
  tab.click("Male")
  expect tab.texts(css(".roster td button")) == by_name
  tab.click("Male")
  expect tab.texts(css(".roster td button")) == by_name.reversed()
  expect tab.count(css(".roster th button")) == 5 and tab.count(css(".tonight th button")) == 0
}
