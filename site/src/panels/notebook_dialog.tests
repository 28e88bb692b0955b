import json
import test_tabs { css, open_blank_tab }
import ../helpers { SilentSpeaker }
import ../rules/checkpoint { Checkpoint }
import ../rules/samples { frogs_of }
import ../sound/speaker { Speaker }

with test_tabs, Speaker = SilentSpeaker {}

test "a night's feats and its winner are written down once, and kept" {
  tab = open_blank_tab()
  tab.store(:local, "pond", json.encode(Checkpoint { year: 3, opening: :spring(frogs_of([88])) }))
  tab.visit("/")
  tab.click("Notebook 0/8")
  expect tab.is_visible("Each night's winner is written here at dawn.")

  for label in ["Close", "Begin the chorus", "Skip to dawn"] { tab.click(label) }
  expect tab.is_visible("New in your notebook: Heartthrob")
  tab.reload()
  tab.click("Notebook 2/8")
  expect tab.texts(css(".done strong")) == ["Old Man River", "Heartthrob"]
  expect tab.texts(css(".champions li")) == ["Frog 0 88 mm, chosen by 6 females Year 3"]
}
