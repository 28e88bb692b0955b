import json
import test_tabs { css }
import ../helpers { SilentSpeaker, click_all, open_saved }
import ../rules/checkpoint { Checkpoint }
import ../rules/samples { frogs_of }
import ../sound/speaker { Speaker }

with test_tabs, Speaker = SilentSpeaker {}

test "a night's feats and its winner are written down once, and kept" {
  tab = open_saved(json.encode(Checkpoint { year: 3, opening: :spring(frogs_of([88])) }))
  tab.click("Notebook 0/8")
  expect tab.is_visible("Each night's winner is written here at dawn.")

  click_all(tab, ["Close", "Begin the chorus", "Skip to dawn"])
  expect tab.is_visible("New in your notebook: Heartthrob")
  tab.reload()
  tab.click("Notebook 2/8")
  expect tab.texts(css(".done strong")) == ["Old Man River", "Heartthrob"]
  expect tab.texts(css(".champions li")) == ["Frog 0 88 mm, chosen by 6 females Year 3"]
}
