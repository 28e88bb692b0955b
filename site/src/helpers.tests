// What the page tests share.
import json
import test_tabs { BrowserTab, css, open_blank_tab, open_tab, wait }
import ./rules/checkpoint { Checkpoint }
import ./rules/frog { Frog }
import ./sound/mix { Mixed }
import ./sound/speaker { Speaker }

pub data SilentSpeaker {}

pub SilentSpeaker is Speaker {
  fn wake(self) {}
  fn is_starting(self) -> Bool { false }
  fn play(self, _mixed: Mixed, _late_ms: F64) {}
  fn hush(self) {}
}

// The first dusk, once the males have settled.
pub fn open_pond() -> BrowserTab {
  tab = open_tab("/")
  tab.set_frame_rate(10)
  wait(8s)
  tab
}

// The page as it opens, with this text for its save. The device has to be set up before that.
pub fn open_saved(
  save: Str,
  has_touch_screen: Bool = false,
  is_storage_full: Bool = false,
) -> BrowserTab {
  tab = open_blank_tab()
  if has_touch_screen { tab.add_touch_screen() }
  tab.store(:local, "pond", save)
  if is_storage_full { tab.set_storage_full(true) }
  tab.visit("/")
  tab.set_frame_rate(10)
  tab
}

// The save of a first spring that has these males.
pub fn spring_of(frogs: [Frog]) -> Text { json.encode(Checkpoint { opening: :spring(frogs) }) }

pub const rows = css(".roster tbody tr")
pub const tonight = css(".tonight tbody tr")
pub const coming = css(".coming tbody tr")
pub const water = css("svg.pond")

pub fn click_all(tab: BrowserTab, labels: [Str]) {
  for label in labels { tab.click(label) }
}

// Places on the pond are in the picture's units.
pub fn press_pond(tab: BrowserTab, place: (F64, F64)) {
  tab.point_at(water, place.0, place.1)
  tab.pointer_down()
  tab.pointer_up()
}

pub fn drag_on_pond(tab: BrowserTab, from: (F64, F64), to: (F64, F64)) {
  tab.point_at(water, from.0, from.1)
  tab.pointer_down()
  tab.point_at(water, to.0, to.1)
  tab.pointer_up()
}

// The first summer, before it's been started.
pub fn open_summer() -> BrowserTab {
  tab = open_pond()
  click_all(tab, ["Begin the chorus", "Skip to dawn", "Raise the tadpoles"])
  tab
}

// Where a stone or a clump of reeds is drawn.
pub fn position(tab: BrowserTab, label: Str) -> Text? { tab.attribute(label, "transform") }

pub fn is_listening_from(tab: BrowserTab, pad: Int) -> Bool {
  tab.attribute("Listen from lily pad {pad}", "aria-pressed") == "true"
}

pub fn arrangement(tab: BrowserTab) -> List<Text?> {
  stones = List.filled_by(3, i => position(tab, "Stone {i + 1}"))
  stones + List.filled_by(5, i => position(tab, "Reeds {i + 1}"))
}
