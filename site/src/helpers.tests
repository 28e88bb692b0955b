// What the page tests share.
import test_tabs { BrowserTab, css, open_blank_tab, open_tab, wait }
import ./sound/mix { Mixed }
import ./sound/speaker { Speaker }

pub data SilentSpeaker {}

pub SilentSpeaker is Speaker {
  fn wake(self) {}
  fn is_starting(self) -> Bool { false }
  fn play(self, _mixed: Mixed, _late_ms: F64) {}
  fn hush(self) {}
}

// The first dusk, once the males have settled.
pub fn open_pond() -> BrowserTab {
  tab = open_tab("/")
  tab.set_frame_rate(10)
  wait(8s)
  tab
}

// The page as it opens, with this text for its save.
pub fn open_saved(save: Str) -> BrowserTab {
  tab = open_blank_tab()
  tab.store(:local, "pond", save)
  tab.visit("/")
  tab.set_frame_rate(10)
  tab
}

pub const rows = css(".roster tbody tr")
pub const tonight = css(".tonight tbody tr")
pub const coming = css(".coming tbody tr")
pub const water = css("svg.pond")

pub fn drag_on_pond(tab: BrowserTab, from: (F64, F64), to: (F64, F64)) {
  tab.point_at(water, from.0, from.1)
  tab.pointer_down()
  tab.point_at(water, to.0, to.1)
  tab.pointer_up()
}

// The first summer, before it's been started.
pub fn open_summer() -> BrowserTab {
  tab = open_pond()
  for label in ["Begin the chorus", "Skip to dawn", "Raise the tadpoles"] { tab.click(label) }
  tab
}
