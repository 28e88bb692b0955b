// What the page tests share.
import test_tabs { BrowserTab, open_tab, wait }
import ./sound/mix { Mixed }
import ./sound/speaker { Speaker }

pub data SilentSpeaker {}

pub SilentSpeaker is Speaker {
  fn wake(self) {}
  fn play(self, _mixed: Mixed, _late_ms: F64) {}
  fn hush(self) {}
}

// The first dusk, once the males have settled.
pub fn open_pond() -> BrowserTab {
  tab = open_tab("/")
  tab.set_frame_rate(10)
  wait(8s)
  tab
}
