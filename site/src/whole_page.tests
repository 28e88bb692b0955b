// The whole page as it's shipped, with its own speaker and no fakes. These run in Chromium.
import test_tabs { css, open_tab, wait }

with test_tabs

test "a year can be played on a phone's screen, with real sound" {
  set_time_limit(120s)
  tab = open_tab("/")
  tab.resize(360, 740)
  tab.set_frame_rate(10)
  for label in [
    "Begin the chorus", "Skip to dawn", "Raise the tadpoles", "Start the summer", "Skip to autumn",
    "On to spring",
  ] {
    tab.click(label)
    wait(4s)
    expect not tab.overflows_horizontally(css("html"))
      and not tab.overflows_horizontally(css(".roster"))
  }

  expect tab.is_visible("Dusk, year 2")
}

test "the page survives being used at random" {
  set_time_limit(180s)
  tab = open_tab("/")
  tab.set_frame_rate(4)
  tab.run_random_steps(60)
}
