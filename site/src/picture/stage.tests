import test_tabs { BrowserTab, css }
import ../helpers { SilentSpeaker, open_pond, open_saved, spring_of, water }
import ../rules/frog { Day, Frog, Traits }
import ../rules/voice { Millimeters }
import ../sound/speaker { Speaker }

with test_tabs, Speaker = SilentSpeaker {}

// Layout is in fractions of a pixel and scrolling isn't, so this allows one pixel at the top.
fn expect_pond_in_sight(tab: BrowserTab, width: Int, height: Int) {
  box = tab.bounding_box(water)
  expect box.x >= 0.0 and box.x + box.width <= F64(width)
  expect box.y > -1.0 and box.y + box.height <= F64(height)
}

test "on a phone that's held sideways, the frogs are in sight as the chorus begins" {
  set_time_limit(120s)
  tab = open_pond()
  tab.resize(844, 390)
  tab.click("Begin the chorus")
  expect_pond_in_sight(tab, 844, 390)
}

// The widths are on both sides of each of the style sheets' breakpoints.
test "in a window of any shape, the whole pond stays in sight whichever control is used" {
  set_time_limit(180s)
  tab = open_pond()
  for width in [360, 568, 667, 896, 897, 1280] {
    for height in [320, 430, 700, 1000] {
      tab.resize(width, height)
      for label in ["Mute", "Begin the chorus", "Gus"] {
        tab.focus(label)
        expect_pond_in_sight(tab, width, height)
      }

      expect not tab.overflows_horizontally(css("html"))
    }
  }
}

test "Gus hops behind little Pip, and not in front of him" {
  back_to_front = open_pond().texts(css(".singer .name"))
  expect back_to_front.filter(name => name == "Gus" or name == "Pip") == ["Gus", "Pip"]
}

type Brood = List<(Millimeters, Day)> where it.size <= 12

test "in any chorus, each male is drawn once, and never over a smaller one" (brood: Brood) {
  set_time_limit(120s)
  frogs = List.filled_by(brood.size, id => {
    (size, emerged_on) = brood[id]
    Frog { id, name: "{size}", traits: Traits {}, size, emerged_on }
  })

  tab = open_saved(spring_of(frogs))
  expect tab.texts(css(".singer .name")) == frogs.map(one => one.name).sorted().reversed()
}
