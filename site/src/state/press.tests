// What a press on the pond does. test/right_button.mjs holds down the other mouse button.
import test_tabs { css, wait }
import ../helpers {
  SilentSpeaker, arrangement, click_all, drag_on_pond, is_listening_from, open_pond, open_saved,
  position, spring_of, water,
}
import ../rules/samples { frogs_of }
import ../rules/scenery { Scenery, perches }
import ../sound/speaker { Speaker }

with test_tabs, Speaker = SilentSpeaker {}

test "a male's stone isn't a pad to listen from, and his reeds come off him topmost first" {
  set_time_limit(120s)
  tab = open_saved(spring_of(frogs_of([75])))
  wait(8s)
  tab.click(css(".singer .name"))
  expect tab.texts(css(".name.selected")) == ["Frog 0"] and is_listening_from(tab, 7)

  click_all(tab, ["Listen from lily pad 4", "Call him over"])
  wait(5s)
  pad_4 = (335.0, 315.0)
  drag_on_pond(tab, (695.0, 510.0), pad_4)
  drag_on_pond(tab, (570.0, 105.0), pad_4)
  clumps = ["Reeds 4", "Reeds 5"]
  drag_on_pond(tab, pad_4, (700.0, 250.0))
  expect clumps.map(label => position(tab, label)) == ["translate(335 315)", "translate(700 250)"]
  drag_on_pond(tab, pad_4, (600.0, 380.0))
  expect clumps.map(label => position(tab, label)) == ["translate(600 380)", "translate(700 250)"]

  before = arrangement(tab)
  drag_on_pond(tab, pad_4, (420.0, 260.0))
  expect arrangement(tab) == before and tab.count(css(".singer[style*='335px 315px']")) == 1
}

test "a drag that ends outside the pond lets go, whether it began on the piece or on its singer" {
  set_time_limit(120s)
  tab = open_pond()
  (label, start) = each(("Reeds 3", (480.0, 110.0)), ("Stone 3", (775.0, 195.0)))
  at_first = position(tab, label)
  drag_on_pond(tab, start, (1000.0, 150.0))
  put_down = position(tab, label)
  tab.point_at(water, 420.0, 260.0)
  expect put_down != at_first and position(tab, label) == put_down and tab.count(css(".held")) == 0
}

test "reeds that were dropped on Gus can be dragged off him again" {
  set_time_limit(120s)
  tab = open_pond()
  drag_on_pond(tab, (695.0, 510.0), (410.0, 490.0))
  drag_on_pond(tab, (410.0, 490.0), (420.0, 260.0))
  expect position(tab, "Reeds 5") == "translate(420 260)"

  // He's in front of the reeds, so the press reached him too.
  expect tab.texts(css(".name.selected")) == ["Gus"]
  expect is_listening_from(tab, 6)
}

test "a clump can be dragged from each male to the next, on a pad or a stone, and nothing else moves" {
  set_time_limit(180s)
  (tab, off_center) = (open_pond(), each(0, 20))
  at_first = arrangement(tab)
  var held_at = (695.0 + F64(off_center), 510.0)
  for perch in perches {
    place = Scenery {}.place_of(perch)
    drag_on_pond(tab, held_at, (F64(place.x), F64(place.y)))
    held_at = (F64(place.x), F64(place.y))
    expect position(tab, "Reeds 5") == "translate({place.x - off_center} {place.y})"
  }

  expect arrangement(tab)[..7] == at_first[..7]
}
