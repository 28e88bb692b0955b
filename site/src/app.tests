import test_tabs { css, open_tab, wait }

with test_tabs

test "the wild males take their places at dusk, and sing when they're asked" {
  tab = open_tab("/")
  wait(8s)
  expect tab.texts(css(".singer .name")) == ["Pip", "Wick", "Sedge", "Otis", "Moss", "Bruno", "Gus"]
  expect tab.count(css(".hopping")) == 0 and tab.count(css(".ripple")) == 0

  tab.click("Begin the chorus")
  wait(300ms)
  expect tab.count(css(".ripple")) == 7 and tab.count(css(".throat")) == 7
}
