import test_tabs { css, open_tab, wait }
import ./helpers { pea_counts, press, skim, spot_of }
import ./rules/vector { xy }

with test_tabs

test "the page opens on three plates, a towel and three spills" {
  tab = open_tab("/")
  expect tab.count(css(".plate")) == 3 and tab.count(css(".morsel.pea")) == 12
  expect tab.attribute(css(".plate.peas"), "transform") == "translate(28 42)"
  expect tab.attribute(css(".towel"), "transform") == "translate(164 21)"
  expect (tab.attribute(css(".oil .liquid"), "d") else "").starts_with("M")
}

test "the custard leans back as its plate is pushed, and ends up upright" {
  tab = open_tab("/")
  press(tab, 160.0, 21.0)
  tab.pointer_up()
  skim(tab, 180, 55, 0)
  wait(150ms)
  expect spot_of(tab, ".custard-top").x > 0.8
  wait(4s)
  expect spot_of(tab, ".custard-top") == xy(0.0, 0.0)
  expect spot_of(tab, ".morsel.custard") == spot_of(tab, ".plate.custard")
}

test "no run of clicks and keys makes the page panic" {
  set_time_limit(2m)
  open_tab("/").run_random_steps(60)
}

test "a counter full of plates comes to rest after a break shot, with every pea in the picture" {
  set_time_limit(2m)
  tab = open_tab("/")
  for _ in 0..9 { tab.click("Add plate") }
  skim(tab, -10, 100, 25)
  wait(8s)
  expect tab.count(css(".forecast")) == 1
  expect pea_counts(tab).sum() == 48
  expect tab.count(css(".morsel.pea")) == 48
}
