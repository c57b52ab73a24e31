import test_tabs { BrowserTab, css, open_tab, wait }
import ../helpers { skim, spot_of }

with test_tabs

test "a plate that's at rest on dry steel reads as nothing" {
  tab = open_tab("/")
  expect tab.texts(css("dd")) == ["0.00 m/s", "no spin", "0.00 J"]
  expect tab.texts(css(".share")) == ["Steel 24"]
}

fn figure(tab: BrowserTab, row: Int) -> F64 {
  (number, _) = tab.texts(css("dd"))[row].cut(' ')
  number.to_float() else panic("it isn't a number")
}

// The push gives 1120 cm/s² less 117.7 of friction, and the plate weighs 0.6 kg. The leading point
// has 0.1 of an even share of that friction, and the trailing one has 1.9.
test "the readings follow a skim" {
  tab = open_tab("/")
  skim(tab, 0, 100, 0)
  wait(120ms)
  speed = (2.0 * 1002.3 * (spot_of(tab, ".plate.peas").x - 28.0)).sqrt() / 100.0
  expect speed > 1.0 and figure(tab, 0).is_near(speed, 0.03)
  expect figure(tab, 2).is_near(0.3 * figure(tab, 0) * figure(tab, 0), 0.01)
  expect tab.attribute(css(".foot-point:nth-of-type(1) path"), "d") == "M8 0L7.71 0"
  expect tab.attribute(css(".foot-point:nth-of-type(13) path"), "d") == "M-8 0L-13.59 0"
  wait(200ms)
  expect tab.count(css(".foot-point.water")) > 5
  expect tab.texts(css(".share.water")) == ["Water {tab.count(css(".foot-point.water"))}"]
}

// For a quarter of a second the push adds 10 turns a second each second, and friction takes 2.88
// all along.
test "the spin is read in turns a second, with its direction" {
  tab = open_tab("/")
  skim(tab, 0, 0, -25)
  wait(500ms)
  expect tab.texts(css("dd"))[1] == "↺ 1.1 rev/s"
}

test "slow motion runs at a quarter of the speed" {
  tab = open_tab("/")
  tab.click("Slow motion")
  skim(tab, 0, 100, 0)
  wait(410ms)
  expect figure(tab, 0).is_near(1.0, 0.05)
}
