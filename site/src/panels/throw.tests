import test_tabs { css, open_tab, wait }
import ../helpers { open_ticket, pass, point, press, skim, spot_of }
import ../rules/vector { xy }

with test_tabs

// A quarter of full strength is 70 cm/s. Against friction, the push leaves 40.6 cm/s after 5.1 cm,
// and the plate slides 7 cm more.
test "the sliders skim a plate as far as they should" {
  tab = open_tab("/")
  skim(tab, -90, 25, 0)
  expect tab.texts(css(".reading")) == ["90° left", "25%", "no spin"]
  wait(2s)
  expect spot_of(tab, ".plate.peas").distance_to(xy(28.0, 42.0 - 12.1)) < 0.2
}

test "a second press while the plate is moving is neither a push nor a move" {
  tab = open_ticket("Dry run")
  skim(tab, -8, 64, 6)
  wait(100ms)
  tab.click("Skim it")
  wait(5s)
  expect tab.is_visible("✓ 1 move, par 1")
}

test "a plate stops on the landing that was shown, having smeared the water" {
  tab = open_tab("/")
  foreseen = spot_of(tab, ".landing")
  water = tab.attribute(css(".water .liquid"), "d")
  tab.click("Skim it")
  wait(300ms)
  expect tab.count(css(".landing")) == 0
  wait(3s)
  expect spot_of(tab, ".plate.peas") == foreseen and foreseen.x > 100.0
  expect tab.attribute(css(".water .liquid"), "d") != water
}

test "pulling a plate back aims it the other way, and letting go skims it" {
  tab = open_tab("/")
  press(tab, 36.0, 69.0)
  point(tab, 18.0, 69.0)
  expect tab.texts(css(".reading")) == ["straight", "50%", "↻ 1.0 rev/s"]
  expect spot_of(tab, ".sight") == xy(36.0, 69.0)
  tab.pointer_up()
  wait(500ms)
  expect spot_of(tab, ".plate.ravioli").x > 65.0 and spot_of(tab, ".plate.peas") == xy(28.0, 42.0)
}

test "a pull is called off by Escape, or by going back to where it began" {
  tab = open_tab("/")
  for uses_escape in [true, false] {
    press(tab, 28.0, 42.0)
    point(tab, 10.0, 50.0)
    expect tab.count(css(".knob")) == 1
    if uses_escape { tab.press("escape") } else { point(tab, 28.5, 42.0) }
    tab.pointer_up()
    wait(200ms)
    expect spot_of(tab, ".plate.peas") == xy(28.0, 42.0)
    expect tab.count(css(".knob")) == 0 and tab.value("Strength") == "66"
  }
}

test "a second finger doesn't disturb a pull, and a canceled touch skims nothing" {
  tab = open_tab("/")
  tab.finger_down(pass(), 28.0, 42.0)
  tab.finger_move(pass(), 19.0, 42.0)
  tab.finger_down(pass(), 36.0, 69.0, finger: 2)
  tab.finger_move(pass(), 5.0, 5.0, finger: 2)
  tab.finger_up(finger: 2)
  expect tab.value("Strength") == "25" and spot_of(tab, ".sight") == xy(28.0, 42.0)
  tab.cancel_touch()
  wait(200ms)
  expect spot_of(tab, ".plate.peas") == xy(28.0, 42.0) and tab.count(css(".knob")) == 0
}

test "a shot over the edge is marked, and once it's taken the next plate is up" {
  tab = open_tab("/")
  expect tab.count(css(".doomed")) == 0
  tab.type("Aim", "180")
  expect tab.count(css(".doomed")) == 1
  tab.click("Skim it")
  wait(2s)
  expect tab.count(css(".shards.peas")) == 1 and tab.count(css(".plate")) == 2
  expect spot_of(tab, ".sight") == xy(36.0, 69.0)
}

test "if a plate breaks while it's being pulled, letting go doesn't skim another" {
  tab = open_tab("/")
  press(tab, 28.0, 42.0)
  point(tab, 58.0, 42.0)
  tab.press("f")
  wait(1s)
  expect tab.count(css(".shards")) == 1 and tab.count(css(".knob")) == 0
  tab.pointer_up()
  wait(200ms)
  expect spot_of(tab, ".plate.ravioli") == xy(36.0, 69.0)
}
