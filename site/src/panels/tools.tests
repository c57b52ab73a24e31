import test_tabs { css, open_tab, wait }
import ../helpers { choose_ticket, pea_counts, point, press, skim, slide_pointer, spot_of }
import ../rules/vector { xy }

with test_tabs

test "a plate that's flung slides on after it's let go" {
  tab = open_tab("/")
  tab.click("Fling")
  slide_pointer(tab, 28.0, 68.0, 42.0, 16)
  let_go_at = spot_of(tab, ".plate.peas")
  tab.pointer_up()
  wait(2s)
  expect 40.0 < let_go_at.x < 68.0 and spot_of(tab, ".plate.peas").x > 90.0
}

test "starting over in the middle of a fling lets go of the plate" {
  tab = open_tab("/")
  tab.click("Fling")
  slide_pointer(tab, 28.0, 48.0, 42.0, 4)
  tab.press_in("Start over", "enter")
  point(tab, 90.0, 42.0)
  wait(300ms)
  expect spot_of(tab, ".plate.peas") == xy(28.0, 42.0)
}

test "what's poured in a plate's way changes where it will stop, until it's sponged up" {
  tab = open_tab("/")
  tab.type("Aim", "-90")
  tab.type("Strength", "25")
  tab.type("Spin", "0")
  dry = spot_of(tab, ".landing").y
  for tool in ["Sauce", "Oil", "Water"] {
    tab.click(tool)
    slide_pointer(tab, 15.0, 41.0, 30.0, 1)
    tab.pointer_up()
    expect if tool == "Sauce" {
      spot_of(tab, ".landing").y > dry + 1.0
    } else {
      spot_of(tab, ".landing").y < dry - 1.0
    }

    tab.click("Sponge")
    slide_pointer(tab, 10.0, 45.0, 30.0, 1)
    tab.pointer_up()
    expect spot_of(tab, ".landing").y == dry
  }
}

test "plates are added clear of each other, until the shelf is empty" {
  tab = open_tab("/")
  while tab.is_enabled("Add plate") { tab.click("Add plate") }
  expect tab.count(css(".plate")) == 12 and tab.count(css(".morsel.pea")) == 48
  wait(200ms)
  expect spot_of(tab, ":nth-child(1 of .plate)") == xy(28.0, 42.0)
}

// This skim hits the back edge, and leaves peas just where the next plate would otherwise go.
test "a plate isn't added on top of spilled peas" {
  tab = open_tab("/")
  skim(tab, -99, 76, -15)
  wait(5s)
  tab.click("Add plate")
  added = spot_of(tab, ":nth-child(4 of .plate)")
  peas = List.filled_by(24, i => spot_of(tab, ":nth-child({i + 1} of .pea)"))
  expect pea_counts(tab) == [16, 8, 0]
  expect peas.count(pea => pea.distance_to(added) < 11.0) == 12
}

test "an added plate doesn't take over the aim after starting over" {
  tab = open_tab("/")
  tab.click("Add plate")
  for (clicked, kept) in [(xy(16.0, 15.0), xy(28.0, 42.0)), (xy(36.0, 69.0), xy(36.0, 69.0))] {
    press(tab, clicked.x, clicked.y)
    tab.pointer_up()
    expect spot_of(tab, ".sight") == clicked
    tab.click("Start over")
    tab.click("Add plate")
    expect spot_of(tab, ".sight") == kept
  }
}

test "a ticket puts away the tools, and hides where the plate will land" {
  tab = open_tab("/")
  tab.click("Sponge")
  expect tab.count(css(".landing")) == 1
  choose_ticket(tab, "Wet side")
  expect ["Fling", "Sponge", "Oil", "Add plate", "Whip towel"].all(name => tab.is_disabled(name))
  expect tab.attribute("Skim", "aria-pressed") == "true"
  expect tab.count(css(".landing")) == 0 and tab.count(css(".forecast")) == 1
}
