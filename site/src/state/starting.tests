import test_tabs { BrowserTab, css, open_tab, wait }
import ../helpers { choose_ticket, chosen_ticket, skim, spot_of }
import ../rules/vector { xy }

with test_tabs

// Where the peas, the ravioli and the custard are laid out on a break.
const fresh = [xy(28.0, 42.0), xy(36.0, 69.0), xy(160.0, 21.0)]

fn expect_adding_keeps_the_aim(tab: BrowserTab) {
  for _ in 0..2 {
    (aimed_at, plates) = (spot_of(tab, ".sight"), tab.count(css(".plate")))
    tab.click("Add plate")
    expect tab.count(css(".plate")) == plates + 1 and spot_of(tab, ".sight") == aimed_at
  }
}

test "whichever plate is chosen, adding one keeps the aim, and so does starting over if it can" {
  set_time_limit(2m)
  for choice, way_off in [180, 180, 0, 180, 45] {
    for is_broken in [false, true] {
      tab = open_tab("/")
      tab.click("Sound")
      expect_adding_keeps_the_aim(tab)
      for _ in 0..choice { tab.press("n") }
      if is_broken {
        skim(tab, way_off, 100, 0)
        wait(2s)
        expect tab.count(css(".shards")) == 1
      }

      expect_adding_keeps_the_aim(tab)
      tab.click("Start over")
      expect spot_of(tab, ".sight") == (fresh.get(choice) else fresh[0])
      expect_adding_keeps_the_aim(tab)
    }
  }
}

test "starting over keeps a choice that the keys made by going round past a broken plate" {
  tab = open_tab("/")
  tab.click("Sound")
  skim(tab, 180, 100, 0)
  wait(2s)
  for _ in 0..2 { tab.press("n") }
  expect tab.count(css(".shards.peas")) == 1 and spot_of(tab, ".sight") == fresh[1]
  tab.click("Start over")
  expect spot_of(tab, ".sight") == fresh[1]
}

fn slow_motion_and_sound(tab: BrowserTab) -> List<Bool> {
  ["Slow motion", "Sound"].map(button => tab.attribute(button, "aria-pressed") == "true")
}

test "Slow motion and Sound last through a new ticket and Start over, but not a reload" {
  tab = open_tab("/")
  tab.click("Slow motion")
  tab.click("Sound")
  choose_ticket(tab, "Dry run")
  expect slow_motion_and_sound(tab) == [true, false]
  tab.click("Start over")
  expect slow_motion_and_sound(tab) == [true, false]
  tab.reload()
  expect chosen_ticket(tab) == "On a break"
  expect slow_motion_and_sound(tab) == [false, true]
}
