// Taking plates away on a break.
import test_tabs { BrowserTab, becomes_true, css, open_tab, wait }
import ../helpers {
  choose_ticket, notice, outline, pass, pea_counts, play_out, point, press, put, skim, spot_of,
  spots_of, write_layout,
}
import ../phone_helpers { expect_fit, in_picture, open_phone, scroll_to_top }
import ../rules/special/samples { code_by_hand, custard_ticket }
import ../rules/special/thing { Spot }
import ../rules/vector { Vector, xy }

with test_tabs

// Where the plates are laid out on a break.
const peas = xy(28.0, 42.0)
const ravioli = xy(36.0, 69.0)
const custard = xy(160.0, 21.0)

fn take_away_at(tab: BrowserTab, x: Int, y: Int) { put(tab, "Take away", x, y) }
fn choose_at(tab: BrowserTab, x: Int, y: Int) { put(tab, "Skim", x, y) }

fn add_plates(tab: BrowserTab, count: Int) {
  for _ in 0..count { tab.click("Add plate") }
}

// The expected spot is given to a tenth of a centimeter.
fn is_at(tab: BrowserTab, selector: Str, x: F64, y: F64) -> Bool {
  spot = spot_of(tab, selector)
  spot.x.is_near(x, 0.051) and spot.y.is_near(y, 0.051)
}

fn streaks(tab: BrowserTab) -> List<Text> {
  ["water", "oil", "sauce"].map(liquid => outline(tab, liquid))
}

test "a plate that's taken away is gone, and nothing bumps into it" {
  set_time_limit(2m)
  tab = open_tab("/")
  take_away_at(tab, 36, 69)
  expect spots_of(tab, ".plate") == [peas, custard] and spot_of(tab, ".sight") == peas
  expect tab.count(css(".raviolo")) == 0 and tab.count(css(".dab")) == 9
  expect spot_of(tab, ".morsel.custard") == custard
  play_out(tab, 73, 30, 0)
  expect is_at(tab, ".plate.peas", 33.7, 60.6)

  tab.click("Start over")
  play_out(tab, 73, 30, 0)
  expect is_at(tab, ".plate.peas", 30.1, 48.9)
}

test "a press on anything else takes nothing, and nor does a drag" {
  set_time_limit(2m)
  tab = open_tab("/")
  spilled = streaks(tab)
  for (x, y) in [(110, 60), (88, 13), (185, 30), (90, 36)] { take_away_at(tab, x, y) }
  for (x, y) in [(110.0, 60.0), (185.0, 30.0)] {
    press(tab, x, y)
    point(tab, 160.0, 21.0)
    wait(100ms)
    tab.pointer_up()
  }

  expect spots_of(tab, ".plate") == [peas, ravioli, custard] and notice(tab) == ""

  press(tab, 160.0, 21.0)
  expect spots_of(tab, ".plate") == [peas, ravioli]
  point(tab, 36.0, 69.0)
  wait(100ms)
  tab.pointer_up()
  expect spots_of(tab, ".plate") == [peas, ravioli] and spot_of(tab, ".towel") == xy(164.0, 21.0)
  expect streaks(tab) == spilled and tab.count(css(".pot")) == 1
}

test "a plate that's taken makes room for one more, which is the next dish in turn" {
  set_time_limit(2m)
  tab = open_tab("/")
  add_plates(tab, 9)
  expect tab.is_disabled("Add plate")
  take_away_at(tab, 36, 69)
  expect tab.is_enabled("Add plate")
  tab.click("Add plate")
  expect tab.count(css(".plate")) == 12 and tab.count(css(".peas:nth-child(12 of .plate)")) == 1
  expect tab.is_disabled("Add plate")
}

test "shards count toward the twelve until they're taken" {
  set_time_limit(2m)
  tab = open_tab("/")
  choose_at(tab, 36, 69)
  play_out(tab, 90, 60, 0)
  expect is_at(tab, ".shards", 36.0, 92.5)
  add_plates(tab, 9)
  take_away_at(tab, 50, 92)
  expect tab.count(css(".shards")) == 1 and tab.is_disabled("Add plate")
  take_away_at(tab, 40, 92)
  expect tab.count(css(".shards")) == 0 and tab.count(css(".plate")) == 11
  tab.click("Add plate")
  expect tab.count(css(".plate")) == 12 and tab.is_disabled("Add plate")
}

test "the chosen plate stays chosen until it's taken itself, and Start over brings it back" {
  set_time_limit(2m)
  tab = open_tab("/")
  choose_at(tab, 160, 21)
  take_away_at(tab, 36, 69)
  expect spot_of(tab, ".sight") == custard
  tab.click("Start over")
  expect spots_of(tab, ".plate") == [peas, ravioli, custard] and spot_of(tab, ".sight") == custard
  take_away_at(tab, 160, 21)
  expect spot_of(tab, ".sight") == peas
  tab.click("Add plate")
  expect spot_of(tab, ".sight") == peas
  tab.click("Start over")
  expect spot_of(tab, ".sight") == custard
}

test "a plate that's chosen after another was taken is still itself after starting over" {
  set_time_limit(2m)
  tab = open_tab("/")
  take_away_at(tab, 28, 42)
  tab.press("n")
  expect spot_of(tab, ".sight") == custard
  tab.click("Start over")
  expect spot_of(tab, ".sight") == custard

  // An added plate is now third in the list, but it isn't in the fresh layout.
  take_away_at(tab, 36, 69)
  tab.click("Add plate")
  tab.press("n")
  expect spot_of(tab, ".sight") == xy(16.0, 15.0)
  tab.click("Start over")
  expect spot_of(tab, ".sight") == peas
}

test "with every plate taken, nothing is aimed and every pea is still there" {
  set_time_limit(2m)
  tab = open_tab("/")
  before = spots_of(tab, ".pea")
  for (x, y) in [(28, 42), (36, 69), (160, 21)] { take_away_at(tab, x, y) }
  for key in ["n", "f"] { tab.press(key) }
  expect tab.count(css(".plate, .sight, .forecast, .gauge")) == 0 and tab.is_disabled("Skim it")
  expect tab.is_visible("No plates are out.")
  expect pea_counts(tab) == [0, 12, 0] and tab.count(css(".morsel")) == 12
  expect spots_of(tab, ".pea") == before

  tab.click("Add plate")
  expect spot_of(tab, ".sight") == spot_of(tab, ".plate.peas")
  expect pea_counts(tab) == [12, 12, 0]
}

test "a sliding plate can't be taken, and isn't disturbed when another is" {
  set_time_limit(2m)
  tab = open_tab("/")
  tab.click("Slow motion")
  choose_at(tab, 36, 69)
  skim(tab, -10, 35, 0)
  wait(500ms)
  take_away_at(tab, 42, 68)
  expect tab.count(css(".plate")) == 3
  expect notice(tab) == "A plate that's still moving can't be taken away."
  take_away_at(tab, 160, 21)
  expect tab.count(css(".plate.custard")) == 0 and notice(tab) == ""
  expect 37.0 < spot_of(tab, ".plate.ravioli").x < 60.0
  expect becomes_true(20s, () => tab.count(css(".forecast")) > 0)
  expect is_at(tab, ".plate.ravioli", 64.1, 64.0)
}

test "a press that's refused doesn't choose the plate" {
  tab = open_tab("/")
  tab.click("Slow motion")
  skim(tab, 0, 20, 0)
  tab.press("n")
  take_away_at(tab, 30, 42)
  expect notice(tab) != "" and spot_of(tab, ".sight") == ravioli
}

fn expect_a_pull_to_skim(tab: BrowserTab, from: Vector) {
  press(tab, from.x, from.y)
  point(tab, from.x - 15.0, from.y)
  tab.pointer_up()
  wait(300ms)
  expect spot_of(tab, ".plate").x > from.x + 5.0
}

test "Take away can't be used on a ticket, a linked ticket or a cooked special" {
  set_time_limit(2m)
  tab = open_tab("/")
  tab.click("Take away")
  choose_ticket(tab, "Dry run")
  expect tab.is_disabled("Take away")
  expect_a_pull_to_skim(tab, xy(30.0, 50.0))

  choose_ticket(tab, "On a break")
  tab.click("Take away")
  tab.visit("/#{code_by_hand(custard_ticket())}")
  expect tab.is_disabled("Take away")
  expect_a_pull_to_skim(tab, xy(30.0, 45.0))

  choose_ticket(tab, "On a break")
  tab.click("Take away")
  choose_ticket(tab, "My special")
  write_layout(tab, custard_ticket())
  tab.click("Cook it")
  expect not tab.is_visible("Take away")
  expect_a_pull_to_skim(tab, xy(30.0, 45.0))
}

test "Take away can be reached and used by a finger, on a phone either way up" {
  set_time_limit(2m)
  for (width, height) in [(390, 800), (667, 375)] {
    tab = open_phone(width, height)
    tab.tap("Take away")
    scroll_to_top(tab)
    on_ravioli = in_picture(Spot { x: 36, y: 69 }, width < height)
    tab.finger_down(pass(), on_ravioli.x, on_ravioli.y)
    tab.finger_up()
    expect spots_of(tab, ".plate") == [xy(28.0, 42.0), xy(160.0, 21.0)]
    expect not tab.overflows_horizontally(css("html, [aria-label=Tools] button"))
    if width > height { expect_fit(tab, width, height) }
    tab.close()
  }
}

test "plates can be swapped until their peas fill the counter, and a break shot still comes to rest" {
  set_time_limit(5m)
  tab = open_tab("/")
  tab.click("Sound")
  tab.click("Take away")
  add_plates(tab, 9)
  var plates_added = 12
  loop {
    oldest = spot_of(tab, ":nth-child(1 of .plate)")
    press(tab, oldest.x, oldest.y)
    tab.pointer_up()
    if tab.is_disabled("Add plate") { break }
    tab.click("Add plate")
    plates_added += 1
  }

  expect plates_added > 12 + 30 and tab.count(css(".plate")) == 11
  play_out(tab, -30, 100, 25)
  every_pea = 12 * plates_added.ceil_div(3)
  expect pea_counts(tab).sum() == every_pea
  expect tab.count(css(".morsel.pea")) == every_pea
}
