// Where the page and the rail are scrolled to, as tickets begin and the window changes.
import json
import test_tabs { BrowserTab, becomes_true, css, wait }
import ../helpers { choose_ticket, chosen_ticket, play_out }
import ../phone_helpers { is_inside, open_phone, window_box }
import ../rules/orders { Order }
import ../rules/special/layout { Layout }
import ../rules/special/samples { code_by_hand, lamp, plate }
import ../rules/special/special as saved_special { Recipe, Special }

with test_tabs

fn is_tab_on_rail(tab: BrowserTab) -> Bool {
  is_inside(tab.bounding_box(css("[aria-selected=true]")), tab.bounding_box(css(".rail")))
}

test "Next ticket on a phone shows the new ticket's tab, its ring and its plate" {
  set_time_limit(2m)
  for (width, height) in [(390, 800), (667, 375)] {
    tab = open_phone(width, height)
    choose_ticket(tab, "Old trick")
    tab.click("Whip towel")
    expect becomes_true(5s, () => tab.is_visible("Next ticket"))
    tab.click("Next ticket")
    wait(300ms)
    expect chosen_ticket(tab) == "Round the pot" and is_tab_on_rail(tab)
    for box in tab.bounding_boxes(css("[aria-selected=true], .lamp, .plate")) {
      expect is_inside(box, window_box(width, height))
    }

    tab.close()
  }
}

test "turning a phone keeps the chosen tab in sight" {
  tab = open_phone(844, 390)
  choose_ticket(tab, "Two for one")
  tab.resize(390, 844)
  wait(300ms)
  expect is_tab_on_rail(tab)
}

fn page_top(tab: BrowserTab) -> F64 { tab.bounding_box(css("main")).y }

fn rail_start(tab: BrowserTab) -> F64 { tab.bounding_box(css("[role=tab]:first-child")).x }

// Scrolls by hand, until the chosen tab is as far out of sight as it can be.
fn look_away(tab: BrowserTab) {
  tab.scroll_by(css(".hint"), 0.0, -2000.0)
  is_early = tab.count(css("[aria-selected=true]:nth-child(-n + 5)")) == 1
  tab.scroll_by(css(".rail"), if is_early { 2000.0 } else { -2000.0 }, 0.0)
  tab.scroll_by(css(".hint"), 0.0, 2000.0)
  wait(300ms)
  expect page_top(tab) < 0.0
}

fn expect_begun_in_sight(tab: BrowserTab, title: Str, begin: fn()) {
  look_away(tab)
  begin()
  wait(300ms)
  expect chosen_ticket(tab) == title
  expect page_top(tab) == 0.0 and is_tab_on_rail(tab)
}

// Left to itself, its tab would be wider than a small phone's rail.
const widest = "🍮".repeat(24)

fn link_to(title: Str) -> Text {
  "/#{code_by_hand([plate(30, 50), lamp(150, 38)], title: title)}"
}

const phones = [(390, 800), (667, 375), (320, 568)]

test "each printed ticket begins at the top of the page, with its whole tab on the rail" {
  set_time_limit(5m)
  for (width, height) in phones {
    tab = open_phone(width, height)
    tab.focus(css("[aria-selected=true]"))
    for order in Order.all[1..] {
      expect_begun_in_sight(tab, order.title, () => tab.press("right"))
    }

    for order in Order.all[..8] {
      expect_begun_in_sight(tab, order.title, () => choose_ticket(tab, order.title))
    }

    tab.close()
  }
}

test "a ticket begins in sight after a slip, a link, the history, Cook it, Edit or another tab" {
  set_time_limit(5m)
  for (width, height) in phones {
    tab = open_phone(width, height)
    choose_ticket(tab, "Dry run")
    play_out(tab, -8, 64, 6)
    expect_begun_in_sight(tab, "Wet side", () => tab.click("Next ticket"))
    expect_begun_in_sight(tab, "Soup", () => tab.visit(link_to("Soup")))
    expect_begun_in_sight(tab, widest, () => tab.visit(link_to(widest)))
    expect_begun_in_sight(tab, "Soup", () => tab.back())
    expect_begun_in_sight(tab, widest, () => tab.forward())
    expect_begun_in_sight(tab, widest, () => tab.reload())
    play_out(tab, -8, 64, 6)
    expect_begun_in_sight(tab, "On a break", () => tab.click("Take a break"))

    // The linked ticket's tab comes after this one's.
    saved = Special {
      title: widest,
      recipe: Recipe { layout: Layout.of([plate(30, 50), lamp(150, 38)]) },
    }

    tab.store(:local, "special", json.encode(saved))
    expect_begun_in_sight(tab, widest, () => tab.click(css("[role=tab]:nth-child(10)")))
    tab.click("Cook it")
    expect_begun_in_sight(tab, widest, () => tab.click("Edit"))
    tab.scroll_by(css(".hint"), 0.0, 2000.0)
    tab.click("Cook it")
    expect page_top(tab) == 0.0 and is_tab_on_rail(tab)
    expect_begun_in_sight(
      tab,
      "My special",
      () => tab.store(:local, "special", json.encode(Special {})),
    )
    tab.visit("/#1.AA")
    expect chosen_ticket(tab) == "On a break" and is_tab_on_rail(tab)
    tab.close()
  }
}

test "at each new width, the rail brings any ticket's whole tab back into sight" {
  set_time_limit(5m)
  tab = open_phone(390, 844)
  tab.visit(link_to(widest))
  for place in 1..=11 {
    tab.click(css("[role=tab]:nth-child({place})"))
    look_away(tab)
    for (width, height) in [(844, 390), (560, 320), (320 + Random.below(700), 600), (390, 844)] {
      tab.resize(width, height)
      wait(300ms)
      expect is_tab_on_rail(tab)
    }
  }
}

// A phone's window changes its height as the address bar comes and goes.
test "what's scrolled by hand stays through Start over, Try again and a new height" {
  set_time_limit(2m)
  tab = open_phone(390, 800)
  choose_ticket(tab, "Oil slick")
  play_out(tab, 11, 90, 0)
  look_away(tab)
  tab.scroll_by(css(".hint"), 0.0, page_top(tab) + 300.0)
  wait(300ms)
  (top, start) = (page_top(tab), rail_start(tab))
  expect top < 0.0 and not is_tab_on_rail(tab)
  for button in ["Try again", "Start over"] {
    tab.click(button)
    wait(300ms)
    expect (page_top(tab), rail_start(tab)) == (top, start)
  }

  tab.resize(390, 860)
  wait(300ms)
  expect page_top(tab) < 0.0 and rail_start(tab) == start

  // A new width moves the rail alone.
  tab.resize(400, 860)
  wait(300ms)
  expect page_top(tab) < -200.0 and is_tab_on_rail(tab)
}

test "a title that grows as it's typed stays on the rail, and the page stays at its field" {
  set_time_limit(2m)
  tab = open_phone(390, 800)
  tab.visit(link_to("Soup"))
  choose_ticket(tab, "My special")
  look_away(tab)
  top = page_top(tab)
  tab.type("Title", widest)
  wait(300ms)
  expect chosen_ticket(tab) == widest and is_tab_on_rail(tab) and page_top(tab) == top
}
