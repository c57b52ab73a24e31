import test_tabs { css, open_tab, wait }
import ../helpers { moves, open_ticket, pea_counts, skim }

with test_tabs

// This push is a jolt of 330 cm/s², which is 28% of a bar. Peas grip to 6%, and a fishcake to 71%.
test "the gauges show the peas slipping while the fishcake holds" {
  tab = open_tab("/")
  expect tab.texts(css(".verdict")) == ["holding", "holding"]
  skim(tab, 0, 40, 0)
  wait(100ms)
  expect tab.texts(css(".gauge > :first-child")) == ["Peas", "Fishcake"]
  expect tab.texts(css(".verdict")) == ["slipping", "holding"]
  expect tab.has_text(css(".slipping"), "Peas")
  expect (tab.attribute(css(".slipping .jolt"), "style") else "").contains("28%")
  expect (tab.attribute(css(".slipping .grip"), "style") else "").contains("6%")
  expect (tab.attribute(css(".gauge:not(.slipping) .grip"), "style") else "").contains("71%")
}

test "peas slip while their plate slides, and then it's served" {
  tab = open_ticket("Dry run")
  skim(tab, -8, 64, 6)
  wait(1s)
  expect tab.texts(css(".verdict")) == ["slipping", "holding"] and tab.count(css(".slip")) == 0
  wait(6s)
  expect tab.is_visible("Service!") and tab.texts(css(".slip .rating")) == ["★★★"]
}

test "peas that end in a tight heap hold, and their ticket is served" {
  tab = open_ticket("Dry run")
  skim(tab, -32, 78, 14)
  wait(7s)
  expect tab.texts(css(".verdict")) == ["holding", "holding"]
  expect tab.is_visible("Service!") and tab.texts(css(".slip .rating")) == ["★★★"]
  expect pea_counts(tab) == [12, 0, 0]
}

test "peas that end in a tight heap beyond the ring hold, and the dots come back" {
  tab = open_ticket("Dry run")
  skim(tab, -29, 81, 13)
  wait(7s)
  expect tab.texts(css(".verdict")) == ["holding", "holding"] and tab.count(css(".forecast")) == 1
  expect moves(tab) == "1 move, par 1" and tab.count(css(".slip")) == 0
}

test "peas that end in a tight heap on a break hold, and the dots come back" {
  tab = open_tab("/")
  skim(tab, -6, 78, 10)
  wait(7s)
  expect tab.texts(css(".verdict")) == ["holding", "holding"] and tab.count(css(".forecast")) == 1
}

test "the tally follows the peas to the floor" {
  tab = open_tab("/")
  expect pea_counts(tab) == [12, 0, 0]
  skim(tab, 180, 45, 0)
  wait(3s)
  expect pea_counts(tab) == [0, 0, 12]
  expect tab.count(css(".pea.dropped")) == 12
}

test "a crash into the pot leaves peas on the counter, and each one is counted" {
  tab = open_tab("/")
  skim(tab, -24, 90, 0)
  wait(5s)
  counts = pea_counts(tab)
  expect counts.sum() == 12 and counts[1] > 0 and counts[2] == tab.count(css(".pea.dropped"))
}

test "a plate that has lost all of its food says so" {
  tab = open_tab("/")
  skim(tab, -22, 90, 25)
  wait(5s)
  expect tab.count(css(".plate.peas")) == 1 and pea_counts(tab)[0] == 0
  expect tab.is_visible("Nothing is left on this plate.") and tab.count(css(".gauge")) == 0
}
