import test_tabs { css, wait }
import ../helpers {
  chosen_ticket, moves, open_ticket, play_out, ratings, set_sliders, skim, slip, spot_of,
}
import ../rules/vector { xy }

with test_tabs

test "the first ticket is won as README.md shows" {
  tab = open_ticket("Dry run")
  set_sliders(tab, -8, 64, 6)
  expect tab.texts(css(".reading")) == ["8° left", "64%", "↻ 0.6 rev/s"]
  tab.click("Skim it")
  wait(5s)
  expect slip(tab) == ["★★★", "✓ 1 move, par 1"]
}

test "a plate that stops under the lamp is served, and its stars are kept" {
  tab = open_ticket("Dry run")
  expect spot_of(tab, ".lamp") == xy(150.0, 38.0) and tab.count(css(".lamp.filled")) == 0
  skim(tab, -8, 64, 6)
  wait(5s)
  expect tab.count(css(".lamp.filled")) == 1
  expect tab.texts(css(".slip li")) == ["✓ Under the lamp", "✓ Nothing spilled", "✓ 1 move, par 1"]
  expect tab.is_disabled("Skim it")
  tab.click("Next ticket")
  expect tab.count(css(".slip")) == 0 and tab.count(css(".plate.ravioli")) == 1
  tab.reload()
  expect ratings(tab)[..2] == ["★★★", "☆☆☆"]
}

test "three skims serve Full house, whose slip offers a break" {
  set_time_limit(2m)
  tab = open_ticket("Full house")
  play_out(tab, -4, 72, 0)
  for strength in [66, 56] {
    tab.press("n")
    play_out(tab, 0, strength, 0)
  }

  expect [".plate.peas", ".plate.custard", ".plate.ravioli"].map(plate => spot_of(tab, plate))
    == [xy(183.05, 45.95), xy(146.62, 15.63), xy(144.43, 66.06)]
  expect slip(tab) == ["★★★", "✓ 3 moves, par 3"]
  expect tab.texts(css(".slip button")) == ["Try again", "Take a break"]
  tab.click("Take a break")
  expect chosen_ticket(tab) == "On a break"
  expect tab.texts(css(".reading")) == ["straight", "66%", "↻ 1.0 rev/s"]
}

test "the wrong spin misses Round the pot's ring, which brings no slip and costs no stars" {
  set_time_limit(2m)
  tab = open_ticket("Round the pot")
  play_out(tab, -14, 64, 12)
  expect spot_of(tab, ".plate") == xy(173.0, 35.46) and slip(tab)[0] == "★★★"
  tab.click("Try again")
  play_out(tab, -14, 64, -12)
  expect spot_of(tab, ".plate") == xy(166.41, 11.79)
  expect tab.count(css(".slip")) == 0 and tab.count(css(".forecast")) == 1
  expect tab.texts(css("[aria-selected=true] .rating")) == ["★★★"]
}

test "a broken plate ends the ticket, and trying again keeps the shot" {
  tab = open_ticket("Oil slick")
  skim(tab, 11, 90, 0)
  wait(3s)
  expect tab.is_visible("A plate went over the edge.") and tab.is_focused("Try again")
  tab.click("Try again")
  expect spot_of(tab, ".plate") == xy(28.0, 26.0) and tab.value("Strength") == "90"
  expect moves(tab) == "0 moves, par 1" and ratings(tab)[2] == "☆☆☆"
}
