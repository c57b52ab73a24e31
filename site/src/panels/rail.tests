import test_tabs { css, open_tab, wait }
import ../helpers {
  choose_ticket, chosen_ticket, moves, open_ticket, play_out, point, press, ratings, skim, slip,
  spot_of,
}
import ../rules/vector { xy }

with test_tabs

test "a plate that stops under the lamp is served, and its stars are kept" {
  tab = open_ticket("Dry run")
  expect spot_of(tab, ".lamp") == xy(150.0, 38.0) and tab.count(css(".lamp.filled")) == 0
  skim(tab, -8, 64, 6)
  wait(5s)
  expect tab.count(css(".lamp.filled")) == 1
  expect tab.texts(css(".slip li")) == ["✓ Under the lamp", "✓ Nothing spilled", "✓ 1 move, par 1"]
  expect tab.is_disabled("Skim it")
  tab.click("Next ticket")
  expect tab.count(css(".slip")) == 0 and tab.count(css(".plate.ravioli")) == 1
  tab.reload()
  expect ratings(tab)[..2] == ["★★★", "☆☆☆"]
}

test "a slower try earns fewer stars, and doesn't take away better ones" {
  set_time_limit(2m)
  tab = open_ticket("Dry run")
  for (extra_moves, stars, best) in [(1, "★★☆", "★★☆"), (0, "★★★", "★★★"), (2, "★★☆", "★★★")] {
    for _ in 0..extra_moves {
      skim(tab, 0, 0, 0)
      wait(400ms)
    }

    skim(tab, -8, 64, 6)
    wait(5s)
    expect tab.texts(css(".slip .rating")) == [stars] and ratings(tab)[0] == best
    tab.click("Try again")
  }
}

test "three skims serve Full house, whose slip offers a break" {
  set_time_limit(2m)
  tab = open_ticket("Full house")
  play_out(tab, -4, 72, 0)
  for strength in [66, 56] {
    tab.press("n")
    play_out(tab, 0, strength, 0)
  }

  expect [".plate.peas", ".plate.custard", ".plate.ravioli"].map(plate => spot_of(tab, plate))
    == [xy(183.05, 45.95), xy(146.62, 15.63), xy(144.43, 66.06)]
  expect slip(tab) == ["★★★", "✓ 3 moves, par 3"]
  expect tab.texts(css(".slip button")) == ["Try again", "Take a break"]
  tab.click("Take a break")
  expect chosen_ticket(tab) == "On a break"
  expect tab.texts(css(".reading")) == ["straight", "66%", "↻ 1.0 rev/s"]
}

test "the wrong spin misses Round the pot's ring, which brings no slip and costs no stars" {
  set_time_limit(2m)
  tab = open_ticket("Round the pot")
  play_out(tab, -14, 64, 12)
  expect spot_of(tab, ".plate") == xy(173.0, 35.46) and slip(tab)[0] == "★★★"
  tab.click("Try again")
  play_out(tab, -14, 64, -12)
  expect spot_of(tab, ".plate") == xy(166.41, 11.79)
  expect tab.count(css(".slip")) == 0 and tab.count(css(".forecast")) == 1
  expect tab.texts(css("[aria-selected=true] .rating")) == ["★★★"]
}

test "a second press while the plate is moving is neither a push nor a move" {
  tab = open_ticket("Dry run")
  skim(tab, -8, 64, 6)
  wait(100ms)
  tab.click("Skim it")
  wait(5s)
  expect tab.is_visible("✓ 1 move, par 1")
}

test "a broken plate ends the ticket, and trying again keeps the shot" {
  tab = open_ticket("Oil slick")
  skim(tab, 11, 90, 0)
  wait(3s)
  expect tab.is_visible("A plate went over the edge.") and tab.is_focused("Try again")
  tab.click("Try again")
  expect spot_of(tab, ".plate") == xy(28.0, 26.0) and tab.value("Strength") == "90"
  expect moves(tab) == "0 moves, par 1" and ratings(tab)[2] == "☆☆☆"
}

test "a ticket puts away the tools, and hides where the plate will land" {
  tab = open_tab("/")
  tab.click("Sponge")
  expect tab.count(css(".landing")) == 1
  choose_ticket(tab, "Wet side")
  expect ["Fling", "Sponge", "Oil", "Add plate", "Whip towel"].all(name => tab.is_disabled(name))
  expect tab.attribute("Skim", "aria-pressed") == "true"
  expect tab.count(css(".landing")) == 0 and tab.count(css(".forecast")) == 1
}

test "one drag of the towel is one move, and a click on it is none" {
  tab = open_ticket("Old trick")
  press(tab, 140.0, 58.0)
  tab.pointer_up()
  expect moves(tab) == "0 moves, par 1"
  press(tab, 140.0, 58.0)
  for x in [116.0, 76.0, 46.0] {
    point(tab, x, 58.0)
    wait(17ms)
  }

  tab.pointer_up()
  wait(3s)
  expect tab.texts(css(".slip .rating")) == ["★★★"]
}

// The tow needs small steps, or the plate slips at each jerk.
test "fetching a plate with the towel, towing it and snatching the towel away is three moves" {
  set_time_limit(5m)
  tab = open_ticket("Soft landing")
  tab.set_frame_rate(30)
  press(tab, 168.0, 56.0)
  point(tab, 26.0, 22.0)
  wait(2s)
  for step in 1..=210 {
    point(tab, 26.0 + 142.0 * F64(step) / 210.0, 22.0 + 36.0 * F64(step) / 210.0)
    wait(7s / 210)
  }

  wait(2s)
  point(tab, 60.0, 56.0)
  tab.pointer_up()
  wait(3s)
  expect tab.texts(css(".slip li")) == ["✓ Under the lamp", "✓ Nothing spilled", "✗ 3 moves, par 2"]
  expect tab.texts(css(".slip .rating")) == ["★★☆"]
}

test "a drag of the towel that starts again is another move, in slow motion too" {
  set_time_limit(2m)
  for is_slow in [false, true] {
    tab = open_ticket("Soft landing")
    if is_slow { tab.click("Slow motion") }
    press(tab, 168.0, 56.0)
    for (hold, x, count) in [
      (0ms, 128.0, "1 move"),
      (200ms, 108.0, "1 move"),
      (1s, 106.0, "1 move"),
      (1s, 104.0, "2 moves"),
    ] {
      wait(hold)
      point(tab, x, 56.0)
      expect moves(tab) == "{count}, par 2"
    }

    wait(1s)
    tab.pointer_up()
    expect moves(tab) == "2 moves, par 2"
    tab.close()
  }
}

test "a drag of the towel that turns back is another move" {
  tab = open_ticket("Soft landing")
  press(tab, 168.0, 56.0)
  for (x, count) in [
    (108.0, "1 move"),
    (123.0, "1 move"),
    (133.0, "2 moves"),
    (168.0, "2 moves"),
    (143.0, "3 moves"),
  ] {
    point(tab, x, 56.0)
    expect moves(tab) == "{count}, par 2"
  }
}

test "a snatch of the towel with a little recoil is one move" {
  tab = open_ticket("Old trick")
  press(tab, 140.0, 58.0)
  point(tab, 10.0, 58.0)
  wait(200ms)
  point(tab, 20.0, 58.0)
  tab.pointer_up()
  wait(3s)
  expect tab.is_visible("✓ 1 move, par 1") and tab.texts(css(".slip .rating")) == ["★★★"]
}

test "a whip is one move though its key is pressed twice, and none once the ticket is served" {
  tab = open_ticket("Old trick")
  tab.press("t")
  wait(50ms)
  tab.press("t")
  wait(3s)
  expect tab.is_visible("✓ 1 move, par 1") and spot_of(tab, ".towel") == xy(53.0, 44.0)
  tab.press("t")
  wait(1s)
  expect tab.is_visible("✓ 1 move, par 1") and spot_of(tab, ".towel") == xy(53.0, 44.0)
}

test "a drag that's still going on can't move the towel or cost a move once the ticket is served" {
  tab = open_ticket("Old trick")
  press(tab, 140.0, 58.0)
  point(tab, 46.0, 58.0)
  wait(3s)
  served_at = spot_of(tab, ".towel")
  point(tab, 20.0, 58.0)
  wait(500ms)
  expect tab.is_visible("Service!") and spot_of(tab, ".towel") == served_at
  point(tab, 90.0, 58.0)
  expect tab.is_visible("✓ 1 move, par 1") and moves(tab) == "1 move, par 1"
}

test "two tabs that are played at once both keep their stars" {
  (first, second) = (open_ticket("Dry run"), open_ticket("Wet side"))
  skim(first, -8, 64, 6)
  skim(second, -9, 70, 0)
  wait(6s)
  expect ratings(first)[..3] == ["★★★", "★★★", "☆☆☆"] and ratings(second) == ratings(first)
  first.reload()
  expect ratings(first) == ratings(second)
}

test "saved stars that make no sense are ignored" {
  tab = open_tab("/")
  tab.store(:local, "progress", `{"stars":{"dry_run":9}}`)
  tab.reload()
  expect ratings(tab) == List.filled(9, "☆☆☆")
}
