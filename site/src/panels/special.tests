import test_tabs { BrowserTab, css, wait }
import ../helpers {
  choose_ticket, chosen_ticket, moves, notice, open_special, outline, play_out, put, ratings, skim,
  slip, spot_of, write_layout,
}
import ../rules/special/samples { custard_ticket }
import ../rules/vector { xy }

with test_tabs

fn own_stars(tab: BrowserTab) -> Text { ratings(tab)[8] }

test "par is the fewest moves of any clean try, including the one just served" {
  set_time_limit(5m)
  tab = open_special()
  put(tab, "Peas", 30, 50)
  put(tab, "Lamp", 150, 38)
  tab.click("Cook it")
  expect moves(tab) == "0 moves, no par yet"
  play_out(tab, -37, 84, 0)
  expect slip(tab) == ["★☆☆", "✗ 1 move, no par yet"] and own_stars(tab) == "★☆☆"
  tab.click("Try again")
  for _ in 0..2 { play_out(tab, -6, 48, 0) }
  expect slip(tab) == ["★★★", "✓ 2 moves, par 2"]
  tab.click("Try again")
  play_out(tab, -8, 64, 6)
  expect slip(tab) == ["★★★", "✓ 1 move, par 1"]
  tab.click("Try again")
  for _ in 0..2 { play_out(tab, -6, 48, 0) }
  expect slip(tab) == ["★★☆", "✗ 2 moves, par 1"] and own_stars(tab) == "★★★"
  expect ratings(tab)[0] == "☆☆☆"
  tab.click("Take a break")
  expect chosen_ticket(tab) == "On a break"
}

test "Edit goes back to the layout as written, a change wipes the par, and Undo brings it back" {
  set_time_limit(5m)
  tab = open_special()
  write_layout(tab, custard_ticket())
  water = outline(tab, "water")
  tab.click("Cook it")
  expect outline(tab, "water") == water
  play_out(tab, 0, 60, 0)
  expect spot_of(tab, ".plate").distance_to(xy(145.7, 34.4)) < 0.07
    and outline(tab, "water") != water
  tab.click("Edit")
  expect spot_of(tab, ".plate") == xy(30.0, 45.0) and outline(tab, "water") == water
  put(tab, "Pot", 30, 45)
  tab.type("Title", "Soup")
  expect moves(tab) == "par 1" and own_stars(tab) == "★★★"

  put(tab, "Remove", 80, 52)
  expect moves(tab) == "no par yet" and own_stars(tab) == "☆☆☆"
  tab.click("Cook it")
  play_out(tab, 0, 60, 0)
  expect spot_of(tab, ".plate").distance_to(xy(128.9, 45.0)) < 0.07 and slip(tab).is_empty()
  tab.click("Edit")
  tab.click("Undo")
  expect outline(tab, "water") == water and moves(tab) == "par 1" and own_stars(tab) == "★★★"

  tab.click("Clear")
  tab.click("Undo")
  tab.reload()
  choose_ticket(tab, "Soup")
  expect outline(tab, "water") == water and moves(tab) == "par 1" and own_stars(tab) == "★★★"
}

test "Cook it is refused with the reason, and a towel leaves something to do" {
  set_time_limit(2m)
  tab = open_special()
  put(tab, "Custard", 150, 38)
  tab.click("Cook it")
  expect notice(tab) == "It can't be cooked without a lamp."
  put(tab, "Lamp", 150, 38)
  put(tab, "Lamp", 40, 40)
  tab.click("Cook it")
  expect notice(tab) == "It can't be cooked with fewer plates than lamps."
  put(tab, "Remove", 40, 40)
  tab.click("Cook it")
  expect notice(tab) == "It can't be cooked, since it would be served without a move."
  put(tab, "Towel", 150, 38)
  tab.click("Cook it")
  tab.click("Whip towel")
  wait(3s)
  expect slip(tab) == ["★★★", "✓ 1 move, par 1"]
  tab.click("Edit")
  for left in [[0, 1, 1], [0, 0, 1]] {
    put(tab, "Remove", 150, 38)
    expect [".plate", ".towel", ".lamp"].map(name => tab.count(css(name))) == left
  }
}

test "cooking aims the oldest plate, hides the landing, and can be left in mid-skim" {
  set_time_limit(2m)
  tab = open_special()
  put(tab, "Ravioli", 90, 60)
  put(tab, "Peas", 30, 20)
  put(tab, "Lamp", 150, 38)
  for _ in 0..2 {
    tab.click("Cook it")
    expect chosen_ticket(tab) == "My special"
    expect spot_of(tab, ".sight") == xy(90.0, 60.0) and moves(tab) == "0 moves, no par yet"
    expect tab.count(css(".forecast")) == 1 and tab.count(css(".landing")) == 0
    tab.press("n")
    skim(tab, 0, 60, 0)
    wait(300ms)
    tab.click("Edit")
    wait(300ms)
    expect spot_of(tab, ".plate.peas") == xy(30.0, 20.0)
  }
}

test "choosing My special on the rail goes back to the layout only from another ticket" {
  set_time_limit(2m)
  tab = open_special()
  put(tab, "Peas", 30, 50)
  put(tab, "Lamp", 150, 38)
  tab.click("Cook it")
  play_out(tab, 0, 30, 0)
  expect spot_of(tab, ".plate") == xy(49.47, 50.0)
  choose_ticket(tab, "My special")
  expect spot_of(tab, ".plate") == xy(49.47, 50.0) and moves(tab) == "1 move, no par yet"
  choose_ticket(tab, "Dry run")
  choose_ticket(tab, "My special")
  expect tab.is_visible("Cook it") and spot_of(tab, ".plate.peas") == xy(30.0, 50.0)
  expect tab.attribute("Lamp", "aria-pressed") == "true"
}

test "a broken plate earns no par and no star, and trying again keeps the plate and the shot" {
  set_time_limit(2m)
  tab = open_special()
  put(tab, "Peas", 30, 50)
  put(tab, "Custard", 30, 20)
  put(tab, "Lamp", 150, 38)
  tab.click("Cook it")
  tab.press("n")
  play_out(tab, 180, 60, 0)
  expect tab.texts(css(".slip h2")) == ["Eighty-six that"]
  expect moves(tab) == "1 move, no par yet" and own_stars(tab) == "☆☆☆"
  tab.click("Try again")
  expect spot_of(tab, ".plate.custard") == xy(30.0, 20.0)
  expect spot_of(tab, ".sight") == xy(30.0, 20.0)
  expect tab.texts(css(".reading")) == ["180° right", "60%", "no spin"]
  expect moves(tab) == "0 moves, no par yet"
}

test "one Undo too many loses the par and the stars, though the same layout is written again" {
  set_time_limit(2m)
  tab = open_special()
  put(tab, "Peas", 30, 50)
  put(tab, "Lamp", 150, 38)
  tab.click("Cook it")
  play_out(tab, -8, 64, 6)
  expect moves(tab) == "1 move, par 1"
  tab.click("Edit")
  tab.click("Undo")
  expect tab.count(css(".lamp")) == 0
  put(tab, "Lamp", 150, 38)
  expect moves(tab) == "no par yet" and own_stars(tab) == "☆☆☆" and tab.is_disabled("Copy link")
  tab.reload()
  choose_ticket(tab, "My special")
  expect spot_of(tab, ".plate.peas") == xy(30.0, 50.0) and spot_of(tab, ".lamp") == xy(150.0, 38.0)
  expect tab.is_disabled("Undo")
}

test "a try sets no par on a layout that another tab has changed, heard or not" {
  set_time_limit(2m)
  for is_heard in [true, false] {
    tab = open_special()
    tab.click("Clear")
    write_layout(tab, custard_ticket())
    tab.click("Cook it")
    skim(tab, 0, 60, 0)
    saved = tab.stored(:local, "special") else panic("nothing was saved")
    tab.store(:local, "special", saved.replace("146", "60"), is_heard: is_heard)
    wait(5s)
    expect notice(tab) == "The layout was changed in another tab."
    expect moves(tab) == "no par yet"
      and own_stars(tab) == "☆☆☆"
      and spot_of(tab, ".lamp").x == 60.0
    tab.close()
  }
}
