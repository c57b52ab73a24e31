import test_tabs { BrowserTab, css, open_tab, role, wait }
import ../helpers { moves, open_ticket, pass, point, press, slip, spot_of, spots_of }
import ../rules/vector { Vector, xy }

with test_tabs

test "the keys aim a shot and take it" {
  tab = open_tab("/")
  for key in ["a", "a", "a", "d", "w", "w", "s", "q", "q", "e", "n"] { tab.press(key) }
  expect tab.texts(css(".reading")) == ["2° left", "67%", "↻ 0.9 rev/s"]
  tab.press("f")
  wait(300ms)
  expect spot_of(tab, ".plate.ravioli").x > 50.0 and spot_of(tab, ".plate.peas").x == 28.0
  tab.press("r")
  expect spot_of(tab, ".plate.ravioli") == xy(36.0, 69.0)
}

test "the aim goes right round, and the strength and spin stop at their ends" {
  tab = open_tab("/")
  tab.type("Aim", "180")
  tab.type("Strength", "100")
  tab.type("Spin", "25")
  for key in ["d", "w", "e"] { tab.press(key) }
  expect tab.texts(css(".reading")) == ["179° left", "100%", "↻ 2.5 rev/s"]
}

test "the next plate skips broken ones, and the keys do no harm when all are broken" {
  tab = open_tab("/")
  tab.type("Aim", "90")
  tab.type("Strength", "80")
  tab.press("n")
  tab.press("f")
  wait(1s)
  for spot in [xy(160.0, 21.0), xy(28.0, 42.0)] {
    tab.press("n")
    expect spot_of(tab, ".sight") == spot
  }

  for _ in 0..2 {
    tab.press("f")
    wait(2s)
  }

  for key in ["n", "f"] { tab.press(key) }
  expect tab.is_visible("Every plate is on the floor.") and tab.is_disabled("Skim it")
}

test "the towel and slow motion have keys" {
  tab = open_tab("/")
  tab.press("t")
  wait(1s)
  tab.press("m")
  expect spot_of(tab, ".towel") == xy(77.0, 21.0)
  expect tab.attribute("Slow motion", "aria-pressed") == "true"
}

test "the wheel sets the spin only during a pull" {
  tab = open_tab("/")
  tab.scroll_by(pass(), 0.0, 100.0)
  expect tab.value("Spin") == "10"
  press(tab, 28.0, 42.0)
  point(tab, 15.0, 42.0)
  tab.scroll_by(pass(), 0.0, 100.0)
  expect tab.value("Spin") == "12"
}

test "help opens by its button or its key, and the keys are quiet behind it" {
  tab = open_tab("/")
  tab.click("Help")
  expect tab.has_text(role(:dialog), "Whip the towel")
  expect tab.has_text(role(:dialog), "starting again after a pause or turning back is a new move")
  expect tab.has_text(role(:dialog), "Flinging, spilling, sponging and slow towing need a pointer.")
  expect tab.has_text(role(:dialog), "Press one that has stopped, or its shards, and it's gone.")
  expect tab.has_text(role(:dialog), "Taking a plate away needs a pointer.")
  expect tab.has_text(role(:dialog), "Writing needs a pointer.")
  expect tab.has_text(role(:dialog), "Copy link gives a link that holds the whole ticket.")
  tab.press("w")
  tab.click("Close")
  expect tab.count(role(:dialog)) == 0 and tab.value("Strength") == "66"
  tab.press("?")
  expect tab.count(role(:dialog)) == 1
}

// A keyboard begins to repeat after half a second.
fn hold_for_two_seconds(tab: BrowserTab, key: Str) {
  tab.key_down(key)
  wait(500ms)
  for _ in 0..30 {
    tab.key_repeat(key)
    wait(50ms)
  }

  tab.key_up(key)
}

test "holding T whips the towel once" {
  set_time_limit(2m)
  tab = open_ticket("Old trick")
  hold_for_two_seconds(tab, "t")
  wait(1s)
  expect spot_of(tab, ".stage .towel") == xy(53.0, 44.0) and slip(tab) == ["★★★", "✓ 1 move, par 1"]
}

test "two taps of T whip the towel out and back" {
  tab = open_ticket("Soft landing")
  for (x, count) in [(81.0, "1 move"), (168.0, "2 moves")] {
    tab.press("t")
    wait(1s)
    expect spot_of(tab, ".stage .towel") == xy(x, 56.0) and moves(tab) == "{count}, par 2"
  }
}

test "a held F or M acts once, and a held W goes on" {
  set_time_limit(2m)
  tab = open_ticket("Dry run")
  tab.key_down("w")
  for _ in 0..5 { tab.key_repeat("w") }
  tab.key_up("w")
  expect tab.value("Strength") == "51"
  tab.type("Strength", "15")
  hold_for_two_seconds(tab, "f")
  expect moves(tab) == "1 move, par 1" and spot_of(tab, ".plate") == xy(32.25, 50.0)
  tab.key_down("m")
  tab.key_repeat("m")
  tab.key_up("m")
  expect tab.attribute("Slow motion", "aria-pressed") == "true"
}

// What a break shows after a key goes down and then `again` is done. The player has gone on to
// other things in between, so that acting a second time shows, whatever the key does.
fn shown_after(key: Str, again: fn(BrowserTab)) -> (Text, List<Vector>) {
  tab = open_tab("/")
  tab.type("Strength", "20")
  tab.key_down(key)
  if tab.count(role(:dialog)) > 0 { tab.click("Close") }
  wait(700ms)
  tab.click("Skim it")
  wait(2500ms)
  again(tab)
  wait(500ms)
  shown = (tab.screen(), spots_of(tab, ".plate, .stage .towel, .sight"))
  tab.close()
  shown
}

test "a key that repeats does nothing, unless it changes the aim, the strength or the spin" {
  set_time_limit(5m)
  for command in commands {
    key = command.keys
    once = shown_after(key, _ => {})
    twice = shown_after(key, tab => {
      tab.key_up(key)
      tab.press(key)
    })

    expect once != twice
    expect shown_after(key, tab => tab.key_repeat(key))
      == (if key is "a" | "d" | "w" | "s" | "q" | "e" { twice } else { once })
  }
}

test "a held Enter presses a button once, and a held Escape calls off only one pull" {
  set_time_limit(2m)
  tab = open_ticket("Soft landing")
  tab.focus("Whip towel")
  hold_for_two_seconds(tab, "enter")
  expect moves(tab) == "1 move, par 2"
  tab.key_down("escape")
  press(tab, 26.0, 22.0)
  point(tab, 10.0, 22.0)
  tab.key_repeat("escape")
  expect tab.count(css(".knob")) == 1
}
