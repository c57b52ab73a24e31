// The stars on the rail.
import test_tabs { css, open_tab, wait }
import ../helpers { open_ticket, ratings, skim }

with test_tabs

test "a slower try earns fewer stars, and doesn't take away better ones" {
  set_time_limit(2m)
  tab = open_ticket("Dry run")
  for (extra_moves, stars, best) in [(1, "★★☆", "★★☆"), (0, "★★★", "★★★"), (2, "★★☆", "★★★")] {
    for _ in 0..extra_moves {
      skim(tab, 0, 0, 0)
      wait(400ms)
    }

    skim(tab, -8, 64, 6)
    wait(5s)
    expect tab.texts(css(".slip .rating")) == [stars] and ratings(tab)[0] == best
    tab.click("Try again")
  }
}

test "two tabs that are played at once both keep their stars" {
  (first, second) = (open_ticket("Dry run"), open_ticket("Wet side"))
  skim(first, -8, 64, 6)
  skim(second, -9, 70, 0)
  wait(6s)
  expect ratings(first)[..3] == ["★★★", "★★★", "☆☆☆"] and ratings(second) == ratings(first)
  first.reload()
  expect ratings(first) == ratings(second)
}

test "saved stars that make no sense are ignored" {
  tab = open_tab("/")
  tab.store(:local, "progress", `{"stars":{"dry_run":9}}`)
  tab.reload()
  expect ratings(tab) == List.filled(9, "☆☆☆")
}
