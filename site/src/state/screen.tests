import test_tabs { BrowserTab, becomes_true, css, open_tab, wait }
import ../helpers {
  choose_ticket, chosen_ticket, notice, open_ticket, pass, pea_counts, pen_for, play_out, point,
  press, skim, slip, spot_of, spots_of,
}
import ../phone_helpers { is_inside, open_phone, window_box }
import ../rules/orders { Order }
import ../rules/special/samples {
  code_by_hand, custard_ticket, fullest, lamp, plate, pot, streak, towel,
}
import ../rules/special/thing { Spot, Thing }
import ../rules/vector { Vector, xy }
import ./pointer { Tool }

with test_tabs

// Using a control may have scrolled the page.
fn scroll_to_top(tab: BrowserTab) {
  tab.scroll_by(css(".hint"), 0.0, -2000.0)
  wait(500ms)
}

// All that play needs is in the window, and only a slip covers any of it, which is the picture.
fn expect_fit(tab: BrowserTab, width: Int, height: Int) {
  boxes = [pass(), css(".hint"), "Spin", "Start over"].map(target => tab.bounding_box(target))
  for i, box in boxes {
    expect is_inside(box, window_box(width, height))
    expect boxes[..i].all(other => not other.overlaps(box))
  }

  if tab.count(css(".slip")) > 0 {
    for box in tab.bounding_boxes(css(".slip, .slip button")) {
      expect is_inside(box, window_box(width, height))
      expect boxes[1..].all(other => not other.overlaps(box))
    }
  }

  expect tab.bounding_box(css(`rect[fill="url(#steel)"]`)).width >= 400.0
  expect not tab.overflows_horizontally(css("html, .hint"))
}

test "a phone held sideways shows the counter, the count of moves, Spin and Start over" {
  set_time_limit(2m)
  for title in ["Full house", "Wet side"] {
    tab = open_ticket(title)
    for (width, height) in [(844, 390), (667, 375), (932, 430)] {
      tab.resize(width, height)
      expect tab.is_visible(css(".hint .moves"))
      expect_fit(tab, width, height)
    }
  }
}

test "the smallest phone held sideways shows the whole of a three-star slip" {
  set_time_limit(2m)
  tab = open_ticket("Dry run")
  tab.resize(667, 375)
  skim(tab, -8, 64, 6)
  wait(5s)
  scroll_to_top(tab)
  expect tab.texts(css(".slip .rating, .slip button")) == ["★★★", "Try again", "Next ticket"]
  expect_fit(tab, 667, 375)
}

test "a pull gives the same shot on a phone held sideways as on a desk" {
  for (width, height) in [(1280, 800), (844, 390)] {
    tab = open_ticket("Dry run")
    tab.resize(width, height)
    press(tab, 30.0, 50.0)
    point(tab, 10.0, 55.0)
    expect tab.texts(css(".reading"))[..2] == ["14° left", "57%"]
  }
}

// The corners of the range of sideways windows, both sides of the one breakpoint within it, and one
// more window that's drawn at random.
fn expect_fit_sideways(tab: BrowserTab) {
  scroll_to_top(tab)
  for (width, height) in [
    (667, 375),
    (667, 430),
    (860, 375),
    (861, 375),
    (932, 375),
    (932, 430),
    (667 + Random.below(266), 375 + Random.below(56)),
  ] {
    tab.resize(width, height)
    expect_fit(tab, width, height)
  }
}

test "every ticket, tool and slip fits any sideways window, with a touch screen or without" {
  set_time_limit(5m)
  for tab in [open_phone(667, 375), open_tab("/")] {
    for tool in Tool.all {
      tab.click(tool.label)
      expect_fit_sideways(tab)
    }

    for order in Order.all[1..] {
      choose_ticket(tab, order.title)
      expect_fit_sideways(tab)
    }

    for (aim, strength, spin, heading) in [
      (180, 60, 0, "Eighty-six that"), (-35, 82, 2, "Service!"),
    ] {
      choose_ticket(tab, "Dry run")
      skim(tab, aim, strength, spin)
      expect becomes_true(8s, () => tab.is_visible(heading))
      expect_fit_sideways(tab)
      tab.click("Try again")
    }
  }
}

// A line of text is as tall as its letters make it.
test "text is no smaller on a phone held sideways than on an upright one" {
  set_time_limit(2m)
  tab = open_phone(667, 375)
  choose_ticket(tab, "Old trick")
  tab.press("t")
  wait(3s)
  texts = css(".title, .rating, .moves, .dial > span, h2, li, dd, .gauge > span, button.small")
  tab.resize(390, 800)
  upright = tab.bounding_boxes(texts)
  tab.resize(667, 375)
  for i, box in tab.bounding_boxes(texts) { expect box.height >= upright[i].height - 0.1 }
}

test "on a phone held sideways, a finger beside the counter scrolls down to the last panel" {
  tab = open_phone(667, 375)
  expect not is_inside(tab.bounding_box(css("[aria-label=Food]")), window_box(667, 375))

  // One swipe is only just long enough, and a busy Chromium may scroll a little less than it went.
  for to in [-260.0, -80.0] {
    tab.finger_down(css(".hint"), 100.0, 10.0)
    tab.finger_move(css(".hint"), 100.0, to)
    tab.finger_up()
  }

  expect is_inside(tab.bounding_box(css("[aria-label=Food]")), window_box(667, 375))
}

test "Take away can be reached and used by a finger, on a phone either way up" {
  set_time_limit(2m)
  for (width, height) in [(390, 800), (667, 375)] {
    tab = open_phone(width, height)
    tab.tap("Take away")
    scroll_to_top(tab)
    ravioli = in_picture(Spot { x: 36, y: 69 }, width < height)
    tab.finger_down(pass(), ravioli.x, ravioli.y)
    tab.finger_up()
    expect spots_of(tab, ".plate") == [xy(28.0, 42.0), xy(160.0, 21.0)]
    expect not tab.overflows_horizontally(css("html, [aria-label=Tools] button"))
    if width > height { expect_fit(tab, width, height) }
    tab.close()
  }
}

test "on a desk, the tools fit their buttons and the whole page fits the window" {
  tab = open_tab("/")
  for (width, height) in [(1070, 768), (1280, 800), (1920, 1080)] {
    tab.resize(width, height)
    expect is_inside(tab.bounding_box(css("main")), window_box(width, height))
    expect not tab.overflows_horizontally(css("[aria-label=Tools] button"))
  }
}

// Which plate a click chooses, starting from the peas. `point_at` goes by where things are drawn.
fn chosen_by_click(tab: BrowserTab, spot: Vector) -> Vector {
  for at in [xy(28.0, 42.0), spot] {
    if tab.bounding_box(pass()).width < tab.bounding_box(pass()).height {
      press(tab, at.y, -at.x)
    } else {
      press(tab, at.x, at.y)
    }

    tab.pointer_up()
  }

  spot_of(tab, ".sight")
}

// A plate's radius is 11 cm.
test "at every size of window, a press lands on the spot that's drawn under it" {
  set_time_limit(5m)
  tab = open_tab("/")
  custard = xy(160.0, 21.0)
  for (width, height) in [(667, 375), (667, 430), (932, 375), (932, 430), (390, 800), (1280, 800)] {
    tab.resize(width, height)
    for way in [xy(1.0, 0.0), xy(-1.0, 0.0), xy(0.0, 1.0), xy(0.0, -1.0)] {
      expect chosen_by_click(tab, custard + way * 10.5) == custard
      expect chosen_by_click(tab, custard + way * 11.5) == xy(28.0, 42.0)
    }
  }
}

fn write_by_finger(tab: BrowserTab, thing: Thing, is_upright: Bool) {
  tab.tap(pen_for(thing))
  start = in_picture(thing.spot(), is_upright)
  tab.finger_down(pass(), start.x, start.y)
  if thing is :streak(_, _, to) {
    end = in_picture(to, is_upright)
    tab.finger_move(pass(), end.x, end.y)
  }

  tab.finger_up()
}

fn in_picture(spot: Spot, is_upright: Bool) -> Vector {
  if is_upright { xy(F64(spot.y), F64(-spot.x)) } else { spot.vector() }
}

test "the fullest ticket can be written on a phone either way up, and its link plays sideways" {
  set_time_limit(10m)
  title = "👨‍👩‍👧‍👦🇫🇷🍮".repeat(8)
  for (width, height) in [(390, 800), (667, 375)] {
    tab = open_phone(width, height)
    tab.click(css("[role=tab]:nth-child(10)"))
    tab.click("Clear")
    for box in tab.bounding_boxes(css(".stage > svg, .hint, [aria-label='Writing tools'] button")) {
      expect is_inside(box, window_box(width, height))
    }

    for thing in fullest() { write_by_finger(tab, thing, width < height) }
    for extra in [
      plate(120, 48), lamp(100, 40), pot(90, 11), towel(50, 50), streak(:oil, (5, 5), (9, 9)),
    ] {
      write_by_finger(tab, extra, width < height)
      expect notice(tab).starts_with("A ticket can't have more than {extra.kind().most} ")
    }

    tab.type("Title", title)
    tab.click("Cook it")
    if width > height { expect_fit(tab, width, height) }
    play_out(tab, 0, 36, 0)
    expect slip(tab) == ["★★★", "✓ 1 move, par 1"]
    tab.click("Copy link")
    (address, code) = (tab.value("Link"), code_by_hand(fullest(), title: title))
    expect address.size <= 2000 and address.ends_with("/#{code}")
    expect not tab.overflows_horizontally(css("html"))

    tab.resize(667, 375)
    tab.visit("/#{code}")
    expect chosen_ticket(tab) == title
    expect spots_of(tab, ".plate") == fullest()[..12].map(thing => thing.spot().vector())
    expect pea_counts(tab) == [84, 0, 0] and tab.count(css(".morsel.pea")) == 84
    expect_fit(tab, 667, 375)
    play_out(tab, 0, 36, 0)
    expect slip(tab) == ["★★★", "✓ 1 move, par 1"]
    expect_fit_sideways(tab)
    tab.close()
  }
}

test "a linked ticket's title is in sight, and neither it nor a bad link's sentence is in the way" {
  set_time_limit(5m)
  tab = open_phone(667, 375)
  for (width, height) in [(390, 800), (1280, 800), (667, 375)] {
    tab.resize(width, height)
    for title in ["🍮".repeat(24), "﷽".repeat(24), "e" + "\u{301}".repeat(400)] {
      tab.visit("/#{code_by_hand(custard_ticket(), par: Int.max_value(), title: title)}")
      expect is_inside(tab.bounding_box(css("[aria-selected=true]")), window_box(width, height))
      expect not tab.overflows_horizontally(css("html"))
    }
  }

  play_out(tab, 0, 60, 0)
  expect_fit_sideways(tab)
  tab.visit("/#1.AA")
  expect notice(tab) != ""
  expect_fit_sideways(tab)
}
