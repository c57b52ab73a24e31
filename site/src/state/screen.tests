// How the page fits windows of each size, and where a press lands in them.
import test_tabs { BrowserTab, becomes_true, css, open_tab, wait }
import ../helpers { choose_ticket, open_ticket, pass, point, press, skim, spot_of, write_layout }
import ../phone_helpers {
  expect_fit, expect_fit_sideways, is_inside, open_phone, scroll_to_top, window_box,
}
import ../rules/orders { Order }
import ../rules/special/samples { custard_ticket }
import ../rules/vector { Vector, xy }
import ./pointer { Tool }

with test_tabs

test "on a phone the counter stands upright, fits the screen and follows a finger" {
  tab = open_tab("/")
  tab.resize(390, 800)
  picture = tab.bounding_box(pass())
  expect picture.height > 2.0 * picture.width and picture.y + picture.height < 800.0
  expect not tab.overflows_horizontally(css("html"))

  // A spot on the counter at (x, y) is now in the picture at (y, -x).
  tab.finger_down(pass(), 69.0, -36.0)
  tab.finger_move(pass(), 78.0, -20.4)
  expect tab.texts(css(".reading"))[..2] == ["30° left", "50%"]
  tab.finger_up()
  wait(500ms)
  expect spot_of(tab, ".plate.ravioli").x > 55.0
}

test "a phone held sideways shows the counter, the count of moves, Spin and Start over" {
  set_time_limit(2m)
  for title in ["Full house", "Wet side"] {
    tab = open_ticket(title)
    for (width, height) in [(844, 390), (667, 375), (932, 430)] {
      tab.resize(width, height)
      expect tab.is_visible(css(".hint .moves"))
      expect_fit(tab, width, height)
    }
  }
}

test "the smallest phone held sideways shows the whole of a three-star slip" {
  set_time_limit(2m)
  tab = open_ticket("Dry run")
  tab.resize(667, 375)
  skim(tab, -8, 64, 6)
  wait(5s)
  scroll_to_top(tab)
  expect tab.texts(css(".slip .rating, .slip button")) == ["★★★", "Try again", "Next ticket"]
  expect_fit(tab, 667, 375)
}

test "a pull gives the same shot on a phone held sideways as on a desk" {
  for (width, height) in [(1280, 800), (844, 390)] {
    tab = open_ticket("Dry run")
    tab.resize(width, height)
    press(tab, 30.0, 50.0)
    point(tab, 10.0, 55.0)
    expect tab.texts(css(".reading"))[..2] == ["14° left", "57%"]
  }
}

test "every ticket, tool and slip fits any sideways window, with a touch screen or without" {
  set_time_limit(5m)
  for tab in [open_phone(667, 375), open_tab("/")] {
    for tool in Tool.all {
      tab.click(tool.label)
      expect_fit_sideways(tab)
    }

    for order in Order.all[1..] {
      choose_ticket(tab, order.title)
      expect_fit_sideways(tab)
    }

    for (aim, strength, spin, heading) in [
      (180, 60, 0, "Eighty-six that"), (-35, 82, 2, "Service!"),
    ] {
      choose_ticket(tab, "Dry run")
      skim(tab, aim, strength, spin)
      expect becomes_true(8s, () => tab.is_visible(heading))
      expect_fit_sideways(tab)
      tab.click("Try again")
    }
  }
}

// These controls in the order that they're seen: from the top, and then from the left.
fn as_seen(tab: BrowserTab, controls: List<Text>) -> List<Text> {
  controls.sorted_by(control => {
    box = tab.bounding_box(control)
    (box.y, box.x)
  })
}

test "a phone puts Spin first, and sideways Start over too, with Whip towel unless it's cooking" {
  set_time_limit(2m)
  dials: List<Text> = ["Aim", "Strength", "Spin"]
  tools: List<Text> = ["Skim", "Add plate", "Whip towel", "Start over"]
  tab = open_phone(1280, 800)
  expect as_seen(tab, dials) == dials and as_seen(tab, tools) == tools
  tab.resize(390, 800)
  expect as_seen(tab, dials) == ["Spin", "Aim", "Strength"] and as_seen(tab, tools) == tools
  tab.resize(667, 375)
  expect as_seen(tab, dials) == ["Spin", "Aim", "Strength"]
  expect as_seen(tab, tools) == ["Whip towel", "Start over", "Skim", "Add plate"]

  choose_ticket(tab, "My special")
  write_layout(tab, custard_ticket())
  tab.click("Cook it")
  expect as_seen(tab, ["Edit", "Whip towel", "Start over"]) == ["Start over", "Edit", "Whip towel"]
}

// A line of text is as tall as its letters make it.
test "text is no smaller on a phone held sideways than on an upright one" {
  set_time_limit(2m)
  tab = open_phone(667, 375)
  choose_ticket(tab, "Old trick")
  tab.press("t")
  wait(3s)
  texts = css(".title, .rating, .moves, .dial > span, h2, li, dd, .gauge > span, button.small")
  tab.resize(390, 800)
  upright = tab.bounding_boxes(texts)
  tab.resize(667, 375)
  for i, box in tab.bounding_boxes(texts) { expect box.height >= upright[i].height - 0.1 }
}

test "on a phone held sideways, a finger beside the counter scrolls down to the last panel" {
  tab = open_phone(667, 375)
  expect not is_inside(tab.bounding_box(css("[aria-label=Food]")), window_box(667, 375))

  // One swipe is only just long enough, and a busy Chromium may scroll a little less than it went.
  for to in [-260.0, -80.0] {
    tab.finger_down(css(".hint"), 100.0, 10.0)
    tab.finger_move(css(".hint"), 100.0, to)
    tab.finger_up()
  }

  expect is_inside(tab.bounding_box(css("[aria-label=Food]")), window_box(667, 375))
}

test "on a desk, the tools fit their buttons and the whole page fits the window" {
  tab = open_tab("/")
  for (width, height) in [(1070, 768), (1280, 800), (1920, 1080)] {
    tab.resize(width, height)
    expect is_inside(tab.bounding_box(css("main")), window_box(width, height))
    expect not tab.overflows_horizontally(css("[aria-label=Tools] button"))
  }
}

// Which plate a click chooses, starting from the peas. `point_at` goes by where things are drawn.
fn chosen_by_click(tab: BrowserTab, spot: Vector) -> Vector {
  for at in [xy(28.0, 42.0), spot] {
    if tab.bounding_box(pass()).width < tab.bounding_box(pass()).height {
      press(tab, at.y, -at.x)
    } else {
      press(tab, at.x, at.y)
    }

    tab.pointer_up()
  }

  spot_of(tab, ".sight")
}

// A plate's radius is 11 cm.
test "at every size of window, a press lands on the spot that's drawn under it" {
  set_time_limit(5m)
  tab = open_tab("/")
  custard = xy(160.0, 21.0)
  for (width, height) in [(667, 375), (667, 430), (932, 375), (932, 430), (390, 800), (1280, 800)] {
    tab.resize(width, height)
    for way in [xy(1.0, 0.0), xy(-1.0, 0.0), xy(0.0, 1.0), xy(0.0, -1.0)] {
      expect chosen_by_click(tab, custard + way * 10.5) == custard
      expect chosen_by_click(tab, custard + way * 11.5) == xy(28.0, 42.0)
    }
  }
}
