import test_tabs { BoundingBox, BrowserTab, css, wait }
import ../helpers { open_ticket, pass, point, press, skim }

with test_tabs

fn is_inside(box: BoundingBox, width: Int, height: Int) -> Bool {
  0.0 <= box.x
    and box.x + box.width <= F64(width)
    and 0.0 <= box.y
    and box.y + box.height <= F64(height)
}

// Using a control may have scrolled the page.
fn scroll_to_top(tab: BrowserTab) {
  tab.scroll_by(css(".hint"), 0.0, -2000.0)
  wait(500ms)
}

// All that play needs is in the window, and only a slip covers any of it, which is the picture.
fn expect_fit(tab: BrowserTab, width: Int, height: Int) {
  boxes = [pass(), css(".hint"), "Spin", "Start over"].map(target => tab.bounding_box(target))
  for i, box in boxes {
    expect is_inside(box, width, height)
    expect boxes[..i].all(other => not other.overlaps(box))
  }

  if tab.count(css(".slip")) > 0 {
    for box in tab.bounding_boxes(css(".slip, .slip button")) {
      expect is_inside(box, width, height)
      expect boxes[1..].all(other => not other.overlaps(box))
    }
  }

  expect tab.bounding_box(css(`rect[fill="url(#steel)"]`)).width >= 400.0
  expect not tab.overflows_horizontally(css("html, .hint"))
}

test "a phone held sideways shows the counter, the count of moves, Spin and Start over" {
  for title in ["Full house", "Wet side"] {
    tab = open_ticket(title)
    for (width, height) in [(844, 390), (667, 375), (932, 430)] {
      tab.resize(width, height)
      expect tab.is_visible(css(".hint .moves"))
      expect_fit(tab, width, height)
    }
  }
}

test "the smallest phone held sideways shows the whole of a three-star slip" {
  tab = open_ticket("Dry run")
  tab.resize(667, 375)
  skim(tab, -8, 64, 6)
  wait(5s)
  scroll_to_top(tab)
  expect tab.texts(css(".slip .rating, .slip button")) == ["★★★", "Try again", "Next ticket"]
  expect_fit(tab, 667, 375)
}

test "a pull gives the same shot on a phone held sideways as on a desk" {
  for (width, height) in [(1280, 800), (844, 390)] {
    tab = open_ticket("Dry run")
    tab.resize(width, height)
    press(tab, 30.0, 50.0)
    point(tab, 10.0, 55.0)
    expect tab.texts(css(".reading"))[..2] == ["14° left", "57%"]
  }
}
