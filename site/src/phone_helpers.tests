// What the tests share that look at the page in a window of some size, mostly a phone's.
import test_tabs { BoundingBox, BrowserTab, css, open_blank_tab, wait }
import ./helpers { pass }
import ./rules/special/thing { Spot }
import ./rules/vector { Vector, xy }

// A touch screen gets larger controls. A phone keeps its storage apart from `open_tab`'s.
pub fn open_phone(width: Int, height: Int) -> BrowserTab {
  tab = open_blank_tab(browser: "phone")
  tab.add_touch_screen()
  tab.visit("/")
  tab.resize(width, height)
  tab
}

pub fn window_box(width: Int, height: Int) -> BoundingBox {
  BoundingBox { x: 0.0, y: 0.0, width: F64(width), height: F64(height) }
}

pub fn is_inside(inner: BoundingBox, outer: BoundingBox) -> Bool {
  outer.x <= inner.x
    and inner.x + inner.width <= outer.x + outer.width
    and outer.y <= inner.y
    and inner.y + inner.height <= outer.y + outer.height
}

// Where a spot on the counter is in the picture, which is turned in an upright window.
pub fn in_picture(spot: Spot, is_upright: Bool) -> Vector {
  if is_upright { xy(F64(spot.y), F64(-spot.x)) } else { spot.vector() }
}

// Using a control may have scrolled the page.
pub fn scroll_to_top(tab: BrowserTab) {
  tab.scroll_by(css(".hint"), 0.0, -2000.0)
  wait(500ms)
}

// All that play needs is in the window, and only a slip covers any of it, which is the picture.
pub fn expect_fit(tab: BrowserTab, width: Int, height: Int) {
  boxes = [pass(), css(".hint"), "Spin", "Start over"].map(target => tab.bounding_box(target))
  for i, box in boxes {
    expect is_inside(box, window_box(width, height))
    expect boxes[..i].all(other => not other.overlaps(box))
  }

  if tab.count(css(".slip")) > 0 {
    for box in tab.bounding_boxes(css(".slip, .slip button")) {
      expect is_inside(box, window_box(width, height))
      expect boxes[1..].all(other => not other.overlaps(box))
    }
  }

  expect tab.bounding_box(css(`rect[fill="url(#steel)"]`)).width >= 400.0
  expect not tab.overflows_horizontally(css("html, .hint"))
}

// The corners of the range of sideways windows, both sides of the one breakpoint within it, and one
// more window that's drawn at random.
pub fn expect_fit_sideways(tab: BrowserTab) {
  scroll_to_top(tab)
  for (width, height) in [
    (667, 375),
    (667, 430),
    (860, 375),
    (861, 375),
    (932, 375),
    (932, 430),
    (667 + Random.below(266), 375 + Random.below(56)),
  ] {
    tab.resize(width, height)
    expect_fit(tab, width, height)
  }
}
