// What the tests share that look at the page in a window of some size, mostly a phone's.
import test_tabs { BoundingBox, BrowserTab, open_blank_tab }

// A touch screen gets larger controls. A phone keeps its storage apart from `open_tab`'s.
pub fn open_phone(width: Int, height: Int) -> BrowserTab {
  tab = open_blank_tab(browser: "phone")
  tab.add_touch_screen()
  tab.visit("/")
  tab.resize(width, height)
  tab
}

pub fn window_box(width: Int, height: Int) -> BoundingBox {
  BoundingBox { x: 0.0, y: 0.0, width: F64(width), height: F64(height) }
}

pub fn is_inside(inner: BoundingBox, outer: BoundingBox) -> Bool {
  outer.x <= inner.x
    and inner.x + inner.width <= outer.x + outer.width
    and outer.y <= inner.y
    and inner.y + inner.height <= outer.y + outer.height
}
