// Where the page and the rail are scrolled to, as tickets begin and the window changes.
import test_tabs { BoundingBox, BrowserTab, becomes_true, css, open_blank_tab, wait }

with test_tabs

fn open_phone(width: Int, height: Int) -> BrowserTab {
  tab = open_blank_tab()
  tab.add_touch_screen()
  tab.visit("/")
  tab.resize(width, height)
  tab
}

fn choose(tab: BrowserTab, title: Str) { tab.click(css(".title", text: title)) }

fn chosen(tab: BrowserTab) -> Text { tab.texts(css("[aria-selected=true] .title"))[0] }

fn holds(outer: BoundingBox, inner: BoundingBox) -> Bool {
  outer.x <= inner.x
    and inner.x + inner.width <= outer.x + outer.width
    and outer.y <= inner.y
    and inner.y + inner.height <= outer.y + outer.height
}

fn is_tab_on_rail(tab: BrowserTab) -> Bool {
  holds(tab.bounding_box(css(".rail")), tab.bounding_box(css("[aria-selected=true]")))
}

test "Next ticket on a phone shows the new ticket's tab, its ring and its plate" {
  set_time_limit(2m)
  for (width, height) in [(390, 800), (667, 375)] {
    tab = open_phone(width, height)
    choose(tab, "Old trick")
    tab.click("Whip towel")
    expect becomes_true(5s, () => tab.is_visible("Next ticket"))
    tab.click("Next ticket")
    wait(300ms)
    expect chosen(tab) == "Round the pot" and is_tab_on_rail(tab)
    window = BoundingBox { x: 0.0, y: 0.0, width: F64(width), height: F64(height) }
    for box in tab.bounding_boxes(css("[aria-selected=true], .lamp, .plate")) {
      expect holds(window, box)
    }

    tab.close()
  }
}

test "turning a phone keeps the chosen tab in sight" {
  tab = open_phone(844, 390)
  choose(tab, "Two for one")
  tab.resize(390, 844)
  wait(300ms)
  expect is_tab_on_rail(tab)
}
