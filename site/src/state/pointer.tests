import test_tabs { css, wait }
import ../helpers { open_ticket, pass, point, press, spot_of }
import ../rules/vector { xy }

with test_tabs

// When a context menu takes a release, the page hears only that it has lost the pointer.
test "the towel doesn't follow a mouse whose release was lost" {
  tab = open_ticket("Old trick")
  press(tab, 140.0, 58.0)
  tab.fire_event(pass(), "lostpointercapture")
  point(tab, 120.0, 58.0)
  wait(500ms)
  expect spot_of(tab, ".stage .towel") == xy(140.0, 44.0)
  expect tab.texts(css(".moves")) == ["0 moves, par 1"]
}
