import test_tabs { BrowserTab, css }
import ../helpers { notice, open_special, put, spots_of }
import ../rules/vector { xy }

with test_tabs

fn own_title(tab: BrowserTab) -> Text { tab.texts(css("[role=tab] .title"))[9] }

test "Undo takes back the last fifty changes and more, one at a time" {
  set_time_limit(5m)
  tab = open_special()
  expect tab.is_disabled("Undo")
  for x in 20..47 {
    put(tab, "Pot", x, 40)
    tab.click("Clear")
  }

  for x in reverse 20..47 {
    tab.click("Undo")
    expect spots_of(tab, ".pot") == [xy(F64(x), 40.0)]
    tab.click("Undo")
    expect tab.count(css(".pot")) == 0
  }

  expect tab.is_disabled("Undo")
}

test "Clear is one change, and Undo passes over the title and whatever changed nothing" {
  tab = open_special()
  put(tab, "Peas", 30, 50)
  put(tab, "Lamp", 150, 38)
  put(tab, "Lamp", 140, 38)
  put(tab, "Move", 30, 50)
  put(tab, "Remove", 80, 20)
  expect notice(tab) == "There's nothing there to remove."
  for _ in 0..2 { tab.click("Clear") }
  tab.type("Title", "Soup")
  expect tab.count(css(".plate, .lamp")) == 0
  for count in [2, 1, 0] {
    tab.click("Undo")
    expect tab.count(css(".plate, .lamp")) == count and own_title(tab) == "Soup"
  }
}

test "a title is shown as plain text and kept, and an empty or a long one is refused" {
  tab = open_special()
  expect tab.value("Title") == "My special"
  for title in ["<b>Crème & 豆?#</b>", "after? dream; swift fret"] {
    tab.type("Title", title)
    expect own_title(tab) == title and tab.count(css(".title b, dialog")) == 0
  }

  tab.press("x")
  expect notice(tab) == "A title needs 1 to 24 characters."
  tab.type("Title", "")
  tab.paste("Title", "e" + "\u{301}".repeat(480))
  expect notice(tab) == "That title wouldn't fit in a link."
  tab.type("Title", "")
  expect notice(tab) == "A title needs 1 to 24 characters."
  tab.focus("Clear")
  expect tab.value("Title") == "after? dream; swift fret"
  tab.reload()
  expect own_title(tab) == "after? dream; swift fret"
}

test "two tabs write one layout, and Undo in one can't erase the other's work" {
  (first, second) = (open_special(), open_special())
  put(first, "Peas", 30, 50)
  put(second, "Pot", 52, 50)
  expect notice(second) == "A pot can't touch a plate."
  put(second, "Pot", 53, 50)
  expect first.count(css(".plate, .pot")) == 2 and first.is_disabled("Undo")
  second.click("Undo")
  expect first.count(css(".plate")) == 1 and first.count(css(".pot")) == 0
}

test "writing goes on when the browser can't save" {
  tab = open_special()
  tab.set_storage_full(true)
  put(tab, "Peas", 30, 50)
  put(tab, "Lamp", 150, 38)
  expect tab.count(css(".plate, .lamp")) == 2
  tab.click("Undo")
  expect tab.count(css(".plate, .lamp")) == 1
}
