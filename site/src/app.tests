import test_tabs { css, open_tab }

with test_tabs

test "the page opens on three plates, a towel and three spills" {
  tab = open_tab("/")
  expect tab.count(css(".plate")) == 3 and tab.count(css(".morsel.pea")) == 12
  expect tab.attribute(css(".plate.peas"), "transform") == "translate(28 42)"
  expect tab.attribute(css(".towel"), "transform") == "translate(164 21)"
  expect (tab.attribute(css(".oil .liquid"), "d") else "").starts_with("M")
}
