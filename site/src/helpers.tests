// What the page tests share. Spots are in centimeters on the counter.
import test_tabs { BrowserTab, css, open_tab, role }
import ./rules/vector { Vector, xy }

pub fn pass() -> Text { role(:img, "The pass") }

pub fn point(tab: BrowserTab, x: F64, y: F64) { tab.point_at(pass(), x, y) }

pub fn press(tab: BrowserTab, x: F64, y: F64) {
  point(tab, x, y)
  tab.pointer_down()
}

pub fn skim(tab: BrowserTab, aim: Int, strength: Int, spin: Int) {
  tab.type("Aim", "{aim}")
  tab.type("Strength", "{strength}")
  tab.type("Spin", "{spin}")
  tab.click("Skim it")
}

// Where something is drawn. Its transform begins "translate(X Y)".
pub fn spot_of(tab: BrowserTab, selector: Str) -> Vector {
  transform = tab.attribute(css(selector), "transform") else panic("it has no transform")
  (inside, _) = (transform.strip_prefix("translate(") else panic("it isn't placed")).cut(')')
  [x, y] = inside.words().list().filter_map(word => word.to_float()) else panic("it has no x and y")
  xy(x, y)
}

pub fn open_ticket(title: Str) -> BrowserTab {
  tab = open_tab("/")
  tab.click(css(".title", text: title))
  tab
}
